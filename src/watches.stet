// Which watch belongs to which folder.
import ./volume { FolderId, Volume, WatchId }

// Linux queues an event for each watch that's removed. Removing those of a large subtree all at
// once would overflow the queue, and cost a rescan.
const max_removals_per_round = 1000

pub type Watches {
  pub readonly by_folder: Map<FolderId, WatchId> = Map(),
  pub readonly by_id: Map<WatchId, FolderId> = Map(),
  unwanted: List<WatchId> = [],
}
  // An event is never credited to a folder that has another watch, or none.
  claim every id, folder in @by_id { @by_folder.get(folder) == id }
  claim every folder, id in @by_folder { @by_id.get(id) == folder }

pub fn Watches.new() -> Watches { Watches {} }

// Returns any other folder that had this watch, and has now lost it. A watch is added by path, so
// if folders trade places just then, one can be given the other's.
pub fn Watches.assign(edit self, folder: FolderId, id: WatchId) -> FolderId? {
  claim @by_folder.get(folder) == id

  @drop(folder)
  previous = @by_id.put(id, folder)
  if previous is some(other) { @by_folder.swap_remove(other) }
  @by_folder[folder] = id
  previous
}

pub fn Watches.drop(edit self, folder: FolderId) {
  claim not @by_folder.has(folder)

  id = @by_folder.swap_remove(folder) else return
  @by_id.swap_remove(id)
  @discard(id)
}

// For a watch whose events have to stop at once.
pub fn Watches.drop_at_once(edit self, folder: FolderId) {
  claim not @by_folder.has(folder)

  id = @by_folder.swap_remove(folder) else return
  @by_id.swap_remove(id)
  Volume.unwatch(id)
}

pub fn Watches.drop_all_at_once(edit self) {
  for id in @by_id.keys() + @unwanted { Volume.unwatch(id) }
  self = Watches.new()
}

// Has the watch removed soon, unless some folder has it by then.
pub fn Watches.discard(edit self, id: WatchId) { @unwanted.push(id) }

pub fn Watches.remove_some_unwanted(edit self) {
  for _ in 0..max_removals_per_round {
    id = @unwanted.pop() else return
    if not @by_id.has(id) { Volume.unwatch(id) }
  }
}
