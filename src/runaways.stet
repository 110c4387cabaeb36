// The files that are written faster than their events can be read, and the folders that have them.
//
// All watches share one queue, so a few such files would crowd out every other event. A watch can't
// leave out some of its folder's files, so the folder is muted: it does without one, and is listed
// again and again instead. That keeps it current, so it's no reason for an answer to warn.
import system
import unix { Change }
import ./agenda { Agenda }
import ./tree { Tree }
import ./usage { ByteCount }
import ./volume { FolderId, WatchId }
import ./watches { Watches }

// Files are runaways if each has this many writes among one round's events, and together they have
// an eighth of what Linux queues by default.
const min_writes_each = 100
pub const min_writes_in_all = 2000

// A file that gains less than this in a second isn't being written fast enough to matter.
const min_bytes_per_second = 100_000

// Once events have been lost, no others come until the queue has been emptied. After this many
// rounds with no others, it's filling too fast for that.
const max_deaf_rounds = 3

// A folder that has its watch back is remembered for this long, in case that was too soon.
const seconds_on_trial = 60

// The watch and the name of each runaway file.
pub fn find(changes: [Change]) -> List<(WatchId, Text)> {
  if changes.size < min_writes_in_all { return [] }
  var writes = Map<(WatchId, [u8]), Int>()
  for at, change in changes {
    // Linux merges an event with one just like it, so a run of those can't fill the queue.
    if is_write(change) and (at == 0 or change != changes[at - 1]) {
      writes.increment((change.id, change.name[..]))
    }
  }

  writes.retain((_, count) => count >= min_writes_each)
  if writes.values().sum() < min_writes_in_all { return [] }
  writes.map(((id, name), _) => (id, system.decode_file_name(name)))
}

fn is_write(change: Change) -> Bool {
  change.kind is :written | :closed_after_write | :metadata_changed and not change.is_folder
}

type Mute {
  names: Set<Text> = Set(),
  length: ByteCount = 0,  // of those files together, a second ago
  quiet_seconds: Int = 0,
  // A file can be written without growing, or after it's been removed, and only a watch can tell.
  // Each try may cost a rescan, so this doubles whenever one was too soon.
  seconds_to_wait: Int = 2,
}

fn Mute.is_over(self) -> Bool { @quiet_seconds >= @seconds_to_wait }

pub type Runaways {
  mutes: Map<FolderId, Mute> = Map(),
  // How many of the latest rounds in a row have heard only that events were lost.
  deaf_rounds: Int = 0,
  // This round has removed watches that were flooding the queue. None may be added until that has
  // been read.
  pub readonly is_draining: Bool = false,
}

pub fn Runaways.new() -> Runaways { Runaways {} }

pub fn Runaways.is_muted(self, folder: FolderId) -> Bool {
  @mutes.get(folder) is some(mute) and not mute.is_over()
}

fn Runaways.muted_folders(self) -> List<FolderId> {
  @mutes.keys().filter(folder => @is_muted(folder))
}

pub fn Runaways.has_muted_folders(self) -> Bool { @mutes.any((_, mute) => not mute.is_over()) }

pub fn Runaways.list_muted(self, edit agenda: Agenda) {
  for folder in @muted_folders() { agenda.list(folder) }
}

// Call this as each round begins. It removes the watches of the folders that have runaway files. If
// the events don't say which those are, it removes them all, and the rescan finds out as it adds
// them again.
pub fn Runaways.mute_floods(
  edit self,
  changes: [Change],
  edit watches: Watches,
  edit agenda: Agenda,
) {
  is_deaf = not changes.is_empty() and changes.all(change => change.kind == :events_lost)
  @deaf_rounds = if is_deaf { @deaf_rounds + 1 } else { 0 }
  @is_draining = @deaf_rounds == max_deaf_rounds
  if @is_draining {
    watches.drop_all_at_once()
    @deaf_rounds = 0
  }

  found = find(changes).filter_map(((id, name)) => (try watches.by_id.get(id), name))
  for (folder, name) in found {
    watches.drop_at_once(folder)
    @add(folder, name)
    agenda.look_at(folder, name)
    agenda.list(folder)
    @is_draining = true
  }
}

fn Runaways.add(edit self, folder: FolderId, name: Str) {
  edit mute = @mutes.get_or_insert(folder, Mute {})
  if mute.is_over() { mute = Mute { seconds_to_wait: 2 * mute.seconds_to_wait } }
  mute.names.add(name)
}

pub fn Runaways.forget(edit self, folder: FolderId) { @mutes.swap_remove(folder) }

// Call this once a second. It keeps the muted folders current even if no round is calm, as during a
// rescan. Returns true if any has been quiet for long enough, and is to be watched again.
pub fn Runaways.review(edit self, tree: Tree, edit agenda: Agenda, has_scanned: Bool) -> Bool {
  muted = @muted_folders()
  is_idle = has_scanned and not muted.any(folder => agenda.has_job(folder))
  @count_quiet_second(tree)
  has_unmuted = not muted.all(folder => @is_muted(folder))
  for folder in muted {
    if is_idle or has_unmuted { agenda.list(folder) }

    // This also puts the visit ahead of any rescan.
    for name in @mutes[folder].names { agenda.look_at(folder, name) }
  }

  has_unmuted
}

fn Runaways.count_quiet_second(edit self, tree: Tree) {
  for folder, edit mute in @mutes {
    length = mute.names.keys().sum(name => i128(tree.file_at(folder, name)?.length else 0))
    change = length - replace(edit mute.length, length)
    is_quiet = mute.is_over() or max(change, -change) < min_bytes_per_second
    mute.quiet_seconds = if is_quiet { mute.quiet_seconds + 1 } else { 0 }
  }

  @mutes.retain((_, mute) => mute.quiet_seconds < mute.seconds_to_wait + seconds_on_trial)
}
