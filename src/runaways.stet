// The files that are written faster than their events can be read, and the folders that have them.
//
// All watches share one queue, so a few such files would crowd out every other event. A watch can't
// leave out some of its folder's files, so the folder is muted: it does without one, and is listed
// again and again instead. That keeps it current, so it's no reason for an answer to warn.
import system
import unix { Change }
import ./tree { Tree }
import ./usage { ByteCount }
import ./volume { FolderId, WatchId }

// Files are runaways if each has this many writes among one round's events, and together they have
// an eighth of what Linux queues by default.
const min_writes_each = 100
pub const min_writes_in_all = 2000

// A file that gains less than this in a second isn't being written fast enough to matter.
const min_bytes_per_second = 100_000

// A folder that has its watch back is remembered for this long, in case that was too soon.
const seconds_on_trial = 60

// The watch and the name of each runaway file.
pub fn find(changes: [Change]) -> List<(WatchId, Text)> {
  if changes.size < min_writes_in_all { return [] }
  var writes = Map<(WatchId, [u8]), Int>()
  for at, change in changes {
    // Linux merges an event with one just like it, so a run of those can't fill the queue.
    if is_write(change) and (at == 0 or change != changes[at - 1]) {
      writes.increment((change.id, change.name[..]))
    }
  }

  writes.retain((_, count) => count >= min_writes_each)
  if writes.values().sum() < min_writes_in_all { return [] }
  writes.map(((id, name), _) => (id, system.decode_file_name(name)))
}

fn is_write(change: Change) -> Bool {
  change.kind is :written | :closed_after_write | :metadata_changed and not change.is_folder
}

type Mute {
  names: Set<Text> = Set(),
  length: ByteCount = 0,  // of those files together, a second ago
  quiet_seconds: Int = 0,
  // A file can be written without growing, or after it's been removed, and only a watch can tell.
  // Each try may cost a rescan, so this doubles whenever one was too soon.
  seconds_to_wait: Int = 2,
}

fn Mute.is_over(self) -> Bool { @quiet_seconds >= @seconds_to_wait }

pub type Runaways { mutes: Map<FolderId, Mute> = Map() }

pub fn Runaways.new() -> Runaways { Runaways {} }

pub fn Runaways.is_muted(self, folder: FolderId) -> Bool {
  @mutes.get(folder) is some(mute) and not mute.is_over()
}

pub fn Runaways.muted_folders(self) -> List<FolderId> {
  @mutes.keys().filter(folder => @is_muted(folder))
}

pub fn Runaways.has_muted_folders(self) -> Bool { @mutes.any((_, mute) => not mute.is_over()) }

pub fn Runaways.names_in(self, folder: FolderId) -> read Set<Text> { @mutes[folder].names }

pub fn Runaways.add(edit self, folder: FolderId, name: Str) {
  edit mute = @mutes.get_or_insert(folder, Mute {})
  if mute.is_over() { mute = Mute { seconds_to_wait: 2 * mute.seconds_to_wait } }
  mute.names.add(name)
}

pub fn Runaways.forget(edit self, folder: FolderId) { @mutes.swap_remove(folder) }

// Call this once a second. It unmutes the folders whose files have been quiet for long enough.
pub fn Runaways.review(edit self, tree: Tree) {
  for folder, edit mute in @mutes {
    length = mute.names.keys().sum(name => i128(tree.file_at(folder, name)?.length else 0))
    change = length - replace(edit mute.length, length)
    is_quiet = mute.is_over() or max(change, -change) < min_bytes_per_second
    mute.quiet_seconds = if is_quiet { mute.quiet_seconds + 1 } else { 0 }
  }

  @mutes.retain((_, mute) => mute.quiet_seconds < mute.seconds_to_wait + seconds_on_trial)
}
