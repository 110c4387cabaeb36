// How much space each file has gained or lost lately.
//
// A change is kept under its file and not under a folder. So it follows the file through any move,
// and a move itself is never a change.
import ./history { Entry, History, Tick }
import ./usage { ByteCount }
import ./volume { FolderId, Inode }

// How far back the journal goes.
pub const ticks_kept = 120

pub type Journal {
  // Nothing is recorded until the first `advance`, since the first scan isn't growth.
  now: Tick? = none,
  whole_tree: History = History {},
  files: Map<Inode, History> = Map(),
}

pub fn Journal.new() -> Journal { Journal {} }

pub fn Journal.advance(edit self, now: Tick) {
  if @now == now { return }
  @now = now
  first = now - ticks_kept
  @whole_tree.forget_before(first)
  for i in 0..@files.size { @files.value_at(i).forget_before(first) }
  @files.retain((_, history) => not history.entries.is_empty())
}

pub fn Journal.record(edit self, inode: Inode, change: ByteCount) {
  tick = @now else return
  if change == 0 { return }
  @whole_tree.add(Entry { tick, change })
  @files.get_or_insert(inode, History {}).add(Entry { tick, change })
}

// `size` is the space that the file last occupied. Returns its history, which is no longer kept
// here.
pub fn Journal.record_departure(edit self, inode: Inode, size: ByteCount) -> History {
  @record(inode, -size)
  @files.swap_remove(inode) else History {}
}

pub fn Journal.total_since(self, first: Tick) -> ByteCount { @whole_tree.since(first) }

pub fn Journal.total_in(self, tick: Tick) -> ByteCount {
  @total_since(tick) - @total_since(tick + 1)
}

// The net growth of the files that each folder has now, leaving out those in its subfolders.
pub fn Journal.by_folder_since(
  self,
  first: Tick,
  home: fn(Inode) -> FolderId,
) -> Map<FolderId, ByteCount> {
  var growth = Map<FolderId, ByteCount>()
  for inode, history in @files { growth.get_or_insert(home(inode), 0) += history.since(first) }
  growth
}
