// How much space each file has gained or lost lately.
//
// A change is kept under its file and not under a folder. So it follows the file through any move,
// and a move itself is never a change.
import ./history { Entry, History, Shares, Tick, forget_each_before }
import ./proofs/summing { only_if }
import ./usage { ByteCount }
import ./volume { FolderId, Inode }

// How far back the journal goes.
pub const ticks_kept = 120

pub type Journal {
  // Nothing is recorded until the first `advance`, since the first scan isn't growth.
  pub readonly now: Tick? = none,
  whole_tree: History = History {},
  pub readonly files: Map<Inode, History> = Map(),
}

// The whole tree's net growth from a tick on.
pub spec fn Journal.net(self, first: Tick) -> Int { @whole_tree.net(first) }

// The part of that which is kept under files.
pub spec fn Journal.net_of_files(self, first: Tick) -> Int {
  @files.values().sum(history => history.net(first))
}

// True if a change that's made now counts in the period that begins with this tick.
pub spec fn Journal.is_recording(self, first: Tick) -> Bool { @now is some(tick) and tick >= first }

pub fn Journal.new() -> Journal { Journal {} }

// Returns true if that's a new tick.
pub fn Journal.advance(edit self, now: Tick) -> ignorable Bool {
  claim @is_recording(now)

  // Only what's too old is forgotten, and by the files just as by the whole.
  claim result == (old @now != now)
  claim every tick: Tick {
    @net(tick) == (old self).net(if result { max(tick, now - ticks_kept) } else { tick })
  }

  claim every tick: Tick {
    @net_of_files(tick)
      == (old self).net_of_files(if result { max(tick, now - ticks_kept) } else { tick })
  }

  if @now == now { return false }
  @now = now
  first = now - ticks_kept
  @whole_tree.forget_before(first)
  forget_each_before(edit @files, first)
  true
}

pub fn Journal.record(edit self, inode: Inode, change: ByteCount) {
  claim every first: Tick {
    @net(first) == (old self).net(first) + only_if(@is_recording(first), Int(change))
  }

  claim every first: Tick {
    @net(first) - @net_of_files(first) == (old self).net(first) - (old self).net_of_files(first)
  }

  tick = @now else return
  if change == 0 { return }
  @whole_tree.add(Entry { tick, change })
  @files.get_or_insert(inode, History {}).add(Entry { tick, change })
}

// `size` is the space that the file last occupied. Returns its history, which is no longer kept
// here.
pub fn Journal.record_departure(edit self, inode: Inode, size: ByteCount) -> History {
  claim every first: Tick {
    @net(first) == (old self).net(first) - only_if(@is_recording(first), Int(size))
  }

  claim every first: Tick {
    @net(first) - @net_of_files(first)
      == (old self).net(first) - (old self).net_of_files(first) + result.net(first)
  }

  @record(inode, -size)
  @files.swap_remove(inode) else History {}
}

pub fn Journal.mark_logged(edit self, inode: Inode, first: Tick) {
  claim every tick: Tick {
    @net(tick) == (old self).net(tick) and @net_of_files(tick) == (old self).net_of_files(tick)
  }

  @files[inode].mark_logged(first)
}

pub fn Journal.total_since(self, first: Tick) -> ByteCount { @whole_tree.since(first) }

pub fn Journal.total_in(self, tick: Tick) -> ByteCount {
  @total_since(tick) - @total_since(tick + 1)
}

// The net growth of the files, by the folders that have their names now.
pub fn Journal.shares_since(self, first: Tick, homes: fn(Inode) -> List<FolderId>) -> Shares {
  claim result.values().sum() == @net_of_files(first)

  var growth = Map<List<FolderId>, ByteCount>()
  for inode, history in @files {
    growth.get_or_insert(homes(inode), 0) += history.since(first)
  }

  growth
}
