// How much space each file has gained or lost lately.
//
// A change is kept under its file and not under a folder. So it follows the file through any move,
// and a move itself is never a change.
import ./history { Entry, History, Shares, Step, forget_each_before }
import ./proofs/summing { only_if }
import ./usage { ByteCount }
import ./volume { FolderId, Inode }

// How far back the journal goes.
pub const steps_kept = 120

pub type Journal {
  // Nothing is recorded until the first `advance`, since the first scan isn't growth.
  pub readonly now: Step? = none,
  whole_tree: History = History {},
  pub readonly files: Map<Inode, History> = Map(),
}

// The whole tree's net growth from a step on.
pub spec fn Journal.net(self, first: Step) -> Int { @whole_tree.net(first) }

// The part of that which is kept under files.
pub spec fn Journal.net_of_files(self, first: Step) -> Int {
  @files.values().sum(history => history.net(first))
}

// True if a change that's made now counts in the period that begins with this step.
pub spec fn Journal.is_recording(self, first: Step) -> Bool { @now is some(step) and step >= first }

pub fn Journal.new() -> Journal { Journal {} }

// Returns true if that's a new step.
pub fn Journal.advance(edit self, now: Step) -> ignorable Bool {
  claim @is_recording(now)

  // Only what's too old is forgotten, and by the files just as by the whole.
  claim result == (old @now != now)
  claim every step: Step {
    @net(step) == (old self).net(if result { max(step, now - steps_kept) } else { step })
  }

  claim every step: Step {
    @net_of_files(step)
      == (old self).net_of_files(if result { max(step, now - steps_kept) } else { step })
  }

  if @now == now { return false }
  @now = now
  first = now - steps_kept
  @whole_tree.forget_before(first)
  forget_each_before(edit @files, first)
  true
}

pub fn Journal.record(edit self, inode: Inode, change: ByteCount) {
  claim every first: Step {
    @net(first) == (old self).net(first) + only_if(@is_recording(first), Int(change))
  }

  claim every first: Step {
    @net(first) - @net_of_files(first) == (old self).net(first) - (old self).net_of_files(first)
  }

  step = @now else return
  if change == 0 { return }
  @whole_tree.add(Entry { step, change })
  @files.get_or_insert(inode, History {}).add(Entry { step, change })
}

// `size` is the space that the file last occupied. Returns its history, which is no longer kept
// here.
pub fn Journal.record_departure(edit self, inode: Inode, size: ByteCount) -> History {
  claim every first: Step {
    @net(first) == (old self).net(first) - only_if(@is_recording(first), Int(size))
  }

  claim every first: Step {
    @net(first) - @net_of_files(first)
      == (old self).net(first) - (old self).net_of_files(first) + result.net(first)
  }

  @record(inode, -size)
  @files.swap_remove(inode) else History {}
}

pub fn Journal.mark_logged(edit self, inode: Inode, first: Step) {
  claim every step: Step {
    @net(step) == (old self).net(step) and @net_of_files(step) == (old self).net_of_files(step)
  }

  @files[inode].mark_logged(first)
}

pub fn Journal.total_since(self, first: Step) -> ByteCount { @whole_tree.since(first) }

// The net growth of the files, by the folders that have their names now.
pub fn Journal.shares_since(self, first: Step, homes: fn(Inode) -> List<FolderId>) -> Shares {
  claim result.values().sum() == @net_of_files(first)

  var growth = Map<List<FolderId>, ByteCount>()
  for inode, history in @files {
    growth.get_or_insert(homes(inode), 0) += history.since(first)
  }

  growth
}
