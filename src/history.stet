// Changes in occupied space over time.
import ./proofs/summing { only_if }
import ./usage { ByteCount }
import ./volume { FolderId }

// Time is counted in steps of 1/120 of the window, and changes within one step are added up.
pub type Step = Int

// `logged` is the part of the change that a line in the log has counted. It's kept here so that it
// goes wherever the change does.
pub data Entry { step: Step, change: ByteCount, logged: ByteCount = 0 }

pub data History { entries: List<Entry> = [] }

// The net growth of the files that have, or had, their names in just these folders. Most have one.
pub type Shares = Map<List<FolderId>, ByteCount>

// The net change from a step on.
pub spec fn History.net(self, first: Step) -> Int {
  @entries.sum(entry => only_if(entry.step >= first, Int(entry.change)))
}

pub fn History.add(edit self, added: Entry) {
  claim every first: Step {
    @net(first) == (old self).net(first) + only_if(added.step >= first, Int(added.change))
  }

  if edit @entries.last_where(entry => entry.step == added.step) is some(entry) {
    entry.change += added.change
    entry.logged += added.logged
  } else {
    @entries.push(added)
  }
}

pub fn History.add_all(edit self, other: History) {
  claim every first: Step { @net(first) == (old self).net(first) + other.net(first) }

  for at, entry in other.entries {
    invariant every first: Step {
      @net(first)
        == (old self).net(first)
          + other.entries[..at].sum(each => only_if(each.step >= first, Int(each.change)))
    }

    @add(entry)
  }
}

pub fn History.since(self, first: Step) -> ByteCount {
  claim result == @net(first)

  @entries.sum(entry => if entry.step >= first { entry.change } else { 0 })
}

pub fn History.forget_before(edit self, first: Step) {
  claim every step: Step { @net(step) == (old self).net(max(step, first)) }

  @entries.retain(entry => entry.step >= first)
}

pub fn History.mark_logged(edit self, first: Step) {
  claim every step: Step { @net(step) == (old self).net(step) }
  claim every entry in @entries { entry.step < first or entry.logged == entry.change }

  @entries = @entries.map(entry => if entry.step >= first {
    Entry { ..entry, logged: entry.change }
  } else {
    entry
  })
}

// The latest step whose changes don't cancel out.
pub fn History.last_change(self) -> Step? {
  claim every first: Step { (result is some(last) and first <= last) or @net(first) == 0 }

  @entries.filter_map(entry => if entry.change != 0 { entry.step } else { none }).max()
}

// Drops the histories that are left empty.
pub fn forget_each_before<K: Key>(edit histories: Map<K, History>, first: Step) {
  claim every step: Step {
    histories.values().sum(history => history.net(step))
      == (old histories).values().sum(history => history.net(max(step, first)))
  }

  for i in 0..histories.size {
    invariant histories.size == old histories.size

    // The histories so far have lost just what's too old, and the rest are as they were.
    invariant every at in 0..histories.size {
      every step: Step {
        histories.values()[at].net(step)
          == (old histories).values()[at].net(if at < i { max(step, first) } else { step })
      }
    }

    histories.value_at(i).forget_before(first)
  }

  prove every step: Step {
    histories.values().sum(history => history.net(step))
      == (old histories).values().sum(history => history.net(max(step, first)))
  }

  histories.retain((_, history) => not history.entries.is_empty())
}
