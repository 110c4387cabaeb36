// Changes in occupied space over time.
import ./proofs/summing { only_if }
import ./usage { ByteCount }
import ./volume { FolderId }

// Time is counted in ticks, and changes within one tick are added up.
pub type Tick = Int

// `logged` is the part of the change that a line in the log has counted. It's kept here so that it
// goes wherever the change does.
pub data Entry { tick: Tick, change: ByteCount, logged: ByteCount = 0 }

pub data History { entries: List<Entry> = [] }

// The net growth of the files that have, or had, their names in just these folders. Most have one.
pub type Shares = Map<List<FolderId>, ByteCount>

// The net change from a tick on.
pub spec fn History.net(self, first: Tick) -> Int {
  @entries.sum(entry => only_if(entry.tick >= first, Int(entry.change)))
}

pub fn History.add(edit self, added: Entry) {
  claim every first: Tick {
    @net(first) == (old self).net(first) + only_if(added.tick >= first, Int(added.change))
  }

  if edit @entries.last_where(entry => entry.tick == added.tick) is some(entry) {
    entry.change += added.change
    entry.logged += added.logged
  } else {
    @entries.push(added)
  }
}

pub fn History.add_all(edit self, other: History) {
  claim every first: Tick { @net(first) == (old self).net(first) + other.net(first) }

  for at, entry in other.entries {
    invariant every first: Tick {
      @net(first)
        == (old self).net(first)
          + other.entries[..at].sum(each => only_if(each.tick >= first, Int(each.change)))
    }

    @add(entry)
  }
}

pub fn History.since(self, first: Tick) -> ByteCount {
  claim result == @net(first)

  @entries.sum(entry => if entry.tick >= first { entry.change } else { 0 })
}

pub fn History.forget_before(edit self, first: Tick) {
  claim every tick: Tick { @net(tick) == (old self).net(max(tick, first)) }

  @entries.retain(entry => entry.tick >= first)
}

pub fn History.mark_logged(edit self, first: Tick) {
  claim every tick: Tick { @net(tick) == (old self).net(tick) }
  claim every entry in @entries { entry.tick < first or entry.logged == entry.change }

  @entries = @entries.map(entry => if entry.tick >= first {
    Entry { ..entry, logged: entry.change }
  } else {
    entry
  })
}

// The latest tick whose changes don't cancel out.
pub fn History.last_change(self) -> Tick? {
  claim every first: Tick { (result is some(last) and first <= last) or @net(first) == 0 }

  @entries.filter_map(entry => if entry.change != 0 { entry.tick } else { none }).max()
}

// Drops the histories that are left empty.
pub fn forget_each_before<K: Key>(edit histories: Map<K, History>, first: Tick) {
  claim every tick: Tick {
    histories.values().sum(history => history.net(tick))
      == (old histories).values().sum(history => history.net(max(tick, first)))
  }

  for i in 0..histories.size {
    invariant histories.size == old histories.size

    // The histories so far have lost just what's too old, and the rest are as they were.
    invariant every at in 0..histories.size {
      every tick: Tick {
        histories.values()[at].net(tick)
          == (old histories).values()[at].net(if at < i { max(tick, first) } else { tick })
      }
    }

    histories.value_at(i).forget_before(first)
  }

  prove every tick: Tick {
    histories.values().sum(history => history.net(tick))
      == (old histories).values().sum(history => history.net(max(tick, first)))
  }

  histories.retain((_, history) => not history.entries.is_empty())
}
