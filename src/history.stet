// Changes in occupied space over time.
import ./usage { ByteCount }

// Time is counted in ticks, and changes within one tick are added up.
pub type Tick = Int

pub data Entry { tick: Tick, change: ByteCount }
pub data History { entries: List<Entry> = [] }

pub fn History.add(edit self, added: Entry) {
  if edit @entries.last_where(entry => entry.tick == added.tick) is some(entry) {
    entry.change += added.change
  } else {
    @entries.push(added)
  }
}

pub fn History.add_all(edit self, other: History) {
  for entry in other.entries { @add(entry) }
}

pub fn History.since(self, first: Tick) -> ByteCount {
  @entries.sum(entry => if entry.tick >= first { entry.change } else { 0 })
}

pub fn History.forget_before(edit self, first: Tick) {
  @entries.retain(entry => entry.tick >= first)
}

// The latest tick whose changes don't cancel out.
pub fn History.last_change(self) -> Tick? {
  @entries.filter_map(entry => if entry.change != 0 { entry.tick } else { none }).max()
}
