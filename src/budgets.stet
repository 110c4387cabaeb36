// The limits that administrators have set, and how fast each is filling.
import ./forecast { Outlook, Step, Trend }
import ./timeline { Timeline }
import ./tree { Tree }
import ./usage { ByteCount }
import ./volume { Volume }

// A folder's budget belongs to its path, whichever folder is there. The disk is always a budget
// too.
pub type Budget = folder(path: Text, limit: ByteCount) | disk

// `level` is what the trend is taken from. For a folder it leaves out the blocks of folders
// themselves, which a move can change.
pub data Reading { limit: ByteCount, used: ByteCount, level: ByteCount }

// It's filling at a rate of `grown` in `span`.
pub data Forecast { reading: Reading, grown: ByteCount, span: Duration, outlook: Outlook }

// The level as a tick began, and the lowest that was seen before the next.
data Sample { at: Duration, level: ByteCount, lowest: ByteCount }

// Measures one budget.
pub type Gauge { pub readonly budget: Budget, samples: Deque<Sample> = Deque() }

pub fn Gauge.new(take budget: Budget) -> Gauge { Gauge { budget } }

// Returns none if there's no such folder, or the disk doesn't give its size.
fn Gauge.measure(self, tree: Tree) -> Reading? {
  match @budget {
    :folder(path, limit) => {
      total = tree.total(try tree.find(path))
      Reading { limit, used: total.occupied(), level: total.in_files }
    }
    :disk => {
      space = try Volume.space()
      Reading { limit: i128(space.used) + space.available, used: space.used, level: space.used }
    }
  }
}

// A folder that isn't there holds nothing.
fn Gauge.level(self, tree: Tree) -> ByteCount? {
  if @measure(tree) is some(reading) { return reading.level }
  if @budget is :folder(_, _) { 0 } else { none }
}

// Call this once in each tick.
pub fn Gauge.sample(edit self, tree: Tree, timeline: Timeline) {
  at = timeline.elapsed
  if @level(tree) is some(level) { @samples.push_back(Sample { at, level, lowest: level }) }

  // The latest sample from before the window is kept, so that the trend spans all of it.
  while @samples.get(1) is some(second) and second.at <= at - timeline.window {
    @samples.pop_front()
  }
}

// Call this after each round, since a cleanup and a refill can both come within one tick.
pub fn Gauge.note_low(edit self, tree: Tree) {
  level = @level(tree) else return
  if edit @samples.last() is some(latest) { latest.lowest = min(latest.lowest, level) }
}

pub fn Gauge.forecast(self, tree: Tree, timeline: Timeline) -> Forecast? {
  reading = try @measure(tree)
  steps = @samples.map(sample => Step {
    age: timeline.elapsed - sample.at,
    level: sample.level,
    lowest: sample.lowest,
  })

  // A shorter time would make one write look like a flood.
  min_span = timeline.window / 12
  Trend { grown, span } = if steps.is_empty() {
    Trend { grown: 0, span: 0s }
  } else {
    forecast.trend(steps, reading.level, min_span)
  }

  Forecast {
    reading,
    grown,
    span,
    outlook: forecast.outlook(reading.limit, reading.used, grown, span.ms()),
  }
}
