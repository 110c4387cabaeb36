// The limits that administrators have set, and how fast each is filling.
import ./forecast { Outlook }
import ./timeline { Timeline }
import ./tree { Tree }
import ./usage { ByteCount }
import ./volume { Volume }

// A folder's budget belongs to its path, whichever folder is there. The disk is always a budget
// too.
pub type Budget = folder(path: Text, limit: ByteCount) | disk

// `level` is what the trend is taken from. For a folder it leaves out the blocks of folders
// themselves, which a move can change.
pub data Reading { limit: ByteCount, used: ByteCount, level: ByteCount }

// `grown` is the change in the last `span`.
pub data Forecast { reading: Reading, grown: ByteCount, span: Duration, outlook: Outlook }

data Sample { at: Duration, level: ByteCount }

// Measures one budget.
pub type Gauge { pub readonly budget: Budget, samples: Deque<Sample> = Deque() }

pub fn Gauge.new(take budget: Budget) -> Gauge { Gauge { budget } }

// Returns none if there's no such folder, or the disk doesn't give its size.
fn Gauge.measure(self, tree: Tree) -> Reading? {
  match @budget {
    :folder(path, limit) => {
      total = tree.total(try tree.find(path))
      Reading { limit, used: total.occupied(), level: total.in_files }
    }
    :disk => {
      space = try Volume.space()
      Reading { limit: i128(space.used) + space.available, used: space.used, level: space.used }
    }
  }
}

// Call this once in each tick.
pub fn Gauge.sample(edit self, tree: Tree, timeline: Timeline) {
  at = timeline.elapsed
  if @measure(tree) is some(reading) {
    @samples.push_back(Sample { at, level: reading.level })
  } else if @budget is :folder(_, _) {
    @samples.push_back(Sample { at, level: 0 })
  }

  // The latest sample from before the window is kept, so that the trend spans all of it.
  while @samples.get(1) is some(second) and second.at <= at - timeline.window {
    @samples.pop_front()
  }
}

pub fn Gauge.forecast(self, tree: Tree, timeline: Timeline) -> Forecast? {
  reading = try @measure(tree)
  oldest = @samples.first() else Sample { at: timeline.elapsed, level: reading.level }
  grown = reading.level - oldest.level
  span = timeline.elapsed - oldest.at
  Forecast {
    reading,
    grown,
    span,
    outlook: forecast.outlook(reading.limit, reading.used, grown, span.ms()),
  }
}
