// How much a budget held in each step of the window.
import ./forecast { StepLevels, Trend }
import ./timeline { Timeline, twelfth_of }
import ./usage { ByteCount }

// The level as a step began, and the lowest that was seen before the next.
data Sample { at: Duration, level: ByteCount, lowest: ByteCount }

pub type Levels { samples: Deque<Sample> = Deque() }

pub Levels is Equal

pub fn Levels.new() -> Levels { Levels {} }

// Call this once in each step. The level is none if it can't be measured.
pub fn Levels.sample(edit self, measured: ByteCount?, timeline: Timeline) {
  at = timeline.elapsed
  if measured is some(level) { @samples.push_back(Sample { at, level, lowest: level }) }

  // The latest sample from before the window is kept, so that the trend spans all of it.
  while @samples.get(1) is some(second) and second.at <= at - timeline.window {
    @samples.pop_front()
  }
}

pub fn Levels.note_low(edit self, level: ByteCount) {
  if edit @samples.last() is some(latest) { latest.lowest = min(latest.lowest, level) }
}

// How far back they go.
pub fn Levels.span(self, timeline: Timeline) -> Duration {
  if @samples.first() is some(oldest) { timeline.elapsed - oldest.at } else { 0s }
}

pub fn Levels.trend(self, level: ByteCount, timeline: Timeline) -> Trend {
  if @samples.is_empty() { return Trend { grown: 0, span: 0s } }
  steps = @samples.map(sample => StepLevels {
    age: timeline.elapsed - sample.at,
    level: sample.level,
    lowest: sample.lowest,
  })

  // A shorter time would make one write look like a flood.
  forecast.trend(steps, level, min_span: twelfth_of(timeline.window))
}
