// Divides the time since the first scan into the journal's ticks.
import ./history { Tick }
import ./journal { ticks_kept }

// How much history is kept.
pub type Window = Duration where it >= 1s, "has to be at least 1s"

pub type Timeline {
  pub readonly window: Window,
  began: Duration? = none,
  pub readonly elapsed: Duration = 0s,
}

pub fn Timeline.new(window: Window) -> Timeline { Timeline { window } }

// Returns true if a new tick has begun. The first call begins the first.
pub fn Timeline.advance(edit self, uptime: Duration) -> Bool {
  before: Tick? = if @began is none { none } else { @tick() }
  began = @began else uptime
  @began = began
  @elapsed = uptime - began
  before != @tick()
}

pub fn Timeline.has_begun(self) -> Bool { @began is not none }

pub fn Timeline.tick_length(self) -> Duration { @window / ticks_kept }

pub fn Timeline.tick(self) -> Tick { @elapsed / @tick_length() }

// The tick in which a span of time that ends now began, or the oldest that's kept.
pub fn Timeline.first_tick_of(self, span: Duration) -> Tick {
  max(max(@elapsed - span, 0s) / @tick_length(), @tick() - ticks_kept)
}

pub fn Timeline.time_since(self, tick: Tick) -> Duration { @elapsed - @tick_length() * tick }
