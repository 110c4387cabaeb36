// Divides the time since the first scan into the journal's steps.
import ./history { Step }
import ./journal { steps_kept }

// How much history is kept.
pub type Window = Duration where it >= 1s, "has to be at least 1s"

// A twelfth of the window is what counts as a short time. Growth within one is sudden, no rise
// counts as quicker, and an estimate needs that much history to raise an alarm.
pub const steps_per_twelfth = steps_kept / 12

pub fn twelfth_of(window: Window) -> Duration { window / 12 }

// A line in the log only waits for strays for this many more steps, since a rescan may never end.
pub const max_steps_to_wait = 10

pub type Timeline {
  pub readonly window: Window,
  began: Duration? = none,
  pub readonly elapsed: Duration = 0s,
}

pub fn Timeline.new(window: Window) -> Timeline { Timeline { window } }

// Returns true if a new step has begun. The first call begins the first.
pub fn Timeline.advance(edit self, uptime: Duration) -> Bool {
  before: Step? = if @began is none { none } else { @step() }
  began = @began else uptime
  @began = began
  @elapsed = uptime - began
  before != @step()
}

pub fn Timeline.has_begun(self) -> Bool { @began is not none }

pub fn Timeline.step_length(self) -> Duration { @window / steps_kept }

pub fn Timeline.step(self) -> Step { @elapsed / @step_length() }

// The step in which a span of time that ends now began, or the oldest that's kept.
pub fn Timeline.first_step_of(self, span: Duration) -> Step {
  max(max(@elapsed - span, 0s) / @step_length(), @step() - steps_kept)
}

pub fn Timeline.time_since(self, step: Step) -> Duration { @elapsed - @step_length() * step }
