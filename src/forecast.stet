// When a budget will run out, if it goes on filling as it has lately.
import ./usage { ByteCount }

pub type Outlook = used_up | too_early | not_growing | runs_out(in_ms: i128)

// A budget's level as a step began, `age` ago, and the lowest that it was in that step.
pub data StepLevels { age: Age, level: ByteCount, lowest: ByteCount } where lowest <= level

pub type Age = Duration where it >= 0s

// A change in level, and the time that it counts as having taken.
pub data Trend { grown: ByteCount, span: Age }

// Returns the fastest rise from any step to `level`, or the net change if there's none. The oldest
// step comes first. No rise counts as quicker than `min_span`, unless the whole history is.
pub fn trend(steps: [StepLevels], level: ByteCount, min_span: Age) -> Trend {
  require steps.size > 0
  spec shortest = min(min_span, steps[0].age)

  claim if steps.all(step => level <= step.lowest) {
    result.grown == level - steps[0].level and result.span == steps[0].age
  } else {
    result.grown > 0 and any step in steps {
      result.grown == level - step.lowest and result.span == max(step.age, shortest)
    }
  }

  claim every step in steps {
    level <= step.lowest
      or (level - step.lowest) * result.span.ms() <= result.grown * max(step.age, shortest).ms()
  }

  // A cleanup never makes a budget look safer than its net change over the window does.
  claim (level - steps[0].level) * result.span.ms() <= result.grown * steps[0].age.ms()

  oldest = steps[0]
  var fastest = Trend { grown: level - oldest.level, span: oldest.age }
  for step in steps {
    rise = Trend { grown: level - step.lowest, span: max(step.age, min(min_span, oldest.age)) }
    if rise.grown > 0 and (fastest.grown <= 0 or rise.is_as_fast_as(fastest)) { fastest = rise }
  }

  fastest
}

fn Trend.is_as_fast_as(self, other: Trend) -> Bool {
  @grown * other.span.ms() >= other.grown * @span.ms()
}

// `grown` is how much of the budget was taken in the last `span_ms`.
pub fn outlook(limit: ByteCount, used: ByteCount, grown: ByteCount, span_ms: Size) -> Outlook {
  claim (result is :used_up) == (used >= limit)

  // A budget that's filling up always gets an estimate, and no other does.
  claim (result is :runs_out(_)) == (used < limit and grown > 0 and span_ms > 0)
  claim if result is :not_growing { grown <= 0 and span_ms > 0 }

  // At that rate it isn't overdrawn by the time given, and it is a millisecond later.
  claim if result is :runs_out(ms) {
    ms >= 0
      and used * span_ms + grown * ms <= limit * span_ms
      and used * span_ms + grown * (ms + 1) > limit * span_ms
  }

  if used >= limit { return :used_up }
  if span_ms == 0 { return :too_early }
  if grown <= 0 { return :not_growing }
  :runs_out((limit - used) * span_ms / grown)
}

expect outlook(limit: 100, used: 40, grown: 20, span_ms: 1000) == :runs_out(3000)
expect outlook(limit: 100, used: 100, grown: -5, span_ms: 1000) == :used_up
expect outlook(limit: Int.max_value(), used: 0, grown: 1, span_ms: 1 << 50) is :runs_out(_)
