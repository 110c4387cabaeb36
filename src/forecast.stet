// When a budget will run out, if it goes on filling as it has lately.
import ./usage { ByteCount }

pub type Outlook = used_up | too_early | not_growing | runs_out(in_ms: i128)

// `grown` is how much of the budget was taken in the last `span_ms`.
pub fn outlook(limit: ByteCount, used: ByteCount, grown: ByteCount, span_ms: Size) -> Outlook {
  claim (result is :used_up) == (used >= limit)

  // A budget that's filling up always gets an estimate, and no other does.
  claim (result is :runs_out(_)) == (used < limit and grown > 0 and span_ms > 0)
  claim if result is :not_growing { grown <= 0 and span_ms > 0 }

  // At that rate it isn't overdrawn by the time given, and it is a millisecond later.
  claim if result is :runs_out(ms) {
    ms >= 0
      and used * span_ms + grown * ms <= limit * span_ms
      and used * span_ms + grown * (ms + 1) > limit * span_ms
  }

  if used >= limit { return :used_up }
  if span_ms == 0 { return :too_early }
  if grown <= 0 { return :not_growing }
  :runs_out((limit - used) * span_ms / grown)
}

expect outlook(limit: 100, used: 40, grown: 20, span_ms: 1000) == :runs_out(3000)
expect outlook(limit: 100, used: 100, grown: -5, span_ms: 1000) == :used_up
expect outlook(limit: Int.max_value(), used: 0, grown: 1, span_ms: 1 << 50) is :runs_out(_)
