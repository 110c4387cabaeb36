// Decides whether a folder has just grown suddenly.
import ./timeline { max_steps_to_wait, steps_per_twelfth }
import ./usage { ByteCount }

// The positions from `first` to just before `end`.
pub data Span { first: Size, end: Size }

// `changes` has the net growth in each of the latest steps, the oldest first. Returns the earliest
// burst whose line could still be waiting, and that has been at least `surge` ever since.
pub fn standing_burst(changes: [ByteCount], surge: ByteCount) -> Span? {
  claim if result is some(burst) {
    burst.first < burst.end <= changes.size
      and burst.end - burst.first <= steps_per_twelfth
      and changes.size - burst.end <= max_steps_to_wait
      and stays_large(changes, burst.first, burst.end, surge)
  }

  // It was completed by growth in its last step, and so not by a removal's growing old.
  claim if result is some(burst) and surge > 0 { changes[burst.end - 1] > 0 }

  // Growth that reached the size within ten steps isn't missed, unless it has fallen back since.
  claim every end in max(changes.size - max_steps_to_wait, 1)..=changes.size {
    first = max(end - steps_per_twelfth, 0)
    if changes[first..end - 1].sum() < surge and stays_large(changes, first, end, surge) {
      result is some(burst) and burst.end <= end
    }
  }

  for end in max(changes.size - max_steps_to_wait, 1)..changes.size + 1 {
    earliest = max(end - steps_per_twelfth, 0)
    first = earliest + (burst_start(changes[earliest..end], surge) else continue)
    if every later in end..=changes.size { changes[first..later].sum() >= surge } {
      return Span { first, end }
    }
  }

  none
}

spec fn stays_large(changes: [ByteCount], first: Int, end: Int, surge: ByteCount) -> Bool {
  0 <= first <= end and every later in end..=changes.size { changes[first..later].sum() >= surge }
}

expect standing_burst([4, 6, 0, 3], surge: 10) == Span { first: 0, end: 2 }
expect standing_burst([4, 6, -1, 3], surge: 10) == Span { first: 0, end: 4 }
expect standing_burst([4, 6, -1], surge: 10) is none and standing_burst([], surge: 10) is none

// Returns where a burst of at least `surge` begins, if the last of these steps completes one.
fn burst_start(changes: [ByteCount], surge: ByteCount) -> Size? {
  require changes.size > 0

  // What's logged is large enough, and wasn't before the step that has just ended.
  claim if result is some(start) {
    start < changes.size
      and changes[start..].sum() >= surge
      and (start == changes.size - 1 or changes[start..changes.size - 1].sum() < surge)
  }

  // Growth that has just reached the size is always logged, and in full.
  claim if changes[..changes.size - 1].sum() < surge <= changes.sum() { result == 0 }

  // The earlier steps can only be enough by themselves if a removal used to offset them, as in a
  // rebuild, and has since grown old. They weren't sudden growth then, and aren't now.
  last = changes.size - 1
  var start = 0
  while start < last and changes[start..last].sum() >= surge { start += 1 }
  if changes[start..].sum() >= surge { Size(start) } else { none }
}

expect burst_start([4, 0, 6], surge: 10) == 0 and burst_start([4, 0, 5], surge: 10) is none
expect burst_start([-50, 0, 50], surge: 10) is none and burst_start([0, 50, 0], surge: 10) is none
expect burst_start([50, 4, 6], surge: 10) == 1
