// Decides whether the tree has just grown suddenly.
import ./usage { ByteCount }

// `changes` has the net growth in each of the latest ticks, the oldest first. Returns where a burst
// of at least `surge` begins, if the last of them completes one.
pub fn burst_start(changes: [ByteCount], surge: ByteCount) -> Size? {
  require changes.size > 0

  // What's logged is large enough, and wasn't before the tick that has just ended.
  claim if result is some(start) {
    start < changes.size
      and changes[start..].sum() >= surge
      and (start == changes.size - 1 or changes[start..changes.size - 1].sum() < surge)
  }

  // Growth that has just reached the size is always logged, and in full.
  claim if changes[..changes.size - 1].sum() < surge <= changes.sum() { result == 0 }

  // The earlier ticks can only be enough by themselves if a removal used to offset them, as in a
  // rebuild, and has since grown old. They weren't sudden growth then, and aren't now.
  last = changes.size - 1
  var start = 0
  while start < last and changes[start..last].sum() >= surge { start += 1 }
  if changes[start..].sum() >= surge { Size(start) } else { none }
}

expect burst_start([4, 0, 6], surge: 10) == 0 and burst_start([4, 0, 5], surge: 10) is none
expect burst_start([-50, 0, 50], surge: 10) is none and burst_start([0, 50, 0], surge: 10) is none
expect burst_start([50, 4, 6], surge: 10) == 1
