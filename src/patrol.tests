import random
import ./fake_volume { Action, FakeVolume }
import ./tracking { act, race, run_round, sample, settle, start, totals }
import ./volume { Volume }

with Volume = FakeVolume.new()

fn patrol_for(edit tracker: Tracker, seconds: Int, audit_rate: Size) {
  var patrol = Patrol.new(audit_rate)
  for second in 0..=seconds {
    settle(edit tracker)
    patrol.run(edit tracker, second * 1s)
  }

  settle(edit tracker)
}

test "a write through a name outside the tree is found, with no audit" {
  var tracker = start(sample + [:link("b/log", "../log")])
  Volume.act(:write("../log", 90_000))
  patrol_for(edit tracker, seconds: 0, audit_rate: 0)
  expect totals(tracker) == Volume.fresh_scan()
}

test "a folder that has no watch is polled, and gets one when there's room" {
  Volume.max_watches = 1
  var tracker = start(sample)
  Volume.act(:write("a/big/more", 90_000))
  patrol_for(edit tracker, seconds: 0, audit_rate: 0)
  expect totals(tracker) == Volume.fresh_scan() and tracker.polled.size == 3
  Volume.max_watches = 4
  patrol_for(edit tracker, seconds: 0, audit_rate: 0)
  expect tracker.polled.is_empty()
}

test "a file is looked at again after it has been written back" {
  var tracker = start(sample)
  Volume.act(:write("b/log", 50_000))
  settle(edit tracker)
  Volume.act(:write_unreported("b/log", 60_000))
  looks = Volume.looks
  patrol_for(edit tracker, seconds: 40, audit_rate: 0)
  expect totals(tracker) == Volume.fresh_scan() and Volume.looks == looks + 1
}

test "the audit keeps to its rate" {
  for folder in 0..10 {
    act([Action.make_folder("{folder}")] + List.filled_by(9, i => Action.write("{folder}/{i}", 1)))
  }

  var tracker = start([])
  looks = Volume.looks
  patrol_for(edit tracker, seconds: 9, audit_rate: 5)
  expect Volume.looks - looks == 5 * 9
}

test "whatever goes unreported, the totals equal a fresh scan's after the audit" (
  seed: u32,
  max_watches: u8,
  has_birth_times: Bool,
) {
  Volume.max_watches = Int(max_watches)
  Volume.has_birth_times = has_birth_times
  var rng = random.new(seed), tracker = start(sample)
  for _ in 0..30 {
    actions = List.filled_by(1 + rng.below(4), _ => Volume.random_action(edit rng))
    race(edit tracker, edit rng, actions, _ => {})
  }

  patrol_for(edit tracker, seconds: 0, audit_rate: 1000)
  expect totals(tracker) == Volume.fresh_scan()
}

// Each round makes one visit, which takes this long.
fn patrol_slowly(edit tracker: Tracker, visit_time: Duration, audit_rate: Size) {
  var patrol = Patrol.new(audit_rate)
  for round in 0..600 {
    run_round(edit tracker, max_visits: 1)
    patrol.run(edit tracker, round * visit_time)
  }
}

test "a folder that has left the tree is given up, though the disk is slower than the audit" {
  var tracker = start(sample)
  Volume.act(:move("a/big", "../big"))
  patrol_slowly(edit tracker, visit_time: 2s, audit_rate: 200)
  expect totals(tracker) == Volume.fresh_scan()
}

test "at any speed of the disk, the totals settle and the rechecks go on" (
  seed: u32,
  max_watches: u8,
) {
  Volume.max_watches = Int(max_watches)
  var rng = random.new(seed), tracker = start(sample)
  for _ in 0..15 { Volume.act(Volume.random_action(edit rng)) }
  Volume.upcoming.push_back((100, :write_unreported("late", 9000)))
  asked_in = tracker.round_number() + 300
  patrol_slowly(edit tracker, 1s + rng.below(10_000) * 1ms, audit_rate: 10 + rng.below(200))
  expect tracker.settled_round > asked_in
  expect Volume.upcoming.is_empty() and totals(tracker) == Volume.fresh_scan()
}
