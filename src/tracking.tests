// Helpers that run a tracker on a fake volume.
import random
import ./fake_volume { Action, FakeVolume, top }
import ./tracker { Events, Tracker }
import ./usage { Usage }
import ./volume { FolderId, Volume }

with Volume = FakeVolume.new()

pub fn act(actions: [Action]) {
  for action in actions { Volume.act(action) }
}

pub fn run_round(edit tracker: Tracker, max_visits: Int = 1000) {
  _ = tracker.begin_round(Events { changes: Volume.take_events() })
  for _ in 0..max_visits {
    if not tracker.work() { break }
  }

  tracker.end_round()
}

// Runs until the other users have finished, and it says that it has caught up with them.
pub fn settle(edit tracker: Tracker) {
  while not Volume.upcoming.is_empty() { run_round(edit tracker) }
  asked_in = tracker.round_number()
  while tracker.settled_round <= asked_in {
    expect tracker.round_number() < asked_in + 100
    run_round(edit tracker)
  }
}

// Sets up the disk, and scans it.
pub fn start(actions: [Action]) -> Tracker {
  act(actions)
  var tracker = Tracker.new(top)
  settle(edit tracker)
  tracker
}

pub fn totals(tracker: Tracker) -> Map<Text, Usage> {
  var totals = Map<Text, Usage>(), left: List<FolderId> = [top]
  while left.pop() is some(folder) {
    totals[tracker.tree.path(tracker.tree.chain(folder) else panic("it has a name"))] =
      tracker.tree.total(folder)
    for _, node in tracker.tree.children(folder) {
      if node is :folder(child) { left.push(child) }
    }
  }

  totals
}

pub const sample: List<Action> = [
  :make_folder("a"),
  :make_folder("a/big"),
  :make_folder("b"),
  :write("a/big/data", 1_000_000),
  :write("b/log", 5000),
]

// Runs short rounds until the others have done these things, at any point in the tracker's work.
pub fn race(
  edit tracker: Tracker,
  edit rng: random.Rng,
  actions: [Action],
  after_each_round: fn(Tracker),
) {
  for action in actions { Volume.upcoming.push_back((rng.below(6), action)) }
  while not Volume.upcoming.is_empty() {
    run_round(edit tracker, max_visits: rng.below(8))
    after_each_round(tracker)
  }
}
