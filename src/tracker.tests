import random
import ./fake_volume { Action, FakeVolume, random_path, top }
import ./shares
import ./tracking { act, race, run_round, sample, settle, start, totals }

with Volume = FakeVolume.new()

test "the first scan measures and watches every folder" {
  tracker = start(sample + [:link("b/log", "a/log")])
  expect totals(tracker) == Volume.fresh_scan() and Volume.watch_count() == 4
  expect tracker.tree.total(top).apparent == 1_005_000
}

test "a huge folder is scanned over several visits" {
  for i in 0..300 { Volume.act(:write("f{i}", i)) }
  var tracker = Tracker.new(top)
  expect tracker.work() and Volume.looks == max_looks_per_visit
  settle(edit tracker)
  expect totals(tracker) == Volume.fresh_scan() and Volume.looks == 300
}

test "folders that can't be read or watched are noted" {
  Volume.max_watches = 2
  tracker = start(sample + [:set_locked("b", true)])
  expect totals(tracker) == Volume.fresh_scan()
  expect tracker.unreadable.values() == [:denied] and tracker.polled.size == 1
}

test "it fails if the top is no longer there" {
  var tracker = Tracker.new(FolderId { inode: 99 })
  expect tracker.work() fails TopIsGone {}
}

test "an event costs one look, and not a scan" {
  var tracker = start(sample)
  looks = Volume.looks
  for length in 0..50 { Volume.act(:write("b/log", length)) }
  settle(edit tracker)
  expect totals(tracker) == Volume.fresh_scan() and Volume.looks == looks + 1
  expect tracker.is_at_rest()
}

test "a folder isn't scanned again after a move, even into a folder that wasn't watched yet" {
  var tracker = start(sample + List.filled_by(50, i => Action.write("a/big/{i}", i)))
  looks = Volume.looks
  act([:make_folder("new"), :move("a/big", "new/big")])
  settle(edit tracker)
  expect totals(tracker) == Volume.fresh_scan() and Volume.looks < looks + 5
}

test "a folder that leaves the tree is no longer counted or watched" {
  var tracker = start(sample)
  Volume.act(:move("a", "../a"))
  settle(edit tracker)
  expect totals(tracker) == Volume.fresh_scan() and Volume.watch_count() == 2
}

test "a write through a name that's then removed shows under the file's other name" {
  var tracker = start(sample + [:link("b/log", "a/log")])
  act([
    :write("a/log", 70_000),
    each(Action.remove("a/log"), :move("a/log", "../log"), :move("a", "../a")),
  ])
  settle(edit tracker)
  expect totals(tracker) == Volume.fresh_scan()
}

test "lost events start a rescan" {
  var tracker = start(sample)
  Volume.max_events = 0
  act([:write("b/log", 1), :remove("a/big")])
  expect tracker.begin_round(Events { changes: Volume.take_events() })
  settle(edit tracker)
  expect totals(tracker) == Volume.fresh_scan()
}

test "once activity stops, every total equals that of a fresh scan" (
  seed: u32,
  has_short_queue: Bool,
  has_birth_times: Bool,
) {
  var rng = random.new(seed), tracker = Tracker.new(top)
  Volume.max_events = if has_short_queue { 2 } else { 1000 }
  Volume.has_birth_times = has_birth_times
  Volume.reports_every_name = true  // Writes that go unreported are left to the patrol.
  for _ in 0..4 {
    for _ in 0..10 {
      actions = List.filled_by(1 + rng.below(4), _ => Volume.random_action(edit rng))
      race(edit tracker, edit rng, actions, _ => {})
    }

    // A locked folder can't be watched, so its own blocks change with no event. The patrol does
    // this.
    settle(edit tracker)
    for folder in tracker.unreadable.keys() { tracker.recheck_folder(folder) }
    settle(edit tracker)
    expect totals(tracker) == Volume.fresh_scan()
  }

  // Nothing is left over from the folders that have gone.
  expect tracker.tree.all_folders().size == Volume.folder_paths().size
  expect Volume.watch_count() == Volume.folder_paths().size - tracker.unreadable.size
}

// Half of the moves are into a folder that's made for the purpose, and so isn't watched yet.
fn random_moves(edit rng: random.Rng) -> List<Action> {
  folders = Volume.folder_paths()
  var actions = List<Action>()
  for _ in 0..1 + rng.below(3) {
    from = folders[1 + rng.below(folders.size - 1)]
    to = random_path(edit rng, folders)
    actions.append(
      if rng.below(2) == 0 { [:move(from, to)] } else { [:make_folder(to), :move(from, "{to}/a")] }
    )
  }

  actions
}

test "while folders move, the files of the whole tree never add up to more or less" (
  seed: u32,
  has_short_queue: Bool,
  start_at_once: Bool,
) {
  act(sample + [:link("b/log", "a/big/log"), :write("a/f", 30_000)])
  var rng = random.new(seed), tracker = Tracker.new(top)
  if not start_at_once { settle(edit tracker) }
  Volume.max_events = if has_short_queue { 1 } else { 1000 }
  expected = Volume.fresh_scan()[""].in_files
  for _ in 0..15 {
    moves = random_moves(edit rng)
    race(edit tracker, edit rng, moves, now => {
      if now.has_scanned() { expect now.tree.total(top).in_files == expected }
    })

    if tracker.has_scanned() { tracker.advance_journal(0) }
    expect shares.since(tracker.tree, 0).is_empty()
  }

  settle(edit tracker)
  expect totals(tracker) == Volume.fresh_scan()
}

test "a folder that moves into one that can't be watched is found before it's given up" {
  Volume.max_watches = 4
  var tracker = start(sample)
  Volume.act(:make_folder("blind"))
  settle(edit tracker)
  before = tracker.tree.total(top).in_files
  Volume.act(:move("a/big", "blind/big"))
  for _ in 0..10 {
    run_round(edit tracker)
    expect tracker.tree.total(top).in_files == before
  }

  expect totals(tracker) == Volume.fresh_scan()
}

test "a new folder gets its watch, whenever the folder above it moves" {
  var tracker = start(sample)
  Volume.act(:make_folder("a/new"))
  Volume.upcoming.push_back((each(0..12), :move("a", "b/a")))
  settle(edit tracker)
  expect tracker.polled.is_empty() and Volume.watch_count() == 5
}

test "the growth of all the folders adds up to the change between two fresh scans" (
  seed: u32,
  has_short_queue: Bool,
  has_birth_times: Bool,
) {
  Volume.has_birth_times = has_birth_times
  var rng = random.new(seed), tracker = start(sample), sizes = List<i128>()
  Volume.max_events = if has_short_queue { 2 } else { 1000 }
  Volume.reports_every_name = true
  for step in 0..4 {
    tracker.advance_journal(step)
    sizes.push(Volume.fresh_scan()[""].in_files)
    actions = List.filled_by(20, _ => Volume.random_action(edit rng))
    race(edit tracker, edit rng, actions, now => {
      expect shares.since(now.tree, 0).values().sum() == now.tree.journal.total_since(0)
    })

    settle(edit tracker)
  }

  for step, size in sizes {
    growth = shares.since(tracker.tree, step)
    expect growth.values().sum() == Volume.fresh_scan()[""].in_files - size
    expect growth.values().sum() == tracker.tree.journal.total_since(step)
    expect growth.all((homes, _) => homes.all(folder => tracker.tree.has(folder)))
  }
}

test "a folder that's removed just as its watch is added never counts as unwatched" {
  var tracker = start(sample)
  Volume.act(:make_folder("new"))
  Volume.upcoming.push_back((each(0..12), :remove("new")))
  for _ in 0..12 {
    run_round(edit tracker, max_visits: 1)
    expect tracker.polled.is_empty()
  }
}

test "the first scan ends even if unwatched folders never stop coming and going" {
  Volume.max_watches = 1
  act(sample + [:make_folder("a/0")])
  var tracker = Tracker.new(top)
  run_round(edit tracker)
  for round in 0..10 {
    act([:remove("a/{round}"), :make_folder("a/{round + 1}")])
    tracker.rescan()
    _ = tracker.begin_round(Events { is_all: round > 0 })  // The first mustn't settle at once.
    while tracker.work() {}
    tracker.end_round()
  }

  expect tracker.has_scanned()
}

test "a single scan makes one pass, whenever a folder is removed" {
  act(sample)
  Volume.upcoming.push_back((each(0..20), :remove("a/big")))
  tracker = scan_once(top)
  expect Volume.looks <= 7 and not tracker.tree.has_strays()
}

// The two trade places after that many calls of the port, and trade back after one more.
fn swap_briefly(first: Str, second: Str, calls: Int) {
  for delay in [calls, 1] {
    Volume.upcoming.push_back((delay, :move(first, "../spare")))
    Volume.upcoming.push_back((0, :move(second, first)))
    Volume.upcoming.push_back((0, :move("../spare", second)))
  }
}

test "a new folder gets its own watch, even if the folder above it is swapped out and back" {
  var tracker = start(sample + [:make_folder("../a"), :make_folder("../a/new")])
  Volume.act(:make_folder("a/new"))
  swap_briefly("a", "../a", calls: each(0..12))
  settle(edit tracker)
  Volume.act(:write("a/new/file", 50_000))
  settle(edit tracker)
  expect totals(tracker) == Volume.fresh_scan()
}

test "however folders have traded places, a later write in any of them is seen" (
  seed: u32,
  has_short_queue: Bool,
) {
  var rng = random.new(seed), tracker = Tracker.new(top)
  Volume.max_events = if has_short_queue { 2 } else { 1000 }

  // These have the same shape, so a path still leads somewhere while two of them are swapped.
  twins = ["a", "b", "../a", "../b"]
  levels = ["", "/a", "/a/a", "/a/a/a"]
  for level in levels {
    for twin in twins { Volume.act(:make_folder("{twin}{level}")) }
  }

  for _ in 0..1 + rng.below(8) {
    level = levels[rng.below(3)]
    swap_briefly("{twins[rng.below(2)]}{level}", "{twins[rng.below(4)]}{level}", rng.below(12))
  }

  race(edit tracker, edit rng, [], _ => {})
  settle(edit tracker)
  for folder in Volume.folder_paths()[1..] { Volume.act(:write("{folder}/file", 5000)) }
  settle(edit tracker)
  expect totals(tracker) == Volume.fresh_scan()
  expect Volume.watch_count() == Volume.folder_paths().size
}

test "what has left the tree is given up, even if some file is renamed in every round" {
  var tracker = start(sample + [:write("0", 0)])
  act([:move("b/log", "../log"), :move("a", "../a")])
  asked_in = tracker.round_number()
  for round in 0..20 {
    Volume.act(:move("{round}", "{round + 1}"))
    run_round(edit tracker)
    if tracker.settled_round > asked_in { expect totals(tracker) == Volume.fresh_scan() }
  }

  expect tracker.settled_round > asked_in
}

test "a linked file counts once, even if the disk's clock makes it seem new" {
  act(sample + [:link("b/log", "a/log")])
  Volume.clock = -1000
  Volume.act(:write("b/log", 9000))
  var tracker = start([])
  Volume.clock = 1000
  act([:link("b/log", "a/big/log")] + List.filled_by(200, i => Action.link("b/log", "b/{i}")))
  for _ in 0..10 { run_round(edit tracker) }
  expect totals(tracker) == Volume.fresh_scan()
}
