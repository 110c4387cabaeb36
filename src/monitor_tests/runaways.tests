// Files that are written nonstop, and the events that they crowd out.
import random
import system { FakeLog }
import tasks
import ../fake_volume { Action, FakeVolume, top }
import ../folder_names
import ../monitor { Settings, Watcher, alarms, losses, rule, settings, start, surges }
import ../shares
import ../tracking { act, sample }
import ../volume { Volume }
import ./disks { fill, mib, users }

with Volume = FakeVolume.new(), Log = FakeLog.new()

// Up to three files, in any folders, are written nonstop from now on.
fn write_runaway_logs(edit rng: random.Rng) {
  folders = Volume.folder_paths()
  logs = List.filled_by(1 + rng.below(3), i => {
    folder_names.joined(folders[rng.below(folders.size)], "runaway{i}")
  })

  act(logs.map(log => Action.write(log, 2048)))
  Volume.max_events = 2500
  Volume.runaway = logs

  // If events were being lost already, none says which files they are.
  Volume.is_swamped = rng.below(2) == 0
}

test "wherever logs are written nonstop, the first scan ends, and growth is logged in its step" (
  seed: u32,
  logs_start_first: Bool,
) {
  var rng = random.new(seed)
  act(sample + users)
  if logs_start_first { write_runaway_logs(edit rng) }
  var watcher = Watcher.new(Settings { ..settings, budgets: [rule("p/ann", mib)] })
  watcher.run_each_second(1s, :flat_out)
  expect watcher.tracker().has_scanned()
  if not logs_start_first { write_runaway_logs(edit rng) }
  watcher.run_each_second(rng.below(2) * 1s, :flat_out)

  Volume.act(fill("p/ann", 1))
  watcher.run_each_second(2s, :flat_out)
  expect alarms().size == 1 and alarms()[0].starts_with("budget p/ann is used up")
  expect surges().size == 1 and surges()[0].ends_with(" 1.0 MiB in p/ann")
}

test "wherever logs are written nonstop, answers catch up with every other change" (seed: u32) {
  var rng = random.new(seed), watcher = start(sample)
  Volume.reports_every_name = true
  write_runaway_logs(edit rng)
  for turn in 0..4 {
    actions = List.filled_by(10, _ => Volume.random_action(edit rng))
    watcher.race(edit rng, actions.filter(action => action is not :set_locked(_, _)))
    if turn == 3 { Volume.runaway = [] }
    asked_in = watcher.tracker().round_number()
    watcher.run_each_second(1s, :flat_out)
    expect watcher.tracker().settled_round > asked_in
    expect tracking.totals(watcher.tracker()) == Volume.fresh_scan()
  }

  expect watcher.ask(:budgets).warnings().is_empty()
}

test "however often events are lost, that's logged once in ten steps" {
  window = each(2m, 4m)
  var watcher = start(sample, Settings { ..settings, window })
  Volume.max_events = 0
  for second in 0..40 {
    Volume.act(:write("b/log", second))
    watcher.run_each_second(1s)
  }

  expect losses() == 40s / (window / 12)
}

test "wherever logs are written nonstop, moves are never growth" (seed: u32) {
  var rng = random.new(seed)
  var watcher = start(users + sample)
  write_runaway_logs(edit rng)
  watcher.run_each_second(1s, :flat_out)
  (before, first) = (watcher.tracker().tree.total(top).in_files, watcher.elapsed().seconds() + 1)
  var (folder, file) = (Text("a/big"), Text("b/log"))
  for _ in 0..3 {
    var moves = List<Action>()
    for _ in 0..5 {
      to = folder_names.joined(["", "a", "b", "p", "p/ann"][rng.below(5)], "{rng.below(1000)}")
      moves.push(:move(if rng.below(2) == 0 { folder } else { file }, to))
      if moves[moves.size - 1] == :move(folder, to) { folder = to } else { file = to }
    }

    watcher.race(edit rng, moves)
    watcher.run_each_second(1s, :flat_out)
    expect watcher.tracker().tree.total(top).in_files == before
    expect shares.since(watcher.tracker().tree, first).all((_, growth) => growth == 0)
  }
}

test "a folder isn't given up for moving between two others just as they're unmuted" {
  var watcher = start(users + sample)
  (before, watched) = (watcher.tracker().tree.total(top).in_files, Volume.watch_count())
  Volume.max_events = 2500
  Volume.runaway = ["p/ann/log", "p/bob/log"]
  watcher.work(:flat_out)
  Volume.runaway = []

  // Only every other round lists them, so in one of these cases the folder isn't found in time.
  if each(false, true) { watcher.run_one_round() }
  _ = tasks.sleep(1s)
  (first, second) = each(("p/ann/big", "p/bob/big"), ("p/bob/big", "p/ann/big"))
  Volume.act(:move("a/big", first))
  watcher.run_one_round()
  expect Volume.watch_count() == watched - 2

  // The next round watches both folders again, and the second move comes at any point in it.
  Volume.upcoming.push_back((each(0..20), :move(first, second)))
  for _ in 0..20 {
    watcher.run_one_round()
    expect watcher.tracker().tree.total(top).in_files == before
    expect Volume.watch_count() == watched
  }

  expect tracking.totals(watcher.tracker()) == Volume.fresh_scan()
  expect shares.since(watcher.tracker().tree, 0).all((_, growth) => growth == 0)
}

test "a folder is muted for as long as its log grows, during a rescan too, and then watched again" {
  var watcher = start(sample)
  Volume.max_events = 2500
  Volume.runaway = ["b/log"]
  watcher.run_each_second(1s, :flat_out)
  for second in 1..=20 {
    act([:write("b/log", second * mib), :write("b/{second}", 2048)])
    if second <= 10 {
      watcher.run_each_second(1s, :flat_out)
    } else {
      watcher.run_each_second(2s, :behind)
    }

    expect tracking.totals(watcher.tracker()) == Volume.fresh_scan() and Volume.watch_count() == 3
  }

  Volume.runaway = []
  watcher.run_each_second(3s, :flat_out)
  expect Volume.watch_count() == 4 and watcher.tracker().is_at_rest()
  expect losses() == 1
}

test "a log that's written nonstop without growing costs ever fewer rescans" {
  var watcher = start(sample)
  Volume.max_events = 2500
  Volume.runaway = ["b/removed"]
  watcher.run_each_second(140s, :flat_out)
  count = losses()
  watcher.run_each_second(100s, :flat_out)
  expect losses() == count
}
