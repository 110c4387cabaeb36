// Each budget's rate and estimate.
import random
import system { FakeLog }
import tasks
import ../budgets { Row }
import ../fake_volume { FakeVolume }
import ../monitor {
  Settings, home_settings, hour_settings, random_pause, rule, settings, start, start_quiet_hour,
}
import ../rules { Rule }
import ../tracking { act, sample }
import ../usage { ByteCount, Usage }
import ../volume { Volume }
import ./disks { empty_folders, fill, homes, make, mib, short_paths }

with Volume = FakeVolume.new(), Log = FakeLog.new()

test "each budget gets an estimate from its own recent growth" {
  Volume.size = 10_000_000
  budgets: List<Rule> = [rule("b", 100_000), rule("a", 600_000), rule("a/big", 9), rule("c", 5)]
  var watcher = start(sample, Settings { ..settings, budgets })
  expect watcher.lines(:budgets, units: :bytes)[1] == "2560 100000 - too early to say b"

  // b takes 512 bytes a second, and has 66,720 left after a minute.
  for second in 1..=60 {
    Volume.act(:write("b/log", 5000 + second * 1024))
    watcher.run_each_second(1s)
  }

  // The last write has only just been seen, so the last ten seconds have had eleven in b.
  expect watcher.lines(:budgets, units: :bytes) == [
    "USED BUDGET PER HOUR RUNS OUT FOLDER",
    "33280 100000 2027520 in 1m 58s b",
    "500736 600000 0 not growing a",
    "500224 9 0 used up a/big",
    "- 5 - no such folder c",
    "535552 10000000 1843200 in 5h 8m (whole disk)",
  ]
  watcher.run_each_second(121s)
  expect watcher.lines(:budgets, units: :bytes)[1] == "33280 100000 0 not growing b"
}

test "a move fills the budget of the folder that it goes to, but never the whole tree's" {
  var watcher =
    start(sample, Settings { ..settings, budgets: [rule("", 600_000), rule("b", 600_000)] })
  Volume.act(:move("a/big", "b/big"))
  watcher.run_each_second(10s)
  expect watcher.lines(:budgets, units: :bytes)[1] == "504832 600000 0 not growing ."
  expect watcher.lines(:budgets, units: :bytes)[2].ends_with("in 1s b")
}

const bob_settings = Settings { ..hour_settings, budgets: [rule("bob", 100 * mib)] }

test "a budget that's refilling after a cleanup gets an estimate, until that's a window ago" {
  var watcher = start_quiet_hour(make("bob", 90), bob_settings)
  watcher.run_each_step(1m, after: [:remove("bob/data")])
  watcher.run_each_step(1m, after: [fill("bob", 80)])
  expect watcher.lines(:budgets)[1] == "80.0 MiB 100.0 MiB 960.0 MiB in 1m 14s bob"
  watcher.run_each_step(19m)
  expect watcher.lines(:budgets)[1] == "80.0 MiB 100.0 MiB 240.0 MiB in 4m 59s bob"
  watcher.run_each_step(42m)
  expect watcher.lines(:budgets)[1] == "80.0 MiB 100.0 MiB 0 B not growing bob"
}

test "a budget that's emptied and refilled within one step gets an estimate" {
  var watcher = start_quiet_hour(make("bob", 90), bob_settings)
  Volume.act(:remove("bob/data"))
  watcher.run_each_second(1s)
  watcher.run_each_step(each(0s, 1m), after: [fill("bob", 80)])
  expect watcher.lines(:budgets)[1] == "80.0 MiB 100.0 MiB 960.0 MiB in 1m 14s bob"
}

test "a budget that has only shrunk shows its net rate" {
  var watcher = start_quiet_hour(make("bob", 90), bob_settings)
  watcher.run_each_step(1m, after: [fill("bob", 40)])
  expect watcher.lines(:budgets)[1] == "40.0 MiB 100.0 MiB -50.0 MiB not growing bob"
}

test "a budget that has just begun to fill isn't averaged with the quiet time before" {
  var watcher = start_quiet_hour(empty_folders(["bob"]), bob_settings)
  for step in 1..=12 { watcher.run_each_step(30s, after: [fill("bob", 5 * step)]) }
  expect watcher.lines(:budgets)[1] == "60.0 MiB 100.0 MiB 600.0 MiB in 3m 59s bob"
}

test "the whole disk gets an estimate when it's refilling too" {
  Volume.size = 10_000_000
  var watcher = start(sample)
  Volume.act(:remove("a/big/data"))
  watcher.run_each_second(1s)
  Volume.act(:write("a/big/data", 204_800))
  watcher.run_each_second(5s)

  // The history is only 6 s long, and a/big has a block of its own.
  expect watcher.lines(:budgets, units: :bytes)[1]
    == "107520 10000000 61440000 in 9m 39s (whole disk)"
}

test "a budget whose folder leaves and comes back within a step has risen from nothing" {
  var watcher = start_quiet_hour(homes + [fill("home/ann", 60)], home_settings)

  // The first event decides whether its arrival or its departure is seen first.
  watcher.run_each_step(0s, after: [
    :write(each("home/touched", "touched"), 0),
    :move("home/ann", "away"),
  ])
  watcher.run_each_step(0s, after: [:move("away", "home/ann")])
  expect watcher.lines(:budgets)[1] == "60.0 MiB 100.0 MiB 720.0 MiB in 3m 19s home/ann"
}

// The fresh scans from one step in which the watcher ran. The first is from when it began.
data StepScans { began: Duration, scans: List<Map<Text, Usage>> }

fn StepScans.levels(self, path: Str) -> List<ByteCount> {
  @scans.map(scan => scan.get(path)?.in_files else 0)
}

test "a budget's rate is its fastest rise since any step's fresh scans, and gives its estimate" (
  seed: u32,
) {
  var rng = random.new(seed)
  limits = Map.of(["", "a", "b/a"], path => (Text(path), i128(1 + rng.below(900_000))))
  Volume.reports_every_name = true
  var watcher =
    start(sample, Settings { ..settings, budgets: limits.map((path, limit) => rule(path, limit)) })
  watcher.catch_up()

  // A step is a second here, and a twelfth of the window is ten.
  var steps: List<StepScans> =
    [0s, 1s].map(at => StepScans { began: at, scans: [Volume.fresh_scan()] })
  began = Clock.monotonic() - 1s
  for _ in 0..25 {
    _ = tasks.sleep(random_pause(edit rng))
    elapsed = Clock.monotonic() - began
    if elapsed.seconds() > steps[steps.size - 1].began.seconds() {
      steps.push(StepScans { began: elapsed, scans: [Volume.fresh_scan()] })
    }

    action = Volume.random_action(edit rng)
    if action is not :set_locked(_, _) { Volume.act(action) }
    watcher.catch_up()
    steps[steps.size - 1].scans.push(Volume.fresh_scan())

    window_start = steps[steps.size - 1].began - settings.window
    window = steps[(steps.find_last_where(step => step.began <= window_start) else 0)..]
    history = elapsed - window[0].began
    for Row { budget, forecast, .. } in watcher.rows() {
      :folder(path, limit) = budget else continue
      now = Volume.fresh_scan().get(path)
      expect (forecast is none) == (now is none)
      (some(found), some(usage)) = (forecast, now) else continue
      net = usage.in_files - window[0].levels(path)[0]
      rises = window.flat_map(step => {
        span = max(elapsed - step.began, min(10s, history))
        step.levels(path).map(level => (usage.in_files - level, span))
      })

      if rises.all(((rise, _)) => rise <= 0) {
        expect found.grown == net and found.span == history
      } else {
        expect rises.has((found.grown, found.span))
        expect rises.all(((rise, span)) => rise * found.span.ms() <= found.grown * span.ms())
      }

      room = limit - usage.in_files - usage.in_folders
      expect found.outlook
        == if room <= 0 {
          :used_up
        } else if found.grown <= 0 {
          :not_growing
        } else {
          :runs_out(room * found.span.ms() / found.grown)
        }

      if room > 0 and net > 0 {
        expect found.outlook is :runs_out(ms) and ms <= room * history.ms() / net
      }
    }
  }
}

type Rate = Int where 1 <= it <= 20

type Seconds = Int where 0 <= it <= 59

test "a budget that has filled steadily for a window runs out just when its line says" (
  blocks_a_second: Rate,
  seconds_left: Seconds,
  earlier_blocks: u8,
) {
  // The folder's own block counts too.
  limit = 512 * (1 + 300 + blocks_a_second * (12 + seconds_left)) + 1
  act([:make_folder("c"), :write("c/file", earlier_blocks * 1024)])
  var watcher = start(sample, Settings { ..settings, window: 10s, budgets: [rule("c", limit)] })
  for second in 0..=12 + seconds_left + 1 {
    Volume.act(:write("c/file", (300 + blocks_a_second * second) * 1024))
    watcher.catch_up()
    _ = tasks.sleep(1s)
    if second < 12 { continue }
    watcher.catch_up()
    left = 12 + seconds_left - second
    ending = if left < 0 { "used up c" } else { "in {left}s c" }
    expect watcher.lines(:budgets, units: :bytes)[1]
      .ends_with(" {512 * 3600 * blocks_a_second} {ending}")
  }
}

test "a budget's lowest level is the one that looking at every budget in every round would find" (
  seed: u32,
  has_short_queue: Bool,
) {
  var rng = random.new(seed)
  budgets = (short_paths() + [""]).filter(_ => rng.below(3) == 0).map(path => rule(path, mib))
  var watcher = start(sample, Settings { ..settings, budgets })
  Volume.max_events = if has_short_queue { 2 } else { 1000 }
  for _ in 0..20 {
    _ = tasks.sleep(1s)
    for _ in 0..12 {
      for _ in 0..rng.below(4) {
        Volume.upcoming.push_back((rng.below(4), Volume.random_action(edit rng)))
      }

      watcher.run_one_round()
      for _, gauge in watcher.all_gauges().by_path {
        var looked_at = copy gauge
        looked_at.note_low(watcher.tracker().tree)
        expect looked_at.levels == gauge.levels
      }
    }
  }
}
