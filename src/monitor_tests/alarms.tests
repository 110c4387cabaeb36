// The alarms in the log, and `check`.
import random
import system { FakeLog }
import tasks
import ../fake_volume { Action, FakeVolume }
import ../monitor {
  Settings, Watcher, alarms, home_settings, rule, start, start_quiet_hour, surges,
}
import ../rules { Rule }
import ../tracking { act }
import ../volume { Volume }
import ./disks { Rebuild, fill, homes, lose_events, make, mib, replacement }

with Volume = FakeVolume.new(), Log = FakeLog.new()

// The folder in each row of `check`.
fn Watcher.checked(self) -> List<Text> {
  lines = @lines(:check, units: :bytes)
  expect lines.is_empty() or lines[0] == "USED BUDGET PER HOUR RUNS OUT FOLDER"
  for line in lines { expect @lines(:budgets, units: :bytes).has(line) }
  lines.last_items(max(lines.size - 1, 0))
    .map(line => Text(line.cut_last(' ').1 else panic("it has columns")))
}

// Two are used up, and three are running out, of which two tie.
const crowded: List<(Text, Int)> = [
  ("e", 101),
  ("c", 20),
  ("f", 60),
  ("d", 150),
  ("b", 20),
  ("a", 1),
]

test "check lists the budgets that aren't fine: used up first, then soonest, then by name" {
  budgets = crowded.map(((name, _)) => rule(name, 100 * mib)) + [rule("missing", 1)]
  var watcher = start_quiet_hour(homes, Settings { ..home_settings, budgets })
  expect watcher.ask(:check) == :report("", [])
  watcher.run_each_step(0s, after: crowded.flat_map(((name, mibs)) => make(name, mibs)))
  expect watcher.checked() == ["d", "e", "f", "b", "c"]
}

const bob_is_fine = "budget home/bob is fine again"

test "a budget is logged once as it runs out, once when it's used up, and when it stays fine" {
  var watcher = start_quiet_hour(homes, home_settings)
  expect watcher.alarms_in(30s, after: make("home/bob/run", 60))
    == ["budget home/bob runs out in 3m 19s: 60.0 MiB of 100.0 MiB used; 60.0 MiB in home/bob/run"]
  expect watcher.checked() == ["home/bob"] and watcher.alarms_in(90s).is_empty()
  expect watcher.alarms_in(2h, after: [fill("home/bob/run", 110)])
    == ["budget home/bob is used up: 110.0 MiB of 100.0 MiB used; 110.0 MiB in home/bob/run"]

  expect watcher.alarms_in(0s, after: [fill("home/bob/run", 30)]).is_empty()
  expect watcher.checked().is_empty() and watcher.alarms_in(2m).is_empty()
  if each(true, false) {
    expect watcher.alarms_in(2h, after: [fill("home/bob/run", 110)]).is_empty()
  } else {
    expect watcher.alarms_in(150s).is_empty() and watcher.alarms_in(30s) == [bob_is_fine]
    expect watcher.alarms_in(2h).is_empty()
  }
}

test "an estimate is only logged if it's within --warn" {
  mibs = each(5, 10)
  warn: Duration? = if mibs == 5 { none } else { 30m }
  var watcher = start_quiet_hour(homes, Settings { ..home_settings, warn })
  expect watcher.alarms_in(30s, after: [fill("home/bob", mibs)]).is_empty()
  expect watcher.lines(:budgets, units: :bytes)[2]
    .ends_with(if mibs == 5 { "in 1h 34m home/bob" } else { "in 44m 59s home/bob" })
  expect watcher.alarms_in(2h).is_empty()
}

test "a budget is fine again when its estimate has grown past the window" {
  var watcher = start_quiet_hour(homes, home_settings)
  expect watcher.alarms_in(11m, after: [fill("home/bob", 10)])
    == ["budget home/bob runs out in 44m 59s: 10.0 MiB of 100.0 MiB used; 10.0 MiB in home/bob"]
  expect watcher.alarms_in(30s) == [bob_is_fine]
}

test "a new watcher logs what's used up after one step, and an estimate after ten" {
  var watcher = start(homes + [fill("home/ann", 120)], home_settings, pause: 0s)
  expect alarms().is_empty()
  expect watcher.alarms_in(30s) == ["budget home/ann is used up: 120.0 MiB of 100.0 MiB used"]
  watcher.run_each_step(30s)
  expect watcher.alarms_in(210s, after: [fill("home/bob", 60)]).is_empty()
  expect watcher.checked() == ["home/ann"]
  expect watcher.alarms_in(30s)
    == ["budget home/bob runs out in 3m 19s: 60.0 MiB of 100.0 MiB used; 60.0 MiB in home/bob"]
  expect watcher.checked() == ["home/ann", "home/bob"]
}

test "a budget that's raised keeps its rate and its alarm, and a new one starts afresh" {
  var watcher = start_quiet_hour(homes + make("proj", 90), home_settings)
  expect watcher.alarms_in(1m, after: make("home/bob/run", 60)).size == 1
  watcher.set_budgets(home_settings.budgets + [rule("home/bob", 10 << 30), rule("proj", 100 * mib)])
  expect watcher.lines(:budgets, units: :bytes)[2].ends_with(" {720 * mib} in 14h 8m home/bob")
  expect watcher.alarms_in(270s).is_empty() and watcher.alarms_in(30s) == [bob_is_fine]
  expect watcher.lines(:budgets, units: :bytes)[3].ends_with(" 0 not growing proj")
  expect watcher.growth_of(".") == ["60", "home/bob/run 60"] and watcher.alarms_in(2h).is_empty()
}

test "a dropped budget goes silently, but one whose folder has gone is fine again" {
  var watcher =
    start(homes + [fill("home/ann", 120), fill("home/bob", 120)], home_settings, pause: 0s)
  expect watcher.alarms_in(1m).size == 2
  watcher.set_budgets([rule("*/bob", 100 * mib)])
  expect watcher.alarms_in(2h, after: [:remove("home/bob")]) == [bob_is_fine]
}

test "an empty folder that used up its budget is fine again when it has gone" {
  var watcher = start(homes, Settings { ..home_settings, budgets: [rule("*/bob", 1)] }, pause: 0s)
  expect watcher.alarms_in(1m).size == 1
  expect watcher.alarms_in(5m, after: [:remove("home/bob")]) == [bob_is_fine]
}

test "a step's alarms go as check's rows do, with the fine ones last" {
  budgets = crowded.map(((name, _)) => rule(name, 100 * mib))
  var watcher = start(homes + make("a", 100), Settings { ..home_settings, budgets }, pause: 0s)
  watcher.run_each_step(1h)
  watcher.run_each_step(270s, after: [fill("a", 1)])
  lines = watcher.alarms_in(30s, after: crowded.flat_map(((name, mibs)) => make(name, mibs)))
  expect lines.map(line => line.words().list()[1..3].join(" "))
    == ["d is", "e is", "f runs", "b runs", "c runs", "a is"]
}

test "the disk has alarms too, which come after a step's sudden growth" {
  var watcher = start_quiet_hour(homes, Settings { ..home_settings, budgets: [], surge: mib })
  Volume.size = 100 * mib
  watcher.run_each_step(30s, after: [fill("home/bob", 60)])
  expect Log.lines[1..] == [
    "sudden growth of 60.0 MiB within 5m 0s: 60.0 MiB in home/bob",
    "budget (whole disk) runs out in 3m 19s: 60.0 MiB of 100.0 MiB used; 60.0 MiB in home/bob",
  ]
}

// How bad a row of `budgets` is, from its own words. The window is 2m, and --warn is 59.999s.
fn badness(row: Str, history: Duration) -> Int {
  if row.contains("used up") { return 2 }
  words = row.words().list()
  if history >= 10s and words[3] == "in" and words[4].ends_with("s") { 1 } else { 0 }
}

test "a budget is logged when it's worse than its last line, or has been better for ten steps" (
  seed: u32,
) {
  var rng = random.new(seed)
  budgets: List<Rule> = [rule("home/bob", 100 * mib)]
  var watcher =
    start(homes, Settings { ..home_settings, window: 2m, warn: 59_999ms, budgets }, pause: 0s)
  var said = 0, since_line = List<Int>()
  for second in 1..=150 {
    if rng.below(8) == 0 {
      act(if rng.below(6) == 0 { [:remove("home/bob")] } else { make("home/bob", rng.below(130)) })
    }

    watcher.catch_up()
    count = alarms().size
    _ = tasks.sleep(1s)
    watcher.catch_up()
    now = badness(watcher.lines(:budgets, units: :bytes)[1], second * 1s)
    since_line.push(now)
    is_due = now > said or since_line.last_items(10).count(earlier => earlier < said) == 10
    expect alarms().size == count + if is_due { 1 } else { 0 }
    if not is_due { continue }
    expect alarms()[count].contains(["is fine again", "runs out in", "is used up"][now])
    said = now
    since_line.clear()
  }
}

test "an alarm ends with every row of its folder's growth, though that was logged as sudden" {
  var watcher = start_quiet_hour(homes, Settings { ..home_settings, surge: mib })
  watcher.run_each_step(
    30s,
    after: make("home/bob/run", 70)
      + make("home/bob/a\nb", 40)
      + [:link("home/bob/run/data", "home/ann/link")],
  )
  expect surges().size == 1
  expect alarms() == [
    "budget home/bob is used up: 110.0 MiB of 100.0 MiB used; 70.0 MiB in home/bob/run, 40.0 MiB in home/bob/a\u{fffd}b",
    "budget home/ann runs out in 2m 8s: 70.0 MiB of 100.0 MiB used; 70.0 MiB in home/ann",
  ]
}

test "a file with several names in a budget is only blamed once in its alarm" {
  links: List<Action> = [:link("data", "home/bob/one"), :link("data", "home/bob/two")]
  var watcher = start_quiet_hour(homes + [:write("data", 0)] + links, home_settings)
  expect watcher.alarms_in(30s, after: [:write("data", 120 * mib)])
    == ["budget home/bob runs out in 3m 19s: 60.0 MiB of 100.0 MiB used; 60.0 MiB in home/bob"]
}

// A watcher that has to rescan, since the 60 MiB in home/ann/run were replaced with no events.
fn during_rescan(way: Rebuild, mibs: Int, has_backup: Bool = false) -> Watcher {
  backup: List<Action> = if has_backup { [:link("home/ann/run/data", "backup")] } else { [] }
  watcher = start_quiet_hour(homes + make("home/ann/run", 60) + backup, home_settings)
  lose_events()
  act(replacement(way, ["home/ann/run"], mibs))
  watcher
}

test "files that are replaced during a rescan raise no alarm, even if they have a name elsewhere" {
  var watcher = during_rescan(each(Rebuild.all), 60, has_backup: each(true, false))
  expect watcher.alarms_in(90s, pace: :behind).is_empty() and watcher.checked() == ["home/ann"]
  expect watcher.alarms_in(2h).is_empty()
}

test "an alarm that has waited for a rescan has just what's left" {
  var watcher = during_rescan(each(Rebuild.all), 110)
  expect watcher.alarms_in(90s, pace: :behind).is_empty()
  expect watcher.alarms_in(30s)
    == ["budget home/ann is used up: 110.0 MiB of 100.0 MiB used; 50.0 MiB in home/ann/run"]
}

test "a rescan that never ends holds up an alarm for ten steps, and no other budget's at all" {
  var watcher = during_rescan(:renamed_over, 110)
  act([fill("home/bob", 100), :write("home/bob/empty", 0)])
  expect watcher.alarms_in(30s, pace: :behind).map(line => Text(line.cut(':').0))
    == ["budget home/bob is used up"]
  expect watcher.alarms_in(270s, pace: :behind).is_empty()
  expect watcher.alarms_in(30s, pace: :behind).map(line => Text(line.cut(':').0))
    == ["budget home/ann is used up"]
}

test "a file that has only moved within a budget doesn't hold up its alarm" {
  var watcher = start_quiet_hour(homes + make("home/ann/run", 60), home_settings)
  act([:move("home/ann/run/data", "home/ann/moved"), fill("home/ann", 60)])
  expect watcher.alarms_in(30s, pace: :behind).size == 1
}

test "a file that's replaced as a step ends only holds up an alarm if it decides the state" {
  mibs = each(1, 60)
  var watcher = start_quiet_hour(homes + [fill("home/ann", mibs)], home_settings)
  act([:write("home/ann/new", 2 * (120 - mibs) * mib), :move("home/ann/new", "home/ann/data")])
  watcher.run_one_round()
  _ = tasks.sleep(30s)
  watcher.catch_up()
  expect alarms().size == if mibs == 1 { 1 } else { 0 }
}
