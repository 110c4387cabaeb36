// Helpers that run a whole watcher on a fake volume. Its tests are in monitor_tests/, by subject.
import random
import system { FakeLog }
import tasks
import ./budgets { Row }
import ./fake_volume { Action, FakeVolume, is_within, top }
import ./tracking { act, sample }
import ./usage { Usage }
import ./volume { Volume }
import ./monitor_tests/disks { empty_folders, fill, mib, users }

with Volume = FakeVolume.new(), Log = FakeLog.new()

// A step is a second.
pub const settings = Settings {
  top_path: "/work",
  budgets: [],
  audit_rate: 0,
  window: 2m,
  surge: 100_000,
}

// A step is half a second.
pub const minute_settings = Settings { ..settings, window: 1m, surge: 50 * mib }

// A step is 30 seconds.
pub const hour_settings = Settings { ..settings, window: 1h, surge: 50 * mib }

pub fn rule(folder: Str, limit: ByteCount) -> Rule { Rule { folder, limit } }

// Each folder in home has a budget of 100 MiB.
pub const home_settings = Settings {
  ..hour_settings,
  surge: 1 << 30,
  budgets: [rule("home/*", 100 * mib)],
}

// A monitor, with the methods that tests in other files can use.
pub data Watcher { monitor: Monitor }

// It has yet to scan.
pub fn Watcher.new(chosen: Settings) -> Watcher { Watcher { monitor: Monitor.new(top, chosen) } }

// Sets up the disk and scans it. The watcher's history begins then, and `pause` goes by.
pub fn start(disk: List<Action>, chosen: Settings = settings, pause: Duration = 1s) -> Watcher {
  act(disk)
  var watcher = Watcher.new(chosen)
  watcher.catch_up()
  _ = tasks.sleep(pause)
  watcher
}

// The watcher has run for an hour with nothing changing, and a step has just ended.
pub fn start_quiet_hour(disk: List<Action>, chosen: Settings) -> Watcher {
  var watcher = start(disk, chosen, pause: 0s)
  expect watcher.alarms_in(1h).is_empty()
  watcher
}

// How much the watcher gets done each time that it runs.
// - `caught_up` takes in all that has happened.
// - `behind` sees it all but never catches up, so nothing that lost its name is given up.
// - `flat_out` has as many rounds as a real watcher has in a second, which runaway files need.
pub type Pace = caught_up | behind | flat_out

pub fn Watcher.work(edit self, pace: Pace) {
  match pace {
    :caught_up => @catch_up()
    :behind => @monitor.run_round(Events { changes: Volume.take_events(), is_all: false })
    :flat_out => for _ in 0..60 { @run_one_round() }
  }
}

pub fn Watcher.run_one_round(edit self) {
  @monitor.run_round(Events { changes: Volume.take_events() })
}

pub fn Watcher.catch_up(edit self) {
  for _ in 0..4 { @run_one_round() }
}

// Runs as each second begins. So the watcher has yet to notice the last one's end.
pub fn Watcher.run_each_second(edit self, time: Duration, pace: Pace = :caught_up) {
  for _ in 0..time / 1s {
    @work(pace)
    _ = tasks.sleep(1s)
  }
}

// Runs just after these changes, and then once as each step ends, including the last.
pub fn Watcher.run_each_step(
  edit self,
  time: Duration,
  after: [Action] = [],
  pace: Pace = :caught_up,
) {
  step = @monitor.settings.window / 120
  act(after)
  @work(pace)
  for _ in 0..time / step {
    _ = tasks.sleep(step)
    @work(pace)
  }
}

// Others act at any point in the watcher's work, for a step.
pub fn Watcher.race(edit self, edit rng: random.Rng, actions: [Action]) {
  for action in actions { Volume.upcoming.push_back((rng.below(6), action)) }
  while not Volume.upcoming.is_empty() { @run_one_round() }
  _ = tasks.sleep(1s)
}

// Catches up after each change, and ends by writing 10 MiB in p/logs.
pub fn Watcher.follow(edit self, changes: List<Action>) {
  for change in changes + [fill("p/logs", 10)] {
    Volume.act(change)
    @run_each_second(1s)
  }
}

// Mostly a step or so, but sometimes the watcher is held up for longer than its whole window.
pub fn random_pause(edit rng: random.Rng) -> Duration {
  1ms * (1 + rng.below([300, 1500, 1500, 30_000, 200_000][rng.below(5)]))
}

pub fn Watcher.ask(self, question: Question) -> Reply {
  @monitor.answer(question, :bytes, is_current: true)
}

// The lines of an answer, with single spaces between the columns.
pub fn Watcher.lines(
  self,
  take question: Question,
  skips: List<Text> = [],
  units: Units = :readable,
) -> List<Text> {
  :report(text, _) =
    @monitor.answer(question.without(skips), units, is_current: true) else panic("it was refused")
  text.lines().map(line => line.words().list().join(" "))
}

pub const whole_growth = Question.growth(".", none)

// The total, and then each row.
pub fn Watcher.growth_of(self, name: Str, last: Duration = forever) -> List<Text> {
  (folder, path) = @monitor.find(name)
  found = growth.measure(@monitor.tracker.tree, folder, path, @monitor.timeline.first_tick_of(last))
  rows = found.causes.map(cause => "{cause.path} {F64(cause.growth) / F64(mib)}")
  ["{F64(found.total) / F64(mib)}"] + rows
}

pub fn Watcher.rows(self) -> List<Row> {
  @monitor.gauges.rows(@monitor.tracker.tree, @monitor.timeline)
}

pub fn Watcher.set_budgets(edit self, budgets: List<Rule>) {
  @monitor.gauges.set_rules(Rules.new(budgets), @monitor.tracker.tree, @monitor.timeline)
}

pub fn Watcher.tracker(self) -> read Tracker { @monitor.tracker }

// How long ago its history began.
pub fn Watcher.elapsed(self) -> Duration { @monitor.timeline.elapsed }

pub fn Watcher.all_gauges(self) -> read Gauges { @monitor.gauges }

pub fn surges() -> List<Text> { Log.lines.filter(line => line.contains("sudden")) }

pub fn alarms() -> List<Text> { Log.lines.filter(line => line.starts_with("budget ")) }

// How many lines of the log say that events were lost.
pub fn losses() -> Int { Log.lines.count(line => line.contains("events were lost")) }

// Returns the alarms that are logged meanwhile.
pub fn Watcher.alarms_in(
  edit self,
  time: Duration,
  after: [Action] = [],
  pace: Pace = :caught_up,
) -> List<Text> {
  count = alarms().size
  @run_each_step(time, after, pace)
  alarms()[count..]
}

const scratch = empty_folders(["home", "home/ann", "home/ann/.cache", "home/bob", "tmp", "tmp/old"])
  + [fill("home/ann", 10), fill("home/ann/.cache", 50), fill("home/bob", 30), fill("tmp/old", 300)]

test "a skipped folder has no row, adds nothing above it, and is back in the next answer" {
  watcher = start(scratch)
  expect watcher.lines(:totals(".", 1), [each("tmp", "/work/tmp", "./tmp/")])[1..]
    == ["90.0 MiB 180.0 MiB .", "90.0 MiB 180.0 MiB home"]
  expect watcher.lines(:totals(".", 1))[1] == "390.0 MiB 780.0 MiB ."
}

test "rows are ordered by what's left in them" {
  watcher = start(scratch)
  expect watcher.lines(:totals("home", 2), ["home/*/.cache"])[1..]
    == ["40.0 MiB 80.0 MiB home", "30.0 MiB 60.0 MiB home/bob", "10.0 MiB 20.0 MiB home/ann"]
  expect watcher.lines(:totals("home", 2))[2] == "60.0 MiB 120.0 MiB home/ann"
}

test "a skip that fits no folder inside the one that's asked about does nothing" {
  watcher = start(scratch)
  skip = each("tmp", "home/nobody", "home/bob/data", "*/old", "bob", "hom")
  expect watcher.ask(:skipping([skip], :totals("home", 1))) == watcher.ask(:totals("home", 1))
}

test "the folder that's asked about can't be skipped, nor one above it or outside the tree" {
  watcher = start(scratch)
  expect watcher.ask(:skipping(["tmp", each("home", "*")], :totals(each("home", "home/bob"), 1)))
    == :refused("can't skip the folder that's asked about, or one above it", [])
  expect watcher.ask(:skipping([each(".", "", "/work")], :totals(each(".", "home"), 1)))
    == :refused("can't skip the folder that's asked about, or one above it", [])
  outside = each("../x", "/", "/workshop", "/*/tmp")
  expect watcher.ask(:skipping([outside], :totals(".", 1)))
    == :refused("--skip {outside} isn't a path inside /work", [])
}

test "a skipped folder that can't be read is still warned of" {
  var watcher = start(scratch)
  before = watcher.lines(:totals(".", 1), ["tmp"])
  Volume.act(:set_locked("tmp/old", true))
  watcher.catch_up()
  expect watcher.lines(:totals(".", 1), ["tmp"]) == before
  expect watcher.ask(:skipping([each("tmp", ".")], :totals(".", 1))).warnings()
    == ["the totals may be incomplete: couldn't read 1 folder, such as tmp/old (access is denied)"]
}

// Paths of folders, with some parts changed to `*` or to another name.
fn random_skips(edit rng: random.Rng) -> List<Text> {
  folders = Volume.folder_paths()
  List.filled_by(rng.below(4), _ => {
    path = fake_volume.random_path(edit rng, folders)
    path.split('/').map(name => if rng.below(4) == 0 { "*" } else { Text(name) }).join("/")
  })
}

// The outermost folders inside the subject that a skip fits, or none if it has to be refused.
fn skipped_paths(skips: [Text], subject: Str) -> List<Text>? {
  fitting = Volume.folder_paths().filter(path => {
    names = path.split('/').list()
    path != "" and skips.any(skip => {
      parts = skip.split('/').list()
      parts.size == names.size
        and List
          .filled_by(parts.size, at => parts[at] == "*" or parts[at] == names[at])
          .all(fits => fits)
    })
  })

  if fitting.any(path => is_within(subject, path)) { return none }
  fitting.filter(path => {
    is_within(path, subject) and not fitting.any(outer => outer != path and is_within(path, outer))
  })
}

// The rows of `totals` for a folder and all those below it.
fn rows_of(scan: Map<Text, Usage>, path: Str) -> List<Text> {
  below = scan.keys().filter(inner => inner != path and is_within(inner, path))
  children = below.filter(inner => below.count(outer => is_within(inner, outer)) == 1)
  ["{scan[path].occupied()} {scan[path].apparent} {reports.shown_path(path)}"]
    + children
      .sorted_by(child => (-scan[child].occupied(), child[..]))
      .flat_map(child => rows_of(scan, child))
}

// Gives some files more names, anywhere in the tree.
fn link_at_random(edit rng: random.Rng) {
  folders = Volume.folder_paths()
  for link in 0..12 {
    file = folder_names.joined(folders[rng.below(folders.size)], "shared")
    Volume.act(:write(file, rng.below(100_000)))
    for _ in 0..rng.below(3) {
      Volume.act(:link(file, folder_names.joined(folders[rng.below(folders.size)], "{link}")))
    }
  }
}

test "totals with skips are those of a fresh scan that never enters the skipped folders" (
  seed: u32,
) {
  var rng = random.new(seed), watcher = start(sample)
  Volume.reports_every_name = true
  for _ in 0..4 {
    for _ in 0..15 { Volume.act(Volume.random_action(edit rng)) }
    link_at_random(edit rng)
    watcher.run_each_second(10s)  // Only the patrol sees a locked folder's own blocks change.
    (skips, whole) = (random_skips(edit rng), Volume.fresh_scan())
    for subject, _ in whole {
      question = Question.totals(subject, 99).without(skips)
      skipped = skipped_paths(skips, subject) else {
        expect watcher.ask(question) is :refused(_, _)
        continue
      }

      rows = watcher.lines(question, units: :bytes)[1..]
      expect rows == rows_of(Volume.fresh_scan_without(skipped), subject)
      if skipped.is_empty() { expect rows == rows_of(whole, subject) }
    }
  }
}

test "a skipped folder's removals don't hide growth, but one that's gone can't be skipped" {
  var watcher = start(scratch)
  act([:remove("tmp/old"), :make_folder("home/bob/run"), fill("home/bob/run", 40)])
  watcher.run_each_second(1s)
  expect watcher.lines(whole_growth) == ["The tree shrank by 260.0 MiB in the last 1s."]
  expect watcher.lines(whole_growth, ["tmp"]) == [
    "The tree grew by 40.0 MiB in the last 1s, leaving out 1 folder.",
    "GROWTH FOLDER",
    "40.0 MiB home/bob/run",
  ]
  expect watcher.lines(whole_growth, ["tmp/old"]) == watcher.lines(whole_growth)
}

const scratch_job: List<Action> = [
  :make_folder("tmp/job"),
  :make_folder("home/bob/run"),
  fill("tmp/job", 700),
  fill("home/bob/run", 40),
  fill("home/ann/.cache", 70),
]

test "what's left is explained afresh, and a skip inside another isn't counted again" {
  var watcher = start(scratch)
  act(scratch_job)
  watcher.run_each_second(1s)
  expect watcher.lines(whole_growth)[2..] == ["700.0 MiB tmp/job"]
  expect watcher.lines(whole_growth, ["tmp"]) == [
    "The tree grew by 60.0 MiB in the last 1s, leaving out 1 folder.",
    "GROWTH FOLDER",
    "40.0 MiB home/bob/run",
    "20.0 MiB home/ann/.cache",
  ]
  expect watcher.lines(whole_growth, ["tmp", "tmp/job", "home/*/.cache"]) == [
    "The tree grew by 40.0 MiB in the last 1s, leaving out 2 folders.",
    "GROWTH FOLDER",
    "40.0 MiB home/bob/run",
  ]
}

test "a skip changes no budget, and nothing in the log" {
  var watcher =
    start(scratch, Settings { ..settings, budgets: [rule("", 1024 * mib)], surge: 500 * mib })
  act(scratch_job)
  watcher.catch_up()
  _ = watcher.lines(whole_growth, ["tmp", "tmp/job", "home/*/.cache"])
  watcher.run_each_second(2s)
  row = watcher.lines(:budgets)[1]
  expect row.starts_with("1.1 GiB 1.0 GiB ") and row.ends_with(" used up .")
  expect surges() == ["sudden growth of 760.0 MiB within 2s: 700.0 MiB in tmp/job"]
}

test "growth counts just the skipped folders inside the one that's asked about" {
  watcher = start(scratch)
  expect watcher.lines(whole_growth, ["tmp", "tmp", "/work/tmp"])
    == ["The tree didn't grow in the last 0s, leaving out 1 folder."]
  expect watcher.lines(:growth("home", none), ["tmp"]) == ["home didn't grow in the last 0s."]
  expect watcher.lines(:growth("home", none), ["*/*"])
    == ["home didn't grow in the last 0s, leaving out 2 folders."]
  expect watcher.ask(:skipping(["*"], :growth("home/bob", none))) is :refused(_, [])
}

test "a skipped folder that's removed and made again takes its removals out with it" {
  var watcher = start(scratch)
  act([:remove("tmp"), :make_folder("tmp"), fill("home/bob", 40)])
  if each(true, false) { watcher.run_each_second(1s) } else { watcher.run_each_second(1s, :behind) }
  expect watcher.lines(whole_growth, ["tmp"])[2..] == ["10.0 MiB home/bob"]
}

test "a move into or out of a skipped folder isn't growth, but takes a file's growth along" {
  var watcher = start(scratch)
  act([:make_folder("tmp/in"), fill("tmp/in", 5), :make_folder("home/out"), fill("home/out", 9)])
  watcher.run_each_second(1s)
  for (from, to) in [("tmp/in", "home/in"), ("home/out", "tmp/out"), ("tmp/old", "home/old")] {
    Volume.act(:move(from, to))
  }

  watcher.run_each_second(1s)
  expect watcher.lines(whole_growth, ["tmp"]) == [
    "The tree grew by 5.0 MiB in the last 2s, leaving out 1 folder.",
    "GROWTH FOLDER",
    "5.0 MiB home/in",
  ]
}

test "growth with skips is the change between fresh scans that never enter the skipped folders" (
  seed: u32,
) {
  var rng = random.new(seed)
  Volume.reports_every_name = true
  for _ in 0..12 {
    Volume.act(:make_folder(fake_volume.random_path(edit rng, Volume.folder_paths())))
  }

  link_at_random(edit rng)
  var watcher = start(sample)
  (skips, folders) = (random_skips(edit rng), Volume.folder_paths())
  before = Map.of(folders, subject => {
    (subject, Volume.fresh_scan_without(skipped_paths(skips, subject) else [])[subject])
  })

  for folder in folders {
    Volume.act(:write(folder_names.joined(folder, "shared"), rng.below(200_000)))
  }

  watcher.run_each_second(1s)
  for subject in folders {
    skipped = skipped_paths(skips, subject) else continue
    grown = Volume.fresh_scan_without(skipped)[subject].in_files - before[subject].in_files
    lines = watcher.lines(:growth(subject, none), skips, units: :bytes)
    expect lines[0].contains(if grown == 0 { " didn't grow " } else { " by {grown.abs()} " })
    expect lines[0].contains(" grew ") == (grown > 0) and (lines.size > 2) == (grown > 0)
    count = skipped.size.with_noun("folder")
    expect lines[0].ends_with(if skipped.is_empty() { " 1s." } else { ", leaving out {count}." })
    for row in lines[min(lines.size, 2)..] {
      expect not skipped.any(outer => is_within(row.cut(' ').1 else "", outer))
    }
  }
}

// Up to three files, in any folders, are written nonstop from now on.
fn write_runaway_logs(edit rng: random.Rng) {
  folders = Volume.folder_paths()
  logs = List.filled_by(1 + rng.below(3), i => {
    folder_names.joined(folders[rng.below(folders.size)], "runaway{i}")
  })

  act(logs.map(log => Action.write(log, 2048)))
  Volume.max_events = 2500
  Volume.runaway = logs

  // If events were being lost already, none says which files they are.
  Volume.is_swamped = rng.below(2) == 0
}

test "wherever logs are written nonstop, the first scan ends, and growth is logged in its step" (
  seed: u32,
  logs_start_first: Bool,
) {
  var rng = random.new(seed)
  act(sample + users)
  if logs_start_first { write_runaway_logs(edit rng) }
  var watcher = Watcher.new(Settings { ..settings, budgets: [rule("p/ann", mib)] })
  watcher.run_each_second(1s, :flat_out)
  expect watcher.tracker().has_scanned()
  if not logs_start_first { write_runaway_logs(edit rng) }
  watcher.run_each_second(rng.below(2) * 1s, :flat_out)

  Volume.act(fill("p/ann", 1))
  watcher.run_each_second(2s, :flat_out)
  expect alarms().size == 1 and alarms()[0].starts_with("budget p/ann is used up")
  expect surges().size == 1 and surges()[0].ends_with(" 1.0 MiB in p/ann")
}

test "wherever logs are written nonstop, answers catch up with every other change" (seed: u32) {
  var rng = random.new(seed), watcher = start(sample)
  Volume.reports_every_name = true
  write_runaway_logs(edit rng)
  for turn in 0..4 {
    actions = List.filled_by(10, _ => Volume.random_action(edit rng))
    watcher.race(edit rng, actions.filter(action => action is not :set_locked(_, _)))
    if turn == 3 { Volume.runaway = [] }
    asked_in = watcher.tracker().round_number()
    watcher.run_each_second(1s, :flat_out)
    expect watcher.tracker().settled_round > asked_in
    expect tracking.totals(watcher.tracker()) == Volume.fresh_scan()
  }

  expect watcher.ask(:budgets).warnings().is_empty()
}

test "however often events are lost, that's logged once in ten steps" {
  window = each(2m, 4m)
  var watcher = start(sample, Settings { ..settings, window })
  Volume.max_events = 0
  for second in 0..40 {
    Volume.act(:write("b/log", second))
    watcher.run_each_second(1s)
  }

  expect losses() == 40s / (window / 12)
}

test "wherever logs are written nonstop, moves are never growth" (seed: u32) {
  move_among_runaway_logs(seed)
}

test "a folder isn't given up for moving between two others just as their polls end" {
  move_among_runaway_logs(2_412_868_846)
}

fn move_among_runaway_logs(seed: u32) {
  var rng = random.new(seed)
  var watcher = start(users + sample)
  write_runaway_logs(edit rng)
  watcher.run_each_second(1s, :flat_out)
  (before, first) = (watcher.tracker().tree.total(top).in_files, watcher.elapsed().seconds() + 1)
  var (folder, file) = (Text("a/big"), Text("b/log"))
  for _ in 0..3 {
    var moves = List<Action>()
    for _ in 0..5 {
      to = folder_names.joined(["", "a", "b", "p", "p/ann"][rng.below(5)], "{rng.below(1000)}")
      moves.push(:move(if rng.below(2) == 0 { folder } else { file }, to))
      if moves[moves.size - 1] == :move(folder, to) { folder = to } else { file = to }
    }

    watcher.race(edit rng, moves)
    watcher.run_each_second(1s, :flat_out)
    expect watcher.tracker().tree.total(top).in_files == before
    expect watcher.tracker().tree.growth_since(first).all((_, growth) => growth == 0)
  }
}

test "a folder is polled for as long as its log grows, during a rescan too, and then watched again" {
  var watcher = start(sample)
  Volume.max_events = 2500
  Volume.runaway = ["b/log"]
  watcher.run_each_second(1s, :flat_out)
  for second in 1..=20 {
    act([:write("b/log", second * mib), :write("b/{second}", 2048)])
    if second <= 10 {
      watcher.run_each_second(1s, :flat_out)
    } else {
      watcher.run_each_second(2s, :behind)
    }

    expect tracking.totals(watcher.tracker()) == Volume.fresh_scan() and Volume.watch_count() == 3
  }

  Volume.runaway = []
  watcher.run_each_second(3s, :flat_out)
  expect Volume.watch_count() == 4 and watcher.tracker().is_at_rest()
  expect losses() == 1
}

test "a log that's written nonstop without growing costs ever fewer rescans" {
  var watcher = start(sample)
  Volume.max_events = 2500
  Volume.runaway = ["b/removed"]
  watcher.run_each_second(140s, :flat_out)
  count = losses()
  watcher.run_each_second(100s, :flat_out)
  expect losses() == count
}
