// Helpers that run a whole watcher on a fake volume. Its tests are in monitor_tests/, by subject.
import random
import system { FakeLog }
import tasks
import ./budgets { Row }
import ./fake_volume { Action, FakeVolume, top }
import ./tracking { act }
import ./volume { Volume }
import ./monitor_tests/disks { fill, mib }

with Volume = FakeVolume.new(), Log = FakeLog.new()

// A step is a second.
pub const settings = Settings {
  top_path: "/work",
  budgets: [],
  audit_rate: 0,
  window: 2m,
  surge: 100_000,
}

// A step is half a second.
pub const minute_settings = Settings { ..settings, window: 1m, surge: 50 * mib }

// A step is 30 seconds.
pub const hour_settings = Settings { ..settings, window: 1h, surge: 50 * mib }

pub fn rule(folder: Str, limit: ByteCount) -> Rule { Rule { folder, limit } }

// Each folder in home has a budget of 100 MiB.
pub const home_settings = Settings {
  ..hour_settings,
  surge: 1 << 30,
  budgets: [rule("home/*", 100 * mib)],
}

// A monitor, with the methods that tests in other files can use.
pub data Watcher { monitor: Monitor }

// It has yet to scan.
pub fn Watcher.new(chosen: Settings) -> Watcher { Watcher { monitor: Monitor.new(top, chosen) } }

// Sets up the disk and scans it. The watcher's history begins then, and `pause` goes by.
pub fn start(disk: List<Action>, chosen: Settings = settings, pause: Duration = 1s) -> Watcher {
  act(disk)
  var watcher = Watcher.new(chosen)
  watcher.catch_up()
  _ = tasks.sleep(pause)
  watcher
}

// The watcher has run for an hour with nothing changing, and a step has just ended.
pub fn start_quiet_hour(disk: List<Action>, chosen: Settings) -> Watcher {
  var watcher = start(disk, chosen, pause: 0s)
  expect watcher.alarms_in(1h).is_empty()
  watcher
}

// How much the watcher gets done each time that it runs.
// - `caught_up` takes in all that has happened.
// - `behind` sees it all but never catches up, so nothing that lost its name is given up.
// - `flat_out` has as many rounds as a real watcher has in a second, which runaway files need.
pub type Pace = caught_up | behind | flat_out

pub fn Watcher.work(edit self, pace: Pace) {
  match pace {
    :caught_up => @catch_up()
    :behind => @monitor.run_round(Events { changes: Volume.take_events(), is_all: false })
    :flat_out => for _ in 0..60 { @run_one_round() }
  }
}

pub fn Watcher.run_one_round(edit self) {
  @monitor.run_round(Events { changes: Volume.take_events() })
}

pub fn Watcher.catch_up(edit self) {
  for _ in 0..4 { @run_one_round() }
}

// Runs as each second begins. So the watcher has yet to notice the last one's end.
pub fn Watcher.run_each_second(edit self, time: Duration, pace: Pace = :caught_up) {
  for _ in 0..time / 1s {
    @work(pace)
    _ = tasks.sleep(1s)
  }
}

// Runs just after these changes, and then once as each step ends, including the last.
pub fn Watcher.run_each_step(
  edit self,
  time: Duration,
  after: [Action] = [],
  pace: Pace = :caught_up,
) {
  step = @monitor.settings.window / 120
  act(after)
  @work(pace)
  for _ in 0..time / step {
    _ = tasks.sleep(step)
    @work(pace)
  }
}

// Others act at any point in the watcher's work, and then a second goes by.
pub fn Watcher.race(edit self, edit rng: random.Rng, actions: [Action]) {
  for action in actions { Volume.upcoming.push_back((rng.below(6), action)) }
  while not Volume.upcoming.is_empty() { @run_one_round() }
  _ = tasks.sleep(1s)
}

// Catches up after each change, and ends by writing 10 MiB in p/logs.
pub fn Watcher.follow(edit self, changes: List<Action>) {
  for change in changes + [fill("p/logs", 10)] {
    Volume.act(change)
    @run_each_second(1s)
  }
}

// Mostly a step or so, but sometimes the watcher is held up for longer than its whole window.
pub fn random_pause(edit rng: random.Rng) -> Duration {
  1ms * (1 + rng.below([300, 1500, 1500, 30_000, 200_000][rng.below(5)]))
}

pub fn Watcher.ask(self, question: Question) -> Reply {
  @monitor.answer(question, :bytes, is_current: true)
}

// The lines of an answer, with single spaces between the columns.
pub fn Watcher.lines(
  self,
  take question: Question,
  skips: List<Text> = [],
  units: Units = :readable,
) -> List<Text> {
  :report(text, _) =
    @monitor.answer(question.without(skips), units, is_current: true) else panic("it was refused")
  text.lines().map(line => line.words().list().join(" "))
}

pub const whole_growth = Question.growth(".", none)

// The total, and then each row.
pub fn Watcher.growth_of(self, name: Str, last: Duration = forever) -> List<Text> {
  (folder, path) = @monitor.find(name)
  found = growth.measure(@monitor.tracker.tree, folder, path, @monitor.timeline.first_step_of(last))
  rows = found.causes.map(cause => "{cause.path} {F64(cause.growth) / F64(mib)}")
  ["{F64(found.total) / F64(mib)}"] + rows
}

pub fn Watcher.rows(self) -> List<Row> {
  @monitor.gauges.rows(@monitor.tracker.tree, @monitor.timeline)
}

pub fn Watcher.set_budgets(edit self, budgets: List<Rule>) {
  @monitor.gauges.set_rules(Rules.new(budgets), @monitor.tracker.tree, @monitor.timeline)
}

pub fn Watcher.tracker(self) -> read Tracker { @monitor.tracker }

// How long ago its history began.
pub fn Watcher.elapsed(self) -> Duration { @monitor.timeline.elapsed }

pub fn Watcher.all_gauges(self) -> read Gauges { @monitor.gauges }

pub fn surges() -> List<Text> { Log.lines.filter(line => line.contains("sudden")) }

pub fn alarms() -> List<Text> { Log.lines.filter(line => line.starts_with("budget ")) }

// How many lines of the log say that events were lost.
pub fn losses() -> Int { Log.lines.count(line => line.contains("events were lost")) }

// Returns the alarms that are logged meanwhile.
pub fn Watcher.alarms_in(
  edit self,
  time: Duration,
  after: [Action] = [],
  pace: Pace = :caught_up,
) -> List<Text> {
  count = alarms().size
  @run_each_step(time, after, pace)
  alarms()[count..]
}
