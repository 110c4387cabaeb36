// All that a running watcher knows, and its answers to questions.
import error
import io
import system
import ./alarms { Caution }
import ./budget_file
import ./folder_names
import ./gauges { Gauges }
import ./growth
import ./history { Step }
import ./patrol { Patrol }
import ./protocol { Question, Reply }
import ./reports { Units }
import ./rules { Rule, Rules }
import ./skips { BadSkip, Skips }
import ./surge_log { SurgeLog }
import ./timeline { Timeline, Window, twelfth_of }
import ./tracker { Events, Tracker }
import ./usage { ByteCount }
import ./volume { FolderId }

// After this much work, the watcher reads events and questions again.
const max_round_time = 20ms

// Events can be lost in every round, and that's only logged once in this many steps.
const steps_between_losses = 10

pub data Settings {
  top_path: Text,       // absolute, with no symbolic links
  budgets: List<Rule>,  // those from the command line
  budget_file: Path? = none,
  audit_rate: Size,
  window: Window,
  // how soon a budget has to run out for an alarm, if not within the window
  warn: Duration? = none,
  surge: ByteCount,  // how much sudden growth is worth a line in the log
}

fn Settings.caution(self) -> Caution {
  Caution { within: @warn else @window, min_history: twelfth_of(@window) }
}

fn Settings.read_rules(self) -> Rules {
  from_file = if @budget_file is some(file) { budget_file.read(file, @top_path) } else { [] }
  Rules.new(@budgets + from_file)
}

fn Settings.read_rules_again(self) -> Rules {
  file = @budget_file else fail error.other("the watcher was started without --budget-file")

  // A pipe would seem empty the second time, or keep the watcher waiting.
  if io.stat(file) is some(found) and found.kind is not :file | :folder {
    fail io.error(file, :not_file)
  }

  @read_rules()
}

pub type Monitor {
  settings: Settings,
  pub readonly tracker: Tracker,
  patrol: Patrol,
  started: MonotonicTime,
  timeline: Timeline,
  gauges: Gauges,
  surge_log: SurgeLog,
  has_logged_polled: Bool = false,
  next_loss_line: Duration = 0s,  // the earliest uptime for another line about lost events
}

pub fn Monitor.new(top: FolderId, settings: Settings) -> Monitor {
  Monitor {
    settings,
    tracker: Tracker.new(top),
    patrol: Patrol.new(settings.audit_rate),
    started: Clock.monotonic(),
    timeline: Timeline.new(settings.window),
    gauges: Gauges.new(settings.read_rules(), settings.caution()),
    surge_log: SurgeLog.new(settings.surge),
  }
}

fn Monitor.uptime(self) -> Duration { Clock.monotonic() - @started }

pub fn Monitor.run_round(edit self, events: Events) {
  @tracker.check_top()
  had_scanned = @tracker.has_scanned()
  if had_scanned { @advance_time() }
  if @tracker.begin_round(events) { @log_lost_events() }
  deadline = @uptime() + max_round_time
  while @tracker.work() and @uptime() < deadline {}
  @tracker.end_round()
  falls = @tracker.take_falls()
  @gauges.note_lows(@tracker.tree, falls)
  @patrol.run(edit @tracker, @uptime())

  if @tracker.has_scanned() and not had_scanned {
    Log.line("the first scan took {@uptime().round_up(1ms)}")
  }

  if not @has_logged_polled and reports.polled(@tracker) is some(warning) {
    Log.line("{system.unquoted_line(warning)}")
    @has_logged_polled = true
  }
}

fn Monitor.log_lost_events(edit self) {
  if @uptime() < @next_loss_line { return }
  Log.line("events were lost, so the tree is being rescanned")
  @next_loss_line = @uptime() + @timeline.step_length() * steps_between_losses
}

fn Monitor.advance_time(edit self) {
  (had_begun, ended) = (@timeline.has_begun(), @timeline.step())
  is_new_step = @timeline.advance(@uptime())
  if not is_new_step { return }
  @log_surges(ended)  // This comes first, since after a long sleep the journal forgets it all.
  @tracker.advance_journal(@timeline.step())
  @gauges.sample(@tracker.tree, @timeline)
  if had_begun { @log_alarms() }
}

// This is called as a step begins, so no growth is logged twice. `ended` is the last one in which
// the watcher ran, which may be many steps ago.
fn Monitor.log_surges(edit self, ended: Step) {
  for line in @surge_log.take_lines(edit @tracker, ended + 1, @timeline.step()) {
    Log.line("{system.unquoted_line(reports.surge(line.found, @timeline.time_since(line.first)))}")
  }
}

fn Monitor.log_alarms(edit self) {
  rows = reports.by_urgency(@gauges.take_alarms(@tracker.tree, @timeline, @tracker.has_work()))
  paths = rows.filter(row => row.state != :fine).map(row => Text(row.budget.path()))
  grown = growth.measure_each(@tracker.tree, paths, @timeline.first_step_of(forever))
  for row in rows {
    Log.line("{system.unquoted_line(reports.alarm(row, grown))}")
  }
}

pub fn Monitor.rescan(edit self) { @tracker.rescan() }

pub fn Monitor.reload(edit self, is_current: Bool) -> Reply {
  // One that's refused changes nothing, and none changes anything but the budgets.
  claim if result is :refused(_, _) { identical(self, old self) }
  claim identical(self, Monitor { ..old self, gauges: @gauges })

  rules = @settings.read_rules_again() catch e { return :refused("{e}", @warnings(is_current)) }
  @gauges.set_rules(rules, @tracker.tree, @timeline)
  :report("", @warnings(is_current))
}

// `is_current` says whether all that happened before the question has been taken in.
pub fn Monitor.answer(self, question: Question, units: Units, is_current: Bool) -> Reply {
  // Any answer has a warning just when the watcher is behind, or can't read or watch some folder.
  claim result.warnings().is_empty()
    == (is_current
      and @tracker.has_scanned()
      and @tracker.unreadable.is_empty()
      and @tracker.polled.is_empty())

  // An answer can't edit the watcher, and it logs nothing either, whatever it skips.
  claim never uses Log

  text = @report(question, units) catch e {
    yet = if is_current { "" } else { " yet" }
    reason = match e {
      NoSuchFolder { name } =>
        "no folder \"{reports.shown_path(name)}\" has been found{yet} in {@settings.top_path}"
      BadSkip(bad) => bad.message()
    }

    return :refused(reason, @warnings(is_current))
  }

  :report(text, @warnings(is_current))
}

data NoSuchFolder { name: Text }

fn Monitor.report(self, question: Question, units: Units, skips: [Text] = []) -> Text {
  match question {
    :skipping(more, inner) => @report(inner, units, skips + copy more)
    :totals(name, depth) => {
      (folder, path) = @find(name)
      reports.totals(@tracker.tree, folder, path, @skipped(skips, folder), depth, units)
    }
    :growth(name, last_ms) => {
      (folder, path) = @find(name)
      first =
        @timeline.first_step_of(if last_ms is some(ms) { Duration.from_ms(ms) } else { forever })
      skipped = @skipped(skips, folder)
      found = growth.measure(@tracker.tree, folder, path, first, skipped)
      reports.growth(found, path, @timeline.time_since(first), skipped.size, units)
    }
    :budgets => reports.budgets(@gauges.rows(@tracker.tree, @timeline), units)
    :check => reports.check(@gauges.rows(@tracker.tree, @timeline), units)
    :rescan | :reload => ""
  }
}

fn Monitor.find(self, name: Str) -> (FolderId, Text) {
  path = folder_names.relative_to(@settings.top_path, name) else fail NoSuchFolder { name }
  (@tracker.tree.find(path) else fail NoSuchFolder { name }, path)
}

fn Monitor.skipped(self, skips: [Text], subject: FolderId) -> Set<FolderId> {
  Skips.read(@settings.top_path, skips).folders_in(@tracker.tree, subject)
}

fn Monitor.warnings(self, is_current: Bool) -> List<Text> {
  var warnings = List<Text>()
  if not @tracker.has_scanned() {
    warnings.push("the first scan hasn't finished, so the totals are too low")
  } else if not is_current {
    warnings.push("the watcher is still catching up, so the totals may be stale")
  }

  if reports.unreadable(@tracker) is some(warning) { warnings.push(warning) }
  if reports.polled(@tracker) is some(warning) { warnings.push(warning) }
  warnings
}
