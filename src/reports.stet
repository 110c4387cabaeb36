// The text that an administrator reads.
import printf
import unicode
import ./budgets { Budget, Forecast, Row }
import ./folder_names { joined }
import ./forecast { Outlook }
import ./growth { Growth }
import ./tracker { Tracker }
import ./tree { Tree }
import ./usage { ByteCount, Usage }
import ./volume { FolderId }

pub type Units = readable | bytes

pub fn Units.of(is_exact: Bool) -> Units {
  if is_exact { :bytes } else { :readable }
}

pub fn Units.show(self, size: ByteCount) -> Text {
  if self is :bytes { return "{size}" }
  if Int.of(size) is some(small) { printf.format_size(small, :binary) } else { "{size >> 60} EiB" }
}

// Anyone can name a folder, so the name mustn't be able to forge a line or drive the terminal.
pub fn shown_path(path: Str) -> Text {
  if path.is_empty() { "." } else { printf.replace_control_chars(path) }
}

// Gives the two largest units, rounded down.
pub fn shown_time(time: Duration) -> Text {
  seconds = time.seconds()
  (minutes, hours) = (seconds / 60, seconds / 3600)
  if hours >= 24 { return "{hours / 24}d {hours % 24}h" }
  if hours > 0 { return "{hours}h {minutes % 60}m" }
  if minutes > 0 { "{minutes}m {seconds % 60}s" } else { "{seconds}s" }
}

// Lists the folder and those to `depth` below it, each followed by its subfolders, largest first.
pub fn totals(
  tree: Tree,
  start: FolderId,
  start_path: Str,
  skipped: Set<FolderId>,
  depth: Size,
  units: Units,
) -> Text {
  lowered = tree.totals_without(skipped)
  var rows: List<List<Text>> = [["OCCUPIED", "APPARENT", "FOLDER"]]
  var left: List<(FolderId, Text, Int)> = [(start, start_path, 0)]
  while left.pop() is some((folder, path, level)) {
    total = shown_total(tree, lowered, folder)
    rows.push([units.show(total.occupied()), units.show(total.apparent), shown_path(path)])
    if level == depth { continue }

    var inner = tree.children(folder)
      .filter_map((_, node) => if node is :folder(id) and not skipped.has(id) { id } else { none })
    inner.sort_by(id => (-shown_total(tree, lowered, id).occupied(), tree.name(id)))
    for id in reverse inner { left.push((id, joined(path, tree.name(id)), level + 1)) }
  }

  unicode.format_table(rows, [:right, :right])
}

fn shown_total(tree: Tree, lowered: Map<FolderId, Usage>, folder: FolderId) -> Usage {
  lowered.get(folder) else tree.total(folder)
}

pub fn growth(found: Growth, path: Str, span: Duration, skipped: Size, units: Units) -> Text {
  change = match found.total.sign() {
    0 => "didn't grow"
    1 => "grew by {units.show(found.total)}"
    else => "shrank by {units.show(-found.total)}"
  }

  subject = if path.is_empty() { "The tree" } else { shown_path(path) }
  ending = if skipped == 0 { "" } else { ", leaving out {skipped.with_noun("folder", "folders")}" }
  summary = "{subject} {change} in the last {shown_time(span)}{ending}.\n"
  if found.causes.is_empty() { return summary }
  var rows: List<List<Text>> = [["GROWTH", "FOLDER"]]
  for cause in found.causes {
    rows.push([units.show(cause.growth), shown_path(cause.path)])
  }

  summary + unicode.format_table(rows, [:right])
}

fn shown_causes(found: Growth) -> Text {
  found.causes
    .map(cause => "{Units.readable.show(cause.growth)} in {shown_path(cause.path)}")
    .join(", ")
}

pub fn surge(found: Growth, span: Duration) -> Text {
  total = Units.readable.show(found.total)
  "sudden growth of {total} within {shown_time(span)}: {shown_causes(found)}"
}

fn shown_budget(budget: Budget) -> Text {
  if budget is :folder(path, _) { shown_path(path) } else { "(whole disk)" }
}

// Those that are used up come first, then the soonest to run out, and then the rest. Ties go by
// name.
pub fn by_urgency(rows: [Row]) -> List<Row> {
  rows.sorted_by(row => {
    outlook = row.forecast?.outlook
    ms = if row.state == :running_out and outlook is some(:runs_out(left)) { left } else { 0 }
    (Int(row.state), ms, shown_budget(row.budget))
  })
}

// `grown` has the growth at the path of each budget that isn't fine.
pub fn alarm(row: Row, grown: Map<Text, Growth>) -> Text {
  name = shown_budget(row.budget)
  if row.state == :fine { return "budget {name} is fine again" }
  Forecast { reading, outlook, .. } = row.forecast else panic("what can't be measured is fine")
  verb = if row.state == :used_up { "is" } else { "runs out" }
  (used, limit) = (Units.readable.show(reading.used), Units.readable.show(reading.limit))
  line = "budget {name} {verb} {shown_outlook(outlook)}: {used} of {limit} used"
  found = grown[row.budget.path()]
  if found.causes.is_empty() { line } else { "{line}; {shown_causes(found)}" }
}

// It's empty if every budget is fine.
pub fn check(rows: [Row], units: Units) -> Text {
  worrying = rows.filter(row => row.state != :fine)
  if worrying.is_empty() { "" } else { budgets(by_urgency(worrying), units) }
}

pub fn budgets(forecasts: [Row], units: Units) -> Text {
  var rows: List<List<Text>> = [["USED", "BUDGET", "PER HOUR", "RUNS OUT", "FOLDER"]]
  for Row { budget, forecast, .. } in forecasts {
    name = shown_budget(budget)
    if forecast is some(Forecast { reading, grown, span, outlook }) {
      rate = if span == 0s { "-" } else { units.show(grown * 1h.micros() / span.micros()) }
      rows.push([
        units.show(reading.used),
        units.show(reading.limit),
        rate,
        shown_outlook(outlook),
        name,
      ])
    } else if budget is :folder(_, limit) {
      rows.push(["-", units.show(limit), "-", "no such folder", name])
    } else {
      rows.push(["-", "-", "-", "unknown", name])
    }
  }

  unicode.format_table(rows, [:right, :right, :right])
}

const year = 365 * 24h

fn shown_outlook(outlook: Outlook) -> Text {
  match outlook {
    :used_up => "used up"
    :too_early => "too early to say"
    :not_growing => "not growing"
    :runs_out(ms) if ms > year.ms() => "in over a year"
    :runs_out(ms) => "in {shown_time(Duration.from_ms(Int(ms)))}"
  }
}

// Says which folders couldn't be read, or returns none if all could.
pub fn unreadable(tracker: Tracker) -> Text? {
  claim (result is none) == tracker.unreadable.is_empty()

  if tracker.unreadable.is_empty() { return none }
  count = tracker.unreadable.size.with_noun("folder", "folders")
  warning = "the totals may be incomplete: couldn't read {count}"
  for folder, reason in tracker.unreadable {
    path = tracker.tree.path(tracker.tree.chain(folder) else continue)
    return "{warning}, such as {shown_path(path)} ({reason})"
  }

  warning  // A stray has no path, but may still be in the tree.
}

// Says how many folders were refused a watch, or returns none if none was.
pub fn polled(tracker: Tracker) -> Text? {
  if tracker.polled.is_empty() { return none }
  count = tracker.polled.size.with_noun("folder", "folders")
  "the totals may lag: polling {count} with no watch (is fs.inotify.max_user_watches too low?)"
}
