// The limits that administrators have set, and how fast each is filling.
import ./alarms { Alarm, Caution, State }
import ./forecast { Outlook, Trend }
import ./levels { Levels }
import ./timeline { Timeline }
import ./tree { Tree }
import ./usage { ByteCount }
import ./volume { FolderId, Volume }

// A folder's budget belongs to its path, whichever folder is there. The disk is always a budget
// too.
pub type Budget = folder(path: Text, limit: ByteCount) | disk

// Where the growth that fills it is looked for, which is the top for the disk.
pub fn Budget.path(self) -> Str {
  if self is :folder(path, _) { path } else { "" }
}

// `level` is what the trend is taken from. For a folder it leaves out the blocks of folders
// themselves, which a move can change.
pub data Reading { limit: ByteCount, used: ByteCount, level: ByteCount }

// It's filling at a rate of `grown` in `span`.
pub data Forecast { reading: Reading, grown: ByteCount, span: Duration, outlook: Outlook }

// The forecast is none if there's no such folder, or the disk doesn't give its size.
pub data Row { budget: Budget, forecast: Forecast?, state: State }

// Measures one budget.
pub type Gauge {
  pub readonly budget: Budget,
  pub readonly levels: Levels,
  pub readonly alarm: Alarm = Alarm.new(),
}

pub fn Gauge.new(take budget: Budget, take levels: Levels) -> Gauge { Gauge { budget, levels } }

pub fn Gauge.set_budget(edit self, take budget: Budget) { @budget = budget }

// Returns none if there's no such folder, or the disk doesn't give its size.
fn Gauge.measure(self, tree: Tree) -> Reading? {
  match @budget {
    :folder(path, limit) => {
      total = tree.total(try tree.find(path))
      Reading { limit, used: total.occupied(), level: total.in_files }
    }
    :disk => {
      space = try Volume.space()
      Reading { limit: i128(space.used) + space.available, used: space.used, level: space.used }
    }
  }
}

// A folder that isn't there holds nothing.
fn Gauge.level(self, tree: Tree) -> ByteCount? {
  if @measure(tree) is some(reading) { return reading.level }
  if @budget is :folder(_, _) { 0 } else { none }
}

// Call this once in each step.
pub fn Gauge.sample(edit self, tree: Tree, timeline: Timeline) {
  @levels.sample(@level(tree), timeline)
}

// Call this after each round, since a cleanup and a refill can both come within one step.
pub fn Gauge.note_low(edit self, tree: Tree) {
  if @level(tree) is some(level) { @levels.note_low(level) }
}

fn Gauge.forecast(self, reading: Reading, timeline: Timeline) -> Forecast {
  Trend { grown, span } = @levels.trend(reading.level, timeline)
  Forecast {
    reading,
    grown,
    span,
    outlook: forecast.outlook(reading.limit, reading.used, grown, span.ms()),
  }
}

fn Gauge.state(self, found: Forecast, timeline: Timeline, caution: Caution) -> State {
  caution.state(found.outlook, @levels.span(timeline))
}

pub fn Gauge.row(self, tree: Tree, timeline: Timeline, caution: Caution) -> Row {
  reading = @measure(tree) else return Row { budget: @budget, forecast: none, state: :fine }
  found = @forecast(reading, timeline)
  Row { budget: @budget, forecast: found, state: @state(found, timeline, caution) }
}

// What's still counted in each subtree though it has lost its name there, as a replaced file is
// until a rescan ends.
pub data StraySpace { by_subtree: Map<FolderId, ByteCount>, is_watcher_behind: Bool }

// Call this as each step ends. Returns the row if it's to be logged.
pub fn Gauge.judge(
  edit self,
  tree: Tree,
  strays: StraySpace,
  timeline: Timeline,
  caution: Caution,
) -> Row? {
  row = @row(tree, timeline, caution)
  should_wait = row.state != :fine and @may_be_due_to_strays(row, tree, strays, timeline, caution)
  if @alarm.judge(row.state, timeline.step(), should_wait) { row } else { none }
}

// A busy disk always has a few strays, so with no work left they only matter if they decide the
// state.
fn Gauge.may_be_due_to_strays(
  self,
  row: Row,
  tree: Tree,
  strays: StraySpace,
  timeline: Timeline,
  caution: Caution,
) -> Bool {
  (:folder(path, _), some(Forecast { reading, .. })) = (row.budget, row.forecast) else return false
  space = strays.by_subtree.get(tree.find(path) else panic("it was measured")) else 0
  if space == 0 { return false }
  without = Reading { ..reading, used: reading.used - space, level: reading.level - space }
  strays.is_watcher_behind or @state(@forecast(without, timeline), timeline, caution) != row.state
}
