// A gauge for each path that has a budget, and one for the disk.
//
// A pattern covers endless paths, so one only gets its gauge when a step begins with a folder
// there. Until then it has held nothing, and its history is that of any other such path.
import ./alarms { Caution }
import ./budgets { Budget, Gauge, Row, StraySpace }
import ./levels { Levels }
import ./patterns { Patterns }
import ./rules { Rules }
import ./strays
import ./timeline { Timeline }
import ./tree { Falls, Tree }
import ./usage { ByteCount }
import ./volume { FolderId }

// The patterns from one reload to the next that changed them. `blank` is the history of a path that
// has been covered, and empty, since the first of those.
pub data Era { patterns: Patterns, blank: Levels = Levels.new() }

pub type Gauges {
  rules: Rules,
  caution: Caution,
  pub readonly by_path: Map<Text, Gauge> = Map(),
  disk: Gauge = Gauge.new(:disk, Levels.new()),
  pub readonly eras: List<Era>,  // those of the window, with the present one last
  // The paths whose lowest level in this step could still fall, by the folder that's there.
  occupied: Map<FolderId, Text> = Map(),
  // Those folders, and all that are above them.
  on_the_way: Set<FolderId> = Set(),
}

pub fn Gauges.new(rules: Rules, caution: Caution) -> Gauges {
  Gauges { rules, caution, eras: [Era { patterns: rules.patterns }] }
}

fn budget_at(rules: Rules, path: Str) -> Budget {
  :folder(path, rules.limit(path) else panic("the rules cover it"))
}

// The history of a path that has no gauge goes back as far as some pattern has always covered it.
fn blank_at(eras: [Era], path: Str) -> read Levels {
  var first = eras.size - 1
  while first > 0 and eras[first - 1].patterns.best_fit(path) is not none { first -= 1 }
  eras[first].blank
}

fn Gauges.unused_gauge(self, path: Str) -> Gauge {
  Gauge.new(budget_at(@rules, path), blank_at(@eras, path))
}

// Call this once in each step.
pub fn Gauges.sample(edit self, tree: Tree, timeline: Timeline) {
  paths = @rules.paths(tree)
  @by_path.retain((path, gauge) => {
    paths.has(path) or gauge.alarm.logged != :fine or gauge.levels != blank_at(@eras, path)
  })

  for path in paths {
    if not @by_path.has(path) { @by_path[path] = @unused_gauge(path) }
  }

  for _, edit gauge in @by_path { gauge.sample(tree, timeline) }
  @disk.sample(tree, timeline)
  for edit era in @eras { era.blank.sample(0, timeline) }
  while @eras.size > 1 and @eras[0].blank == @eras[1].blank { @eras.remove(0) }
  @locate(tree, @by_path.keys())
}

// A path that keeps a budget keeps its history, and one that's newly covered begins it now.
pub fn Gauges.set_rules(edit self, take rules: Rules, tree: Tree, timeline: Timeline) {
  claim identical(@rules, old rules) and identical(@disk, old @disk)
  claim every path, before in old @by_path {
    if (old rules).limit(path) is not none {
      @by_path.get(path) is some(after)
        and identical(after.levels, before.levels)
        and identical(after.alarm, before.alarm)
    }
  }

  @by_path.retain((path, _) => rules.limit(path) is not none)
  for path in rules.paths(tree) {
    if @by_path.has(path) { continue }
    if @rules.limit(path) is not none {
      @by_path[path] = @unused_gauge(path)
    } else {
      var gauge = Gauge.new(budget_at(rules, path), Levels.new())
      if timeline.has_begun() { gauge.sample(tree, timeline) }
      @by_path[path] = gauge
    }
  }

  for path, edit gauge in @by_path { gauge.set_budget(budget_at(rules, path)) }
  if rules.patterns != @rules.patterns {
    var era = Era { patterns: rules.patterns }
    if timeline.has_begun() { era.blank.sample(0, timeline) }
    @eras.push(era)
  }

  @rules = rules
  @locate(tree, @by_path.keys())
}

// A path with no folder is at its lowest already, so it's left out until the next step.
fn Gauges.locate(edit self, tree: Tree, take paths: List<Text>) {
  @occupied.clear()
  for path in take paths {
    if tree.find(path) is some(folder) { @occupied[folder] = path }
  }

  @on_the_way = Set.of(tree.enclosing(@occupied.keys()))
}

// Call this after each round. There may be thousands of gauges, and few are usually affected.
pub fn Gauges.note_lows(edit self, tree: Tree, falls: Falls) {
  @disk.note_low(tree)
  if falls.displaced.any(folder => @on_the_way.has(folder)) {
    paths = @occupied.values()
    for path in paths { @by_path[path].note_low(tree) }
    @locate(tree, paths)
  } else {
    for folder in tree.enclosing(falls.shrunk.keys()) {
      if @occupied.get(folder) is some(path) { @by_path[path].note_low(tree) }
    }
  }
}

// The disk's comes last.
pub fn Gauges.rows(self, tree: Tree, timeline: Timeline) -> List<Row> {
  var rows = @rules.paths_in_order(tree).map(path => if @by_path.get(path) is some(gauge) {
    gauge.row(tree, timeline, @caution)
  } else {
    @unused_gauge(path).row(tree, timeline, @caution)
  })

  rows.push(@disk.row(tree, timeline, @caution))
  rows
}

// Call this as each step ends, after `sample`. Returns the rows that are to be logged.
pub fn Gauges.take_alarms(
  edit self,
  tree: Tree,
  timeline: Timeline,
  is_watcher_behind: Bool,
) -> List<Row> {
  by_subtree = if @by_path.is_empty() {
    Map<FolderId, ByteCount>()
  } else {
    strays.space_by_subtree(tree)
  }

  stray_space = StraySpace { by_subtree, is_watcher_behind }
  var due = List<Row>()
  for _, edit gauge in @by_path {
    if gauge.judge(tree, stray_space, timeline, @caution) is some(row) { due.push(row) }
  }

  if @disk.judge(tree, stray_space, timeline, @caution) is some(row) { due.push(row) }
  due
}
