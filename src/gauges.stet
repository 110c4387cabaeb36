// A gauge for each path that has a budget, and one for the disk.
//
// A pattern covers endless paths, so one only gets its gauge when a step begins with a folder
// there. Until then it has held nothing, and its history is that of any other such path.
import ./budgets { Gauge, Row }
import ./levels { Levels }
import ./rules { Rules }
import ./timeline { Timeline }
import ./tree { Tree }

pub type Gauges {
  rules: Rules,
  by_path: Map<Text, Gauge> = Map(),
  disk: Gauge = Gauge.new(:disk, Levels.new()),
  // The history of a path that has no gauge.
  blank: Levels = Levels.new(),
}

pub fn Gauges.new(take rules: Rules) -> Gauges { Gauges { rules } }

fn Gauges.unused_gauge(self, path: Str) -> Gauge {
  Gauge.new(:folder(path, @rules.limit(path) else panic("the rules listed it")), @blank)
}

// Call this once in each tick.
pub fn Gauges.sample(edit self, tree: Tree, timeline: Timeline) {
  paths = @rules.paths(tree)
  @by_path.retain((path, gauge) => paths.has(path) or gauge.levels != @blank)
  for path in paths {
    if not @by_path.has(path) { @by_path[path] = @unused_gauge(path) }
  }

  for _, edit gauge in @by_path { gauge.sample(tree, timeline) }
  @disk.sample(tree, timeline)
  @blank.sample(0, timeline)
}

// Call this after each round.
pub fn Gauges.note_lows(edit self, tree: Tree) {
  for _, edit gauge in @by_path { gauge.note_low(tree) }
  @disk.note_low(tree)
}

// The disk's comes last.
pub fn Gauges.rows(self, tree: Tree, timeline: Timeline) -> List<Row> {
  var rows = @rules.paths_in_order(tree).map(path => if @by_path.get(path) is some(gauge) {
    gauge.row(tree, timeline)
  } else {
    @unused_gauge(path).row(tree, timeline)
  })

  rows.push(@disk.row(tree, timeline))
  rows
}
