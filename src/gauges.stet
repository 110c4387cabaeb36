// A gauge for each path that has a budget, and one for the disk.
//
// A pattern covers endless paths, so one only gets its gauge when a step begins with a folder
// there. Until then it has held nothing, and its history is that of any other such path.
import ./budgets { Gauge, Row }
import ./levels { Levels }
import ./rules { Rules }
import ./timeline { Timeline }
import ./tree { Falls, Tree }
import ./volume { FolderId }

pub type Gauges {
  rules: Rules,
  pub readonly by_path: Map<Text, Gauge> = Map(),
  disk: Gauge = Gauge.new(:disk, Levels.new()),
  // The history of a path that has no gauge.
  blank: Levels = Levels.new(),
  // The paths whose lowest level in this step could still fall, by the folder that's there.
  occupied: Map<FolderId, Text> = Map(),
  // Those folders, and all that are above them.
  on_the_way: Set<FolderId> = Set(),
}

pub fn Gauges.new(take rules: Rules) -> Gauges { Gauges { rules } }

fn Gauges.unused_gauge(self, path: Str) -> Gauge {
  Gauge.new(:folder(path, @rules.limit(path) else panic("the rules listed it")), @blank)
}

// Call this once in each tick.
pub fn Gauges.sample(edit self, tree: Tree, timeline: Timeline) {
  paths = @rules.paths(tree)
  @by_path.retain((path, gauge) => paths.has(path) or gauge.levels != @blank)
  for path in paths {
    if not @by_path.has(path) { @by_path[path] = @unused_gauge(path) }
  }

  for _, edit gauge in @by_path { gauge.sample(tree, timeline) }
  @disk.sample(tree, timeline)
  @blank.sample(0, timeline)
  @locate(tree, @by_path.keys())
}

// A path with no folder is at its lowest already, so it's left out until the next step.
fn Gauges.locate(edit self, tree: Tree, take paths: List<Text>) {
  @occupied.clear()
  for path in take paths {
    if tree.find(path) is some(folder) { @occupied[folder] = path }
  }

  @on_the_way = Set.of(tree.enclosing(@occupied.keys()))
}

// Call this after each round. There may be thousands of gauges, and few are usually affected.
pub fn Gauges.note_lows(edit self, tree: Tree, falls: Falls) {
  @disk.note_low(tree)
  if falls.displaced.any(folder => @on_the_way.has(folder)) {
    paths = @occupied.values()
    for path in paths { @by_path[path].note_low(tree) }
    @locate(tree, paths)
  } else {
    for folder in tree.enclosing(falls.shrunk.keys()) {
      if @occupied.get(folder) is some(path) { @by_path[path].note_low(tree) }
    }
  }
}

// The disk's comes last.
pub fn Gauges.rows(self, tree: Tree, timeline: Timeline) -> List<Row> {
  var rows = @rules.paths_in_order(tree).map(path => if @by_path.get(path) is some(gauge) {
    gauge.row(tree, timeline)
  } else {
    @unused_gauge(path).row(tree, timeline)
  })

  rows.push(@disk.row(tree, timeline))
  rows
}
