// Which paths have a budget, and how large it is.
import ./patterns { Patterns, is_pattern }
import ./tree { Tree }
import ./usage { ByteCount }

// A budget as it was given. `folder` is relative to the top, and may be a pattern.
pub data Rule { folder: Text, limit: ByteCount }

pub type Rules {
  limits: Map<Text, ByteCount>,  // in the order given
  pub readonly patterns: Patterns,
}

// Of two for the same folder, the later stands.
pub fn Rules.new(given: [Rule]) -> Rules {
  last = Map.of_pairs(List.filled_by(given.size, at => (given[at].folder, at)))
  var limits = Map<Text, ByteCount>()
  for at, rule in given {
    if last[rule.folder] == at { limits[rule.folder] = rule.limit }
  }

  Rules { limits, patterns: Patterns.new(limits.keys().filter(folder => is_pattern(folder))) }
}

// The position of the rule that gives the path its budget. One that names it beats any pattern.
fn Rules.position(self, path: Str) -> Int? {
  @limits.position(path) else @limits.position(try @patterns.best_fit(path))
}

pub fn Rules.limit(self, path: Str) -> ByteCount? { @limits.value_at(try @position(path)) }

// Every path that's named, and each folder of the tree that a pattern fits.
pub fn Rules.paths(self, tree: Tree) -> Set<Text> {
  var paths = @patterns.paths_in(tree)
  for folder, _ in @limits {
    if not is_pattern(folder) { paths.add(folder) }
  }

  paths
}

// The same, in the order given, with a pattern's by name.
pub fn Rules.paths_in_order(self, tree: Tree) -> List<Text> {
  placed = @paths(tree).map(path => (@position(path) else panic("a rule gave it"), path))
  placed.sorted().map(((_, path)) => path)
}
