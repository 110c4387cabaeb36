// Paths such as home/*, in which a part that's exactly `*` stands for any one folder.
import ./folder_names { joined }
import ./tree { Tree }
import ./volume { FolderId }

pub fn is_pattern(path: Str) -> Bool { path.split('/').has("*") }

// Where the patterns that begin alike go next, as positions in `forks`.
data Fork { by_name: Map<Text, Size> = Map(), by_star: Size? = none, ending_here: Text? = none }

// They're merged by their first parts, so a path isn't tried against each in turn.
pub type Patterns { forks: List<Fork> }

pub Patterns is Equal

pub fn Patterns.new(patterns: [Text]) -> Patterns {
  var forks: List<Fork> = [Fork {}]
  for pattern in patterns {
    var at: Size = 0
    for part in pattern.split('/') {
      unused = forks.size
      edit fork = forks[at]
      if part == "*" {
        at = fork.by_star else unused
        fork.by_star = at
      } else {
        at = fork.by_name.get_or_insert(part, unused)
      }

      if at == unused { forks.push(Fork {}) }
    }

    forks[at].ending_here = pattern
  }

  Patterns { forks }
}

// Where several fit the path, a name beats `*` at the first part where they differ.
pub fn Patterns.best_fit(self, path: Str) -> Text? {
  if path.is_empty() { return none }
  parts = path.split('/').list()
  var left: List<(Size, Size)> = [(0, 0)]
  while left.pop() is some((at, depth)) {
    fork = @forks[at]
    if parts.get(depth) is some(part) {
      if fork.by_star is some(next) { left.push((next, depth + 1)) }
      if fork.by_name.get(part) is some(next) { left.push((next, depth + 1)) }
    } else if fork.ending_here is some(pattern) {
      return pattern
    }
  }

  none
}

// The folders that any of them fits.
pub fn Patterns.paths_in(self, tree: Tree) -> Set<Text> {
  var paths = Set<Text>(), left: List<(Size, FolderId, Text)> = [(0, tree.top, "")]
  while left.pop() is some((at, folder, path)) {
    fork = @forks[at]
    children = tree.children(folder)
    if fork.ending_here is not none { paths.add(path) }
    if fork.by_star is some(next) {
      for name, node in children {
        if node is :folder(child) { left.push((next, child, joined(path, name))) }
      }
    }

    // Either may have thousands of names.
    for name in if fork.by_name.size < children.size {
      fork.by_name.keys()
    } else {
      children.keys()
    } {
      (some(next), some(:folder(child))) =
        (fork.by_name.get(name), tree.child(folder, name)) else continue
      left.push((next, child, joined(path, name)))
    }
  }

  paths
}

expect is_pattern(each("*", "a/*", "*/b")) and not is_pattern(each("", "a*", "a/**"))
expect Patterns.new(["*/b/c", "a/*/*", "a/*/d"]).best_fit("a/b/c") == "a/*/*"
expect Patterns.new(["*", "*/*/c"]).best_fit(each("", "a/b", "a/b/d", "a/b/c/d")) is none
