import random
import ./fake_volume { FakeVolume }
import ./tracking
import ./volume { Volume }

with Volume = FakeVolume.new()

fn fits(folder: Str, path: Str) -> Bool {
  (wanted, parts) = (folder.split('/').list(), path.split('/').list())
  if path == "" or wanted.size != parts.size { return folder == path }
  every at in 0..parts.size { wanted[at] == "*" or wanted[at] == parts[at] }
}

// The rule in README.md, tried on every line in turn.
fn plain_position(given: [Rule], path: Str) -> Int? {
  var best: Int? = none
  for at, rule in given {
    if not fits(rule.folder, path) { continue }
    (ours, theirs) = (rule.folder.split('/').list(), given[best else at].folder.split('/').list())
    differing = List.filled_by(ours.size, i => i).first_where(i => ours[i] != theirs[i])
    if differing is none or (differing is some(i) and ours[i] != "*") { best = at }
  }

  best
}

fn random_folder(edit rng: random.Rng) -> Text {
  List.filled_by(rng.below(4), _ => ["a", "b", "a-", "*", "*"][rng.below(5)]).join("/")
}

test "each path gets the budget that fits it best, and the rows go in the order given" (seed: u32) {
  var rng = random.new(seed)
  tracker = tracking.start(List.filled_by(60, _ => {
    path = random_folder(edit rng)
    if path == "" or rng.below(8) == 0 { :write("{path}a", 1) } else { :make_folder(path) }
  }))

  given = List.filled_by(rng.below(12), at => Rule { folder: random_folder(edit rng), limit: at })
  rules = Rules.new(given)
  named = given.map(rule => rule.folder).filter(folder => not folder.contains("*"))
  paths = Set.of(Volume.folder_paths() + named).keys().sorted()
  for path in paths + [random_folder(edit rng)] {
    expect rules.limit(path) == plain_position(given, path).map(at => given[at].limit)
  }

  rows = List.filled_by(given.size, at => paths.filter(path => plain_position(given, path) == at))
  expect rules.paths_in_order(tracker.tree) == rows.flat_map(each_row => each_row)
}
