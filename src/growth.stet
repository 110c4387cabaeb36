// How much a folder has grown lately, and where.
import ./blame { Branch }
import ./folder_names { joined }
import ./history { Step }
import ./shares
import ./tree { Tree }
import ./usage { ByteCount }
import ./volume { FolderId }

pub data NamedCause { path: Text, growth: ByteCount }

// `total` is what was written less what was removed. There are causes only if it's above 0.
pub data Growth { total: ByteCount, causes: List<NamedCause> = [] }

pub fn measure(
  tree: Tree,
  start: FolderId,
  start_path: Str,
  first: Step,
  skipped: Set<FolderId> = Set(),
) -> Growth {
  // Whichever folders it's put down to, the whole tree's growth is what the journal recorded.
  claim if start == tree.top and skipped.is_empty() { result.total == tree.journal.net(first) }

  shown = shares.shown(tree, shares.since(tree, first), start, skipped)
  explain(tree, shares.by_subtree(tree, shown, skipped), start, start_path)
}

// What `measure` gives for each of these paths that has a folder.
pub fn measure_each(tree: Tree, paths: [Text], first: Step) -> Map<Text, Growth> {
  if paths.is_empty() { return Map() }
  subjects = Map.of_pairs(paths.filter_map(path => (try tree.find(path), path)))
  Map.of_pairs(shares.within_each(tree, first, Set.of(subjects.keys())).map((folder, within) => {
    (subjects[folder], explain(tree, shares.by_subtree(tree, within), folder, subjects[folder]))
  }))
}

// Finds the causes in `start`, given how much each subtree grew.
pub fn explain(
  tree: Tree,
  by_subtree: Map<FolderId, ByteCount>,
  start: FolderId,
  start_path: Str,
) -> Growth {
  claim result.total == (by_subtree.get(start) else 0)

  total = by_subtree.get(start) else 0
  if total <= 0 { return Growth { total } }

  // A subtree that hardly grew as a whole isn't entered, however much came and went inside it.
  var significant = Map<FolderId, List<FolderId>>()
  for folder, growth in by_subtree {
    if blame.is_significant(growth, total) and tree.parent(folder) is some(parent) {
      significant.get_or_insert(parent, []).push(folder)
    }
  }

  var branches: List<Branch> = [Branch { parent: 0, growth: total }]
  var places: List<(FolderId, Text)> = [(start, start_path)], next: Size = 0
  while next < places.size {
    // Going by name means that ties don't depend on the order in which changes were seen.
    children = significant.swap_remove(places[next].0) else []
    for child in reverse children.sorted_by(id => tree.name(id)) {
      branches.push(Branch { parent: next, growth: by_subtree[child] })
      places.push((child, joined(places[next].1, tree.name(child))))
    }

    next += 1
  }

  causes = blame.explain(branches)
    .map(cause => NamedCause { path: places[cause.branch].1, growth: cause.growth })
  Growth { total, causes }
}
