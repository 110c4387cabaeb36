// Gathers recent growth, and divides it among folders, when hard-linked files count in several.
//
// A file's growth goes under just one of its names, so that it isn't named twice. But no folder may
// then seem to have grown by more than it did, with every file that has a name in it counted.
import ./hierarchy
import ./history { Shares, Step }
import ./tree { Tree }
import ./usage { ByteCount }
import ./volume { FolderId }

// The net growth from a step on of the files that are there, and of the removed ones.
pub fn since(tree: Tree, first: Step) -> Shares {
  claim result.values().sum() == tree.journal.net(first)

  var growth = tree.journal.shares_since(first, inode => tree.homes(inode))
  departed = departed_since(tree, first).entry_list()
  for at, entry in departed {
    invariant growth.values().sum()
      == tree.journal.net_of_files(first) + departed[..at].sum(each => each.value)

    growth.get_or_insert(entry.key, 0) += entry.value
  }

  growth
}

fn departed_since(tree: Tree, first: Step) -> Shares {
  claim result.values().sum() == tree.journal.net(first) - tree.journal.net_of_files(first)

  tree.read_departed(departed => departed.shares_since(first))
}

// For each subject, what `since` gives for the names within it. However many there are, the
// journal is only gone through once.
pub fn within_each(tree: Tree, first: Step, subjects: Set<FolderId>) -> Map<FolderId, Shares> {
  var growth = Map.of(subjects.keys(), subject => (subject, Map<List<FolderId>, ByteCount>()))
  for homes, change in since(tree, first) {
    var within = Map<FolderId, List<FolderId>>()
    for home in homes {
      for subject in those_around(tree, home, subjects) {
        within.get_or_insert(subject, []).push(home)
      }
    }

    for subject, inside in within { growth[subject].get_or_insert(inside, 0) += change }
  }

  growth
}

// Those of `outer` that are this folder, or are above it.
fn those_around(tree: Tree, folder: FolderId, outer: Set<FolderId>) -> List<FolderId> {
  var found = List<FolderId>(), next: FolderId? = folder
  while next is some(at) {
    if outer.has(at) { found.push(at) }
    next = tree.parent(at)
  }

  found
}

// Leaves out the names that aren't within `subject` or are skipped. A file with no others keeps
// one.
pub fn shown(tree: Tree, take all: Shares, subject: FolderId, skipped: Set<FolderId>) -> Shares {
  claim result.values().sum() == (old all).values().sum()

  if all.all((homes, _) => homes.size == 1) { return all }
  var growth = Map<List<FolderId>, ByteCount>()
  growth.reserve(all.size)
  for homes, change in all {
    kept = homes.filter(home => homes.size == 1 or tree.is_shown(home, subject, skipped))
    growth.get_or_insert(if kept.is_empty() { [homes[0]] } else { kept }, 0) += change
  }

  growth
}

// The net growth of all that's in each folder. What counts in or below a skipped one is left out.
pub fn by_subtree(
  tree: Tree,
  shares: Shares,
  skipped: Set<FolderId> = Set(),
) -> Map<FolderId, ByteCount> {
  claim if skipped.is_empty() { (result.get(tree.top) else 0) == shares.values().sum() }

  // No folder in or below a skipped one has any growth to be named for.
  claim every folder, _ in result {
    every outer in skipped { not tree.encloses(outer, folder) }
  }

  var own = by_folder(shares)
  if not skipped.is_empty() {
    own.retain((folder, _) => not tree.is_within_any(folder, skipped))
  }

  spec kept = own.keys()
  var totals = tree.sum_upward(own)
  prove every folder, _ in totals {
    every outer in skipped {
      every inner in kept {
        not (tree.encloses(outer, folder) and tree.encloses(folder, inner))
      }
    }
  } by {
    if tree.encloses(outer, folder) and tree.encloses(folder, inner) {
      hierarchy.encloses_in_turn(tree.totals.folders, outer, folder, inner)
    }
  }

  limit(tree, shares, edit totals)
  totals
}

// Puts each share under one of its folders.
fn by_folder(shares: Shares) -> Map<FolderId, ByteCount> {
  claim result.values().sum() == shares.values().sum()

  emptied = emptied_folders(shares)
  var own = Map<FolderId, ByteCount>()
  own.reserve(shares.size)
  for homes, change in shares { own.get_or_insert(choose(homes, emptied), 0) += change }
  own
}

// Lowers the total of each subtree that has lost something that `by_folder` put outside it.
fn limit(tree: Tree, shares: Shares, edit totals: Map<FolderId, ByteCount>) {
  claim totals.get(tree.top) == (old totals).get(tree.top)
  claim every folder, _ in totals { (old totals).has(folder) }

  for folder, change in put_outside(tree, shares) {
    if change < 0 and folder != tree.top and totals.has(folder) { totals[folder] += change }
  }
}

// For each subtree, the net growth that counts in it but was put under a name outside it.
fn put_outside(tree: Tree, shares: Shares) -> Map<FolderId, ByteCount> {
  emptied = emptied_folders(shares)
  var outside = Map<FolderId, ByteCount>()
  if emptied.is_empty() { return outside }
  for homes, change in shares {
    if homes.size == 1 { continue }
    counted = Set.of(tree.enclosing([choose(homes, emptied)]))
    for folder in tree.enclosing(homes) {
      if not counted.has(folder) { outside.get_or_insert(folder, 0) += change }
    }
  }

  outside
}

// The folders of the linked files that have shrunk or gone.
fn emptied_folders(shares: Shares) -> Set<FolderId> {
  var emptied = Set<FolderId>()
  for homes, change in shares {
    if homes.size > 1 and change < 0 { emptied.extend(homes) }
  }

  emptied
}

// It's the folder of the first name, but what replaces a linked file has to go where that did,
// whatever the order of their names.
fn choose(homes: [FolderId], emptied: Set<FolderId>) -> FolderId {
  if homes.size == 1 { return homes[0] }
  homes.filter(home => emptied.has(home)).min_by(home => (home.inode, home.born)) else homes[0]
}
