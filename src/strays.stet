// Weighs what the tree still counts though it has lost its name. Growth that it could cancel may
// only be a rebuild, so a line in the log waits for it.
import ./tree { Tree }
import ./usage { ByteCount }
import ./volume { FolderId, Inode }

// For each file that has lost names and is still counted for them, the folder of each.
pub type LostNames = Map<Inode, List<FolderId>>

pub fn lost_names(tree: Tree) -> LostNames {
  var lost = Map<Inode, List<FolderId>>()
  for stray in tree.names.stray_files { lost.get_or_insert(stray.inode, []).push(stray.home) }
  lost
}

// Given the folder of each of a file's names, returns those that have one besides the lost ones.
pub fn homes_left(homes: [FolderId], lost: [FolderId]) -> List<FolderId> {
  if lost.size == homes.size { return [] }
  var counts = Map<FolderId, Int>()
  for home in homes { counts.increment(home) }
  for home in lost { counts[home] -= 1 }
  counts.filter_map((home, count) => if count > 0 { home } else { none })
}

fn space_of(tree: Tree, inode: Inode) -> ByteCount {
  (tree.file(inode) else panic("a stray is counted")).usage().in_files
}

// The space of the files that are still counted, though they've lost every name.
pub fn nameless_space(tree: Tree) -> ByteCount {
  var space = i128(0)
  for inode, lost in lost_names(tree) {
    if lost.size == tree.totals.files.name_count(inode) { space += space_of(tree, inode) }
  }

  space
}

// For each subtree, the most space of files that it would lose if its strays were released. A file
// that has a name elsewhere in the tree may still be lost to a subtree.
pub fn space_by_subtree(tree: Tree) -> Map<FolderId, ByteCount> {
  var own = Map<FolderId, ByteCount>()
  for stray, _ in tree.names.stray_folders {
    parent = tree.parent(stray) else panic("the top is never a stray")
    own.get_or_insert(parent, 0) += tree.total(stray).in_files
  }

  // Files are grouped by where they've lost names and where they still have some.
  var groups = Map<(List<FolderId>, List<FolderId>), ByteCount>()
  for inode, lost in lost_names(tree) {
    groups.get_or_insert((lost, homes_left(tree.homes(inode), lost)), 0) += space_of(tree, inode)
  }

  var space = tree.sum_upward(own)
  for (lost, left), size in groups {
    keeping = Set.of(tree.enclosing(left))
    for folder in tree.enclosing(lost) {
      if not keeping.has(folder) { space.get_or_insert(folder, 0) += size }
    }
  }

  space
}

// True if files are still counted in a folder whose name another has taken.
pub fn has_replaced_files(tree: Tree) -> Bool {
  tree.names.stray_folders.any((stray, lost_at) => {
    parent = tree.parent(stray) else panic("the top is never a stray")
    tree.total(stray).in_files > 0
      and tree.names.first_tenant(parent, tree.name(stray), lost_at + 1) is not none
  })
}
