// Passes a change up to the running total of each folder above it.
import ./hierarchy { Hierarchy }
import ./usage { Usage }
import ./volume { FolderId, Inode }

pub type Sums {
  pub readonly totals: Map<FolderId, Usage> = Map(),
  // For each file below a folder that has several names in the tree, how many of the folder's
  // entries are that file or contain it. The file is in the total once, while it's listed here.
  pub readonly linked: Map<FolderId, Map<Inode, Int>> = Map(),
}

pub fn Sums.new() -> Sums { Sums {} }

pub fn Sums.add_folder(edit self, folder: FolderId) {
  @totals[folder] = Usage {}
  @linked[folder] = Map()
}

pub fn Sums.remove_folder(edit self, folder: FolderId) {
  @totals.swap_remove(folder)
  @linked.swap_remove(folder)
}

// Adds to the total of this folder, and of each one above it.
pub fn Sums.add_upward(edit self, folders: Hierarchy, start: FolderId, change: Usage) {
  var next: FolderId? = start
  while next is some(id) {
    edit total = @totals[id]
    total = total.plus(change)
    next = folders.parents[id]
  }
}

// Notes that one more entry of `start` leads to a file that has several names. That stops at the
// first folder that already counts the file, since all those above it do too.
pub fn Sums.count_linked(
  edit self,
  folders: Hierarchy,
  start: FolderId,
  inode: Inode,
  used: Usage,
) {
  var next: FolderId? = start
  while next is some(id) {
    edit linked = @linked[id]
    linked.increment(inode)
    if linked[inode] > 1 { return }
    edit total = @totals[id]
    total = total.plus(used)
    next = folders.parents[id]
  }
}

// The reverse of `count_linked`.
pub fn Sums.uncount_linked(
  edit self,
  folders: Hierarchy,
  start: FolderId,
  inode: Inode,
  used: Usage,
) {
  var next: FolderId? = start
  while next is some(id) {
    edit linked = @linked[id]
    linked[inode] -= 1
    if linked[inode] > 0 { return }
    linked.swap_remove(inode)
    edit total = @totals[id]
    total = total.minus(used)
    next = folders.parents[id]
  }
}
