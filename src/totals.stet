// Each subtree's total, kept current as files and folders come, change, move and go.
import ./files { File, Files }
import ./hierarchy { Hierarchy }
import ./sums { Sums }
import ./usage { Usage }
import ./volume { FileFacts, FolderId, Inode }

pub type Totals {
  pub readonly folders: Hierarchy,
  pub readonly files: Files = Files.new(),
  // The space that each folder itself occupies, if it has been measured.
  pub readonly blocks: Map<FolderId, Int> = Map(),
  sums: Sums,
}

pub fn Totals.new(top: FolderId) -> Totals {
  var sums = Sums.new()
  sums.add_folder(top)
  Totals { folders: Hierarchy.new(top), sums }
}

pub fn Totals.of(self, folder: FolderId) -> Usage { @sums.totals[folder] }

pub fn Totals.add_folder(edit self, folder: FolderId, parent: FolderId) {
  @folders.add(folder, parent)
  @sums.add_folder(folder)
}

// Its files and subfolders have to be removed first.
pub fn Totals.remove_folder(edit self, folder: FolderId) {
  require @of(folder).files == 0

  @set_blocks(folder, 0)
  @blocks.swap_remove(folder)
  @folders.remove(folder)
  @sums.remove_folder(folder)
}

pub fn Totals.set_blocks(edit self, folder: FolderId, blocks: Int) {
  before = @blocks.put(folder, blocks) else 0
  if blocks != before {
    @sums.add_upward(@folders, folder, Usage.of_folder(blocks).minus(Usage.of_folder(before)))
  }
}

// The cost depends on the depth and on the hard-linked files below, and not on any other files.
pub fn Totals.move_folder(edit self, folder: FolderId, parent: FolderId) {
  proved require not @folders.encloses(folder, parent)

  old_parent = @folders.parents[folder] else panic("the top is never inside another folder")
  if parent == old_parent { return }

  var unlinked = @of(folder)
  for inode in @sums.linked[folder].keys() {
    used = @files.by_inode[inode].facts.usage()
    unlinked = unlinked.minus(used)
    @sums.count_linked(@folders, parent, inode, used)
    @sums.uncount_linked(@folders, old_parent, inode, used)
  }

  @sums.add_upward(@folders, old_parent, unlinked.negated())
  @sums.add_upward(@folders, parent, unlinked)
  @folders.move(folder, parent)
}

pub fn Totals.add_file(edit self, facts: FileFacts, home: FolderId) {
  @files.add(facts, home)
  @sums.add_upward(@folders, home, facts.usage())
}

// Returns what the file used before.
pub fn Totals.update_file(edit self, facts: FileFacts) -> Usage {
  inode = facts.inode
  File { facts: old_facts, home } = @files.by_inode[inode]
  before = old_facts.usage()
  @files.update(facts)
  if facts.usage() == before { return before }

  if @files.other_homes.get(inode) is some(others) {
    homes = others + [home]
    for each_home in homes { @sums.uncount_linked(@folders, each_home, inode, before) }
    for each_home in homes {
      @sums.count_linked(@folders, each_home, inode, facts.usage())
    }
  } else {
    @sums.add_upward(@folders, home, facts.usage().minus(before))
  }

  before
}

// Gives a file that's counted another name.
pub fn Totals.link(edit self, inode: Inode, folder: FolderId) {
  File { facts, home } = @files.by_inode[inode]
  used = facts.usage()
  if not @files.other_homes.has(inode) {
    @sums.add_upward(@folders, home, used.negated())
    @sums.count_linked(@folders, home, inode, used)
  }

  @files.add_name(inode, folder)
  @sums.count_linked(@folders, folder, inode, used)
}

// Takes one name from a file. Returns how many are left, and forgets the file if there are none.
pub fn Totals.unlink(edit self, inode: Inode, folder: FolderId) -> Int {
  used = @files.by_inode[inode].facts.usage()
  names_left = @files.remove_name(inode, folder)
  if names_left == 0 {
    @sums.add_upward(@folders, folder, used.negated())
  } else {
    @sums.uncount_linked(@folders, folder, inode, used)
  }

  if names_left == 1 {
    home = @files.by_inode[inode].home
    @sums.uncount_linked(@folders, home, inode, used)
    @sums.add_upward(@folders, home, used)
  }

  names_left
}
