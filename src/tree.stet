// The folders and files as they were last seen, with a running total for each subtree.
//
// Files and folders are known by their identity and not by their path. So one that turns up in a
// new place is the same one, whether or not an event said that it had moved.
import ./usage { Usage }
import ./volume { FileFacts, FolderId, Inode }

pub type Node = file(Inode) | folder(FolderId)

type Folder {
  parent: FolderId?,
  name: Text,
  children: Map<Text, Node> = Map(),
  blocks: Int = 0,
  total: Usage = Usage {},
  // For each file below that has several names in the tree, how many of this folder's entries are
  // that file or contain it. The file is in `total` once, for as long as it's listed here.
  linked: Map<Inode, Int> = Map(),
}

// `home` is the folder that has one of the file's names.
type File { facts: FileFacts, home: FolderId }

pub type Tree {
  pub readonly top: FolderId,
  folders: Map<FolderId, Folder>,
  files: Map<Inode, File> = Map(),
  // The folder of each further name. Most files have none, and aren't listed.
  other_homes: Map<Inode, List<FolderId>> = Map(),
}

pub fn Tree.new(top: FolderId) -> Tree {
  Tree { top, folders: Map.of_pairs([(top, Folder { parent: none, name: "" })]) }
}

pub fn Tree.total(self, folder: FolderId) -> Usage { @folders[folder].total }

pub fn Tree.child(self, folder: FolderId, name: Str) -> Node? {
  @folders[folder].children.get(name)
}

// Records the space that the folder itself occupies.
pub fn Tree.set_blocks(edit self, folder: FolderId, blocks: Int) {
  before = replace(edit @folders[folder].blocks, blocks)
  if blocks != before {
    @add_upward(folder, Usage.of_folder(blocks).minus(Usage.of_folder(before)))
  }
}

pub fn Tree.set_folder(edit self, parent: FolderId, name: Str, folder: FolderId) {
  @folders[folder] = Folder { parent, name }
  @folders[parent].children[name] = :folder(folder)
}

// Records that the name is now this file. Returns true if the file is new or its size has changed.
pub fn Tree.set_file(edit self, folder: FolderId, name: Str, facts: FileFacts) -> Bool {
  is_new_name = @child(folder, name) != :file(facts.inode)
  if is_new_name {
    @remove_file(folder, name)
    @folders[folder].children[name] = :file(facts.inode)
  }

  if not @files.has(facts.inode) {
    @files[facts.inode] = File { facts, home: folder }
    @add_upward(folder, facts.usage())
    return true
  }

  if is_new_name { @link(facts.inode, folder) }
  @update_file(facts)
}

// Removes the name, if it's a file's.
pub fn Tree.remove_file(edit self, folder: FolderId, name: Str) {
  some(:file(inode)) = @child(folder, name) else return
  @folders[folder].children.swap_remove(name)
  @unlink(inode, folder)
}

fn Tree.update_file(edit self, facts: FileFacts) -> Bool {
  inode = facts.inode
  File { facts: before, home } = @files[inode]
  if facts.usage() == before.usage() {
    @files[inode].facts = facts
    return false
  }

  if @other_homes.get(inode) is some(others) {
    homes = others + [home]
    for each_home in homes { @uncount_linked(inode, each_home) }
    @files[inode].facts = facts
    for each_home in homes { @count_linked(inode, each_home) }
  } else {
    @files[inode].facts = facts
    @add_upward(home, facts.usage().minus(before.usage()))
  }

  true
}

// Gives a file that's in the tree another name.
fn Tree.link(edit self, inode: Inode, folder: FolderId) {
  if not @other_homes.has(inode) {
    File { facts, home } = @files[inode]
    @add_upward(home, facts.usage().negated())
    @count_linked(inode, home)
  }

  @other_homes.get_or_insert(inode, []).push(folder)
  @count_linked(inode, folder)
}

// Takes one name from a file, and forgets the file if that was its last.
fn Tree.unlink(edit self, inode: Inode, folder: FolderId) {
  used = @files[inode].facts.usage()
  edit others = @other_homes.get(inode) else {
    @add_upward(folder, used.negated())
    @files.swap_remove(inode)
    return
  }

  if others.find_last_where(other => other == folder) is some(position) {
    _ = others.swap_remove(position)
  } else {
    @files[inode].home = others.swap_remove(0)
  }

  has_one_name = others.is_empty()
  @uncount_linked(inode, folder)
  if has_one_name {
    home = @files[inode].home
    @other_homes.swap_remove(inode)
    @uncount_linked(inode, home)
    @add_upward(home, used)
  }
}

// Adds to the total of this folder, and of each one above it.
fn Tree.add_upward(edit self, start: FolderId, change: Usage) {
  var next: FolderId? = start
  while next is some(id) {
    edit folder = @folders[id]
    folder.total = folder.total.plus(change)
    next = folder.parent
  }
}

// Notes that one more entry of `start` leads to a file that has several names. That stops at the
// first folder that already counts the file, since all those above it do too.
fn Tree.count_linked(edit self, inode: Inode, start: FolderId) {
  used = @files[inode].facts.usage()
  var next: FolderId? = start
  while next is some(id) {
    edit folder = @folders[id]
    folder.linked.increment(inode)
    if folder.linked[inode] > 1 { return }
    folder.total = folder.total.plus(used)
    next = folder.parent
  }
}

// The reverse of `count_linked`.
fn Tree.uncount_linked(edit self, inode: Inode, start: FolderId) {
  used = @files[inode].facts.usage()
  var next: FolderId? = start
  while next is some(id) {
    edit folder = @folders[id]
    folder.linked[inode] -= 1
    if folder.linked[inode] > 0 { return }
    folder.linked.swap_remove(inode)
    folder.total = folder.total.minus(used)
    next = folder.parent
  }
}
