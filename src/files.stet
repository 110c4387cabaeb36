// Each file's size, and the folders that have its names.
import ./volume { FileFacts, FolderId, Inode }

// `home` is the folder that has one of the file's names.
pub data File { facts: FileFacts, home: FolderId }

pub type Files {
  pub readonly by_inode: Map<Inode, File> = Map(),
  // The folder of each further name. Most files have none, and aren't listed.
  pub readonly other_homes: Map<Inode, List<FolderId>> = Map(),
}

pub fn Files.new() -> Files { Files {} }

pub fn Files.add(edit self, facts: FileFacts, home: FolderId) {
  @by_inode[facts.inode] = File { facts, home }
}

pub fn Files.update(edit self, facts: FileFacts) { @by_inode[facts.inode].facts = facts }

pub fn Files.add_name(edit self, inode: Inode, folder: FolderId) {
  @other_homes.get_or_insert(inode, []).push(folder)
}

// Returns how many names are left, and forgets the file if there are none.
pub fn Files.remove_name(edit self, inode: Inode, folder: FolderId) -> Int {
  edit others = @other_homes.get(inode) else {
    if @by_inode.swap_remove(inode)?.home != folder { panic("the file has a name in the folder") }
    return 0
  }

  if others.find_last_where(other => other == folder) is some(position) {
    _ = others.swap_remove(position)
  } else {
    home = replace(edit @by_inode[inode].home, others.swap_remove(0))
    if home != folder { panic("the file has a name in the folder") }
  }

  names_left = others.size + 1
  if names_left == 1 { @other_homes.swap_remove(inode) }
  names_left
}

// The files that also have a name outside the tree.
pub fn Files.linked_outside(self) -> List<Inode> {
  @by_inode.filter_map((inode, file) => {
    links = file.facts.links
    if links > 1 and links > 1 + (@other_homes.get(inode)?.size else 0) { inode } else { none }
  })
}
