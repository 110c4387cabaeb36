// Each file's size, and the folders that have its names.
import ./proofs/summing { only_if }
import ./usage { Measure }
import ./volume { FileFacts, FolderId, Inode }

// `home` is the folder that has one of the file's names.
pub data File { facts: FileFacts, home: FolderId }

pub type Files {
  pub readonly by_inode: Map<Inode, File> = Map(),
  // The folder of each further name. Most files have none, and aren't listed.
  pub readonly other_homes: Map<Inode, List<FolderId>> = Map(),
}
  claim every inode, others in @other_homes { @by_inode.has(inode) and others.size > 0 }

// The folder of each of a file's names.
pub spec fn Files.homes(self, inode: Inode) -> [FolderId] {
  file = @by_inode.get(inode) else return []
  if @other_homes.get(inode) is some(others) { others + [file.home] } else { [file.home] }
}

// The same, but only for a file that has several.
pub spec fn Files.linked_homes(self, inode: Inode) -> [FolderId] {
  if @other_homes.has(inode) { @homes(inode) } else { [] }
}

pub spec fn Files.amount(self, inode: Inode, measure: Measure) -> Int {
  file = @by_inode.get(inode) else return 0
  match measure {
    :apparent => file.facts.length
    :in_files => file.facts.blocks * 512
    :in_folders => 0
    :files => 1
  }
}

pub spec fn Files.differs_only_at(self, before: Files, inode: Inode) -> Bool {
  every other: Inode {
    other == inode
      or (@by_inode.get(other) == before.by_inode.get(other)
        and @other_homes.get(other) == before.other_homes.get(other))
  }
}

// True if a file has `gained` more names in one folder, and no other file or name has changed.
pub spec fn Files.gains_names(
  self,
  before: Files,
  inode: Inode,
  home: FolderId,
  gained: Int,
) -> Bool {
  @differs_only_at(before, inode) and every folder: FolderId {
    @homes(inode).count_of(folder)
      == before.homes(inode).count_of(folder) + only_if(folder == home, gained)
  }
}

pub fn Files.new() -> Files { Files {} }

pub fn Files.add(edit self, facts: FileFacts, home: FolderId) {
  @by_inode[facts.inode] = File { facts, home }
}

pub fn Files.update(edit self, facts: FileFacts) { @by_inode[facts.inode].facts = facts }

pub fn Files.add_name(edit self, inode: Inode, folder: FolderId) {
  require @by_inode.has(inode)
  claim @gains_names(old self, inode, folder, 1)
  claim @other_homes.has(inode) and identical(@by_inode, old @by_inode)

  @other_homes.get_or_insert(inode, []).push(folder)
}

// Returns how many names are left, and forgets the file if there are none.
pub fn Files.remove_name(edit self, inode: Inode, folder: FolderId) -> Int {
  claim @gains_names(old self, inode, folder, -1)
  claim result == @homes(inode).size and result == (old self).homes(inode).size - 1
  claim result == 0 or @by_inode.get(inode)?.facts == (old @by_inode).get(inode)?.facts

  edit others = @other_homes.get(inode) else {
    if @by_inode.swap_remove(inode)?.home != folder { panic("the file has a name in the folder") }
    return 0
  }

  if others.find_last_where(other => other == folder) is some(position) {
    _ = others.swap_remove(position)
  } else {
    home = replace(edit @by_inode[inode].home, others.swap_remove(0))
    if home != folder { panic("the file has a name in the folder") }
  }

  names_left = others.size + 1
  if names_left == 1 { @other_homes.swap_remove(inode) }
  names_left
}

// The file has to be counted.
pub fn Files.name_count(self, inode: Inode) -> Int { 1 + (@other_homes.get(inode)?.size else 0) }

// The folder of each name of a file that's counted.
pub fn Files.all_homes(self, inode: Inode) -> List<FolderId> {
  home = @by_inode[inode].home
  if @other_homes.get(inode) is some(others) { others + [home] } else { [home] }
}

// The files that also have a name outside the tree.
pub fn Files.linked_outside(self) -> List<Inode> {
  @by_inode.filter_map((inode, file) => {
    links = file.facts.links
    if links > 1 and links > @name_count(inode) { inode } else { none }
  })
}
