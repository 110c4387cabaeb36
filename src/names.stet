// What has each name in each folder, and the strays that have lost theirs.
import ./proofs/summing { only_if }
import ./tenancies { Mark, Tenancies, Tenant }
import ./volume { FolderId, Inode }

pub type Node = file(Inode) | folder(FolderId)

pub data Folder { name: Text = "", named_at: Mark = 0, children: Map<Text, Node> = Map() }

// Strays are numbered in order, so that a caller can release just those from before some moment.
pub data StrayFile { mark: Mark, inode: Inode, home: FolderId }

pub type Names {
  pub readonly folders: Map<FolderId, Folder> = Map(),
  pub readonly stray_files: Deque<StrayFile> = Deque(),
  pub readonly stray_folders: Map<FolderId, Mark> = Map(),
  // Those that have ended since the oldest stray folder lost its name.
  tenancies: Tenancies = Tenancies.new(),
  pub readonly next_mark: Mark = 0,
}

pub spec fn Names.at(self, folder: FolderId, name: Str) -> Node? {
  (try @folders.get(folder)).children.get(name)
}

pub spec fn Names.name_of(self, folder: FolderId) -> Text? { @folders.get(folder)?.name }

// True if the folder is a stray, or is under its name in this parent.
pub spec fn Names.has_place(self, folder: FolderId, parent: FolderId) -> Bool {
  @stray_folders.has(folder)
    or (@name_of(folder) is some(name) and @at(parent, name) == :folder(folder))
}

// How many names a file has in a folder, including those that it's still counted for as a stray.
pub spec fn Names.count(self, folder: FolderId, inode: Inode) -> Int {
  @stray_files.items().count(stray => stray.inode == inode and stray.home == folder)
    + if @folders.get(folder) is some(found) {
      found.children.values().count(node => node == :file(inode))
    } else {
      0
    }
}

// True if `node` has this name now, and every other name is as it was.
pub spec fn Names.only_sets(self, before: Names, folder: FolderId, name: Str, node: Node?) -> Bool {
  every each: FolderId {
    every other: Text {
      @at(each, other)
        == if each == folder and other == name { node } else { before.at(each, other) }
    }
  }
}

// What has the name, unless that's this folder.
pub spec fn Names.at_unless(self, parent: FolderId, name: Str, folder: FolderId) -> Node? {
  if @at(parent, name) == :folder(folder) { none } else { @at(parent, name) }
}

pub spec fn Names.only_counts(
  self,
  before: Names,
  folder: FolderId,
  inode: Inode,
  gained: Int,
) -> Bool {
  every each: FolderId {
    every other: Inode {
      @count(each, other)
        == before.count(each, other) + only_if(each == folder and other == inode, gained)
    }
  }
}

pub spec fn Names.keeps_counts(self, before: Names) -> Bool {
  every folder: FolderId {
    every inode: Inode { @count(folder, inode) == before.count(folder, inode) }
  }
}

pub spec fn Names.keeps_folders(self, before: Names) -> Bool {
  every folder: FolderId { @name_of(folder) == before.name_of(folder) }
}

pub fn Names.new(top: FolderId) -> Names {
  var names = Names {}
  names.folders[top] = Folder {}
  names
}

pub fn Names.child(self, folder: FolderId, name: Str) -> Node? {
  @folders[folder].children.get(name)
}

pub fn Names.name_file(edit self, folder: FolderId, name: Str, inode: Inode) {
  proved require @at(folder, name) is none
  claim @only_sets(old self, folder, name, :file(inode))
  claim @only_counts(old self, folder, inode, 1) and @keeps_folders(old self)

  @folders[folder].children[name] = :file(inode)
}

// The folder has to have no other name.
pub fn Names.name_folder(edit self, parent: FolderId, name: Str, folder: FolderId) {
  proved require @at(parent, name) is none
  claim @only_sets(old self, parent, name, :folder(folder)) and @keeps_counts(old self)
  claim @name_of(folder) == name
  claim every other: FolderId {
    other == folder or @name_of(other) == (old self).name_of(other)
  }

  @folders[parent].children[name] = :folder(folder)
  edit named = @folders.get_or_insert(folder, Folder {})
  named.name = name
  named.named_at = @next_mark
}

// Frees the name if a file has it, and returns that file.
pub fn Names.unname_file(edit self, folder: FolderId, name: Str) -> Inode? {
  claim (result is none) == ((old self).at(folder, name) is not some(:file(_)))
  claim if result is some(inode) {
    (old self).at(folder, name) == :file(inode)
      and @only_sets(old self, folder, name, none)
      and @only_counts(old self, folder, inode, -1)
      and @keeps_folders(old self)
  } else {
    identical(self, old self)
  }

  some(:file(inode)) = @child(folder, name) else return none
  @folders[folder].children.swap_remove(name)
  inode
}

// Takes a folder out of its parent, or out of the strays, so that it can have another name.
pub fn Names.unname_folder(edit self, folder: FolderId, parent: FolderId) {
  proved require @has_place(folder, parent)
  claim @keeps_counts(old self) and @keeps_folders(old self)
  claim every other: FolderId {
    @stray_folders.has(other) == (other != folder and (old @stray_folders).has(other))
  }

  claim if (old @stray_folders).has(folder) {
    identical(@folders, old @folders)
  } else {
    @name_of(folder) is some(freed) and @only_sets(old self, parent, freed, none)
  }

  if @stray_folders.swap_remove(folder) is not none { return }
  name = copy @folders[folder].name
  @folders[parent].children.swap_remove(name)
  @end_tenancy(parent, name, folder)
  @next_mark += 1
}

// Frees the name. Whatever had it becomes a stray.
pub fn Names.clear(edit self, folder: FolderId, name: Str) {
  claim @only_sets(old self, folder, name, none)
  claim @keeps_counts(old self) and @keeps_folders(old self)
  claim every other: FolderId {
    @stray_folders.has(other)
      == ((old @stray_folders).has(other) or (old self).at(folder, name) == :folder(other))
  }

  match @folders[folder].children.swap_remove(name) else return {
    :file(inode) => @stray_files.push_back(StrayFile { mark: @next_mark, inode, home: folder })
    :folder(child) => {
      @end_tenancy(folder, name, child)
      @stray_folders[child] = @next_mark
    }
  }

  @next_mark += 1
}

pub fn Names.take_stray_file_before(edit self, mark: Mark) -> StrayFile? {
  claim if result is some(taken) {
    taken.mark < mark and @only_counts(old self, taken.home, taken.inode, -1)
  } else {
    identical(self, old self)
  }

  if @stray_files.first() is some(stray) and stray.mark < mark {
    @stray_files.pop_front()
  } else {
    none
  }
}

pub fn Names.forget_folder(edit self, folder: FolderId, parent: FolderId) {
  proved require @has_place(folder, parent) and every inode: Inode { @count(folder, inode) == 0 }
  claim @keeps_counts(old self)
  claim every other: FolderId {
    @name_of(other) == if other == folder { none } else { (old self).name_of(other) }
  }

  claim every other: FolderId {
    @stray_folders.has(other) == (other != folder and (old @stray_folders).has(other))
  }

  claim every each: FolderId {
    every name: Text {
      if each == folder
          or (each == parent
            and (old self).name_of(folder) == name
            and not (old @stray_folders).has(folder)) {
        @at(each, name) is none
      } else {
        @at(each, name) == (old self).at(each, name)
      }
    }
  }

  forgotten = @folders.swap_remove(folder) else panic("a folder is only forgotten once")
  if @stray_folders.swap_remove(folder) is none {
    @folders[parent].children.swap_remove(forgotten.name)
  }
}

pub fn Names.forget_tenancies_before(edit self, mark: Mark) { @tenancies.forget_before(mark) }

// The oldest comes first.
pub fn Names.stray_folders_before(self, mark: Mark) -> List<FolderId> {
  strays = @stray_folders.entry_list().filter(stray => stray.value < mark)
  strays.sorted_by(stray => stray.value).map(stray => stray.key)
}

// Returns the first folder that was seen to have the name at `since` or later.
pub fn Names.first_tenant(self, parent: FolderId, name: Str, since: Mark) -> Tenant? {
  if @tenancies.first(parent, name, since) is some(tenant) { return tenant }
  some(:folder(folder)) = @child(parent, name) else return none
  Tenant { folder, arrived: @folders[folder].named_at }
}

// Lists this folder and those below it, each after its parent.
pub fn Names.subtree(self, folder: FolderId) -> List<FolderId> {
  var found: List<FolderId> = [folder], done = 0
  while done < found.size {
    for _, node in @folders[found[done]].children {
      if node is :folder(child) { found.push(child) }
    }

    done += 1
  }

  found
}

fn Names.end_tenancy(edit self, parent: FolderId, name: Str, folder: FolderId) {
  // Only an earlier stray could have this folder as its heir.
  if @stray_folders.is_empty() {
    @tenancies = Tenancies.new()
  } else {
    @tenancies.add(parent, name, Tenant { folder, arrived: @folders[folder].named_at }, @next_mark)
  }
}
