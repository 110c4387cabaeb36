// What has each name in each folder, and the strays that have lost theirs.
import ./tenancies { Mark, Tenancies, Tenant }
import ./volume { FolderId, Inode }

pub type Node = file(Inode) | folder(FolderId)

pub data Folder { name: Text = "", named_at: Mark = 0, children: Map<Text, Node> = Map() }

// Strays are numbered in order, so that a caller can release just those from before some moment.
pub data StrayFile { mark: Mark, inode: Inode, home: FolderId }

pub type Names {
  pub readonly folders: Map<FolderId, Folder> = Map(),
  pub readonly stray_files: Deque<StrayFile> = Deque(),
  pub readonly stray_folders: Map<FolderId, Mark> = Map(),
  // Those that have ended since the oldest stray folder lost its name.
  tenancies: Tenancies = Tenancies.new(),
  pub readonly next_mark: Mark = 0,
}

pub fn Names.new(top: FolderId) -> Names {
  var names = Names {}
  names.folders[top] = Folder {}
  names
}

pub fn Names.child(self, folder: FolderId, name: Str) -> Node? {
  @folders[folder].children.get(name)
}

// The name has to be free.
pub fn Names.name_file(edit self, folder: FolderId, name: Str, inode: Inode) {
  @folders[folder].children[name] = :file(inode)
}

// The name has to be free, and the folder has to have no other.
pub fn Names.name_folder(edit self, parent: FolderId, name: Str, folder: FolderId) {
  @folders[parent].children[name] = :folder(folder)
  edit named = @folders.get_or_insert(folder, Folder {})
  named.name = name
  named.named_at = @next_mark
}

// Frees the name if a file has it, and returns that file.
pub fn Names.unname_file(edit self, folder: FolderId, name: Str) -> Inode? {
  some(:file(inode)) = @child(folder, name) else return none
  @folders[folder].children.swap_remove(name)
  inode
}

// Takes a folder out of its parent, or out of the strays, so that it can have another name.
pub fn Names.unname_folder(edit self, folder: FolderId, parent: FolderId) {
  if @stray_folders.swap_remove(folder) is not none { return }
  name = copy @folders[folder].name
  @folders[parent].children.swap_remove(name)
  @end_tenancy(parent, name, folder)
  @next_mark += 1
}

// Frees the name. Whatever had it becomes a stray.
pub fn Names.clear(edit self, folder: FolderId, name: Str) {
  match @folders[folder].children.swap_remove(name) else return {
    :file(inode) => @stray_files.push_back(StrayFile { mark: @next_mark, inode, home: folder })
    :folder(child) => {
      @end_tenancy(folder, name, child)
      @stray_folders[child] = @next_mark
    }
  }

  @next_mark += 1
}

pub fn Names.take_stray_file_before(edit self, mark: Mark) -> StrayFile? {
  if @stray_files.first() is some(stray) and stray.mark < mark {
    @stray_files.pop_front()
  } else {
    none
  }
}

pub fn Names.forget_folder(edit self, folder: FolderId, parent: FolderId) {
  forgotten = @folders.swap_remove(folder) else panic("a folder is only forgotten once")
  if @stray_folders.swap_remove(folder) is none {
    @folders[parent].children.swap_remove(forgotten.name)
  }
}

pub fn Names.forget_tenancies_before(edit self, mark: Mark) { @tenancies.forget_before(mark) }

// The oldest comes first.
pub fn Names.stray_folders_before(self, mark: Mark) -> List<FolderId> {
  strays = @stray_folders.entry_list().filter(stray => stray.value < mark)
  strays.sorted_by(stray => stray.value).map(stray => stray.key)
}

// Returns the first folder that was seen to have the name at `since` or later.
pub fn Names.first_tenant(self, parent: FolderId, name: Str, since: Mark) -> Tenant? {
  if @tenancies.first(parent, name, since) is some(tenant) { return tenant }
  some(:folder(folder)) = @child(parent, name) else return none
  Tenant { folder, arrived: @folders[folder].named_at }
}

// Lists this folder and those below it, each after its parent.
pub fn Names.subtree(self, folder: FolderId) -> List<FolderId> {
  var found: List<FolderId> = [folder], done = 0
  while done < found.size {
    for _, node in @folders[found[done]].children {
      if node is :folder(child) { found.push(child) }
    }

    done += 1
  }

  found
}

fn Names.end_tenancy(edit self, parent: FolderId, name: Str, folder: FolderId) {
  // Only an earlier stray could have this folder as its heir.
  if @stray_folders.is_empty() {
    @tenancies = Tenancies.new()
  } else {
    @tenancies.add(parent, name, Tenant { folder, arrived: @folders[folder].named_at }, @next_mark)
  }
}
