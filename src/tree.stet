// The folders and files as they were last seen, with a running total for each subtree.
//
// Files and folders are known by their identity and not by their path. So one that turns up in a
// new place is the same one, whether or not an event said that it had moved.
//
// Whatever loses its name becomes a stray. A stray is still counted where it was, until it turns up
// again or is released. Otherwise the total would fall when a move's first half is seen, and grow
// at its second.
import ./departed { Departed }
import ./history { Tick }
import ./journal { Journal, ticks_kept }
import ./proofs/summing { only_if }
import ./tenancies { Mark, Tenancies, Tenant }
import ./totals { Totals }
import ./usage { ByteCount, Measure, Usage }
import ./volume { FileFacts, FolderId, Inode }

pub type Node = file(Inode) | folder(FolderId)

type Folder { name: Text, named_at: Mark = 0, children: Map<Text, Node> = Map() }

// Strays are numbered in order, so that a caller can release just those from before some moment.
type StrayFile { mark: Mark, inode: Inode, home: FolderId }

// What `set_folder` did. It refuses to put a folder inside itself, which can only be asked while
// the tree is out of date.
pub type Placement = added | already_there | moved | refused

pub type Tree {
  pub readonly top: FolderId,
  totals: Totals,
  folders: Map<FolderId, Folder>,
  stray_files: Deque<StrayFile> = Deque(),
  stray_folders: Map<FolderId, Mark> = Map(),
  // Those that have ended since the oldest stray folder lost its name.
  tenancies: Tenancies = Tenancies.new(),
  pub readonly next_mark: Mark = 0,
  // Files that have lost a name since they were last seen, and still have another.
  doubtful_files: Set<Inode> = Set(),
  pub readonly journal: Journal = Journal.new(),
  departed: Departed = Departed.new(),
}
  // The whole tree's growth is just the change in its total.
  claim every method except [advance_journal] {
    every first: Tick {
      @journal.net(first) - (old @journal).net(first) == only_if(
        @journal.is_recording(first),
        @totals.whole(:in_files) - (old @totals).whole(:in_files),
      )
    }
  }

// True if the whole tree's total is as it was, and no growth has been recorded.
pub spec fn Tree.has_not_grown(self, before: Tree) -> Bool {
  identical(@journal, before.journal)
    and every measure: Measure { @totals.whole(measure) == before.totals.whole(measure) }
}

pub fn Tree.new(top: FolderId) -> Tree {
  Tree { top, totals: Totals.new(top), folders: Map.of_pairs([(top, Folder { name: "" })]) }
}

pub fn Tree.total(self, folder: FolderId) -> Usage { @totals.of(folder) }

pub fn Tree.child(self, folder: FolderId, name: Str) -> Node? {
  @folders[folder].children.get(name)
}

pub fn Tree.has(self, folder: FolderId) -> Bool { @folders.has(folder) }

pub fn Tree.children(self, folder: FolderId) -> read Map<Text, Node> { @folders[folder].children }

pub fn Tree.name(self, folder: FolderId) -> Str { @folders[folder].name }

// A stray's is the one that it was last in.
pub fn Tree.parent(self, folder: FolderId) -> FolderId? { @totals.folders.parents[folder] }

pub fn Tree.advance_journal(edit self, now: Tick) {
  if @journal.advance(now) { @departed.forget_before(now - ticks_kept) }
}

// The net growth of each folder's own files, and of the removed ones that count against it. A file
// with several names counts under one of them.
pub fn Tree.growth_since(self, first: Tick) -> Map<FolderId, ByteCount> {
  var growth = @journal.by_folder_since(first, inode => @totals.files.by_inode[inode].home)
  for folder, change in @departed_since(first) { growth.get_or_insert(folder, 0) += change }
  growth
}

// A busy disk can put off a removed folder's release for long. So the files that are known to be
// gone from a stray already count against its heir, but on a copy, in case the stray turns up.
fn Tree.departed_since(self, first: Tick) -> Map<FolderId, ByteCount> {
  if @stray_folders.is_empty() { return @departed.by_folder_since(first) }
  var departed = copy @departed
  for stray in @stray_folders_before(@next_mark) { @bequeath(stray, edit departed) }
  departed.by_folder_since(first)
}

pub fn Tree.all_folders(self) -> List<FolderId> { @folders.keys() }

// The files that also have a name outside the tree.
pub fn Tree.files_linked_outside(self) -> List<Inode> { @totals.files.linked_outside() }

// Returns a folder that has one of the file's names, or none if the file is gone.
pub fn Tree.home(self, inode: Inode) -> FolderId? { @totals.files.by_inode.get(inode)?.home }

// Returns the folder at a path such as a/b. The top's path is "".
pub fn Tree.find(self, path: Str) -> FolderId? {
  var at = @top
  if path.is_empty() { return at }
  for name in path.split('/') {
    some(:folder(child)) = @child(at, name) else return none
    at = child
  }

  at
}

// The path of the last folder of a `chain`.
pub fn Tree.path(self, chain: [FolderId]) -> Text { chain[1..].map(id => @name(id)).join("/") }

// Returns the folders on the way from the top to this one, including both. Returns none if one of
// them is a stray.
pub fn Tree.chain(self, folder: FolderId) -> List<FolderId>? {
  var chain: List<FolderId> = [folder], at = folder
  while @parent(at) is some(parent) {
    if @stray_folders.has(at) { return none }
    chain.push(parent)
    at = parent
  }

  chain.reverse()
  chain
}

// Records the space that the folder itself occupies.
pub fn Tree.set_blocks(edit self, folder: FolderId, blocks: Int) {
  @totals.set_blocks(folder, blocks)
}

// Records that the name is now this folder. If it's known, it moves here with all that's in it.
pub fn Tree.set_folder(edit self, parent: FolderId, name: Str, folder: FolderId) -> Placement {
  claim @has_not_grown(old self)

  if @child(parent, name) == :folder(folder) { return :already_there }
  is_known = @has(folder)
  if is_known and @totals.folders.is_within(parent, folder) { return :refused }

  @clear(parent, name)
  if is_known {
    @move(folder, parent, name)
  } else {
    @totals.add_folder(folder, parent)
    @folders[folder] = Folder { name }
  }

  @folders[parent].children[name] = :folder(folder)
  @folders[folder].named_at = @next_mark
  @edit_departed((tree, edit departed) => {
    departed.reuse_name(parent, name, tree.next_mark, (at, inner, since) => {
      tree.first_tenant(at, inner, since)
    })
  })

  if is_known { :moved } else { :added }
}

// Records that the name is now this file. Returns true if the file is new or its size has changed.
pub fn Tree.set_file(edit self, folder: FolderId, name: Str, facts: FileFacts) -> Bool {
  is_new_name = @child(folder, name) != :file(facts.inode)
  if is_new_name {
    @clear(folder, name)
    @folders[folder].children[name] = :file(facts.inode)
  }

  if not @totals.files.by_inode.has(facts.inode) {
    @totals.add_file(facts, folder)
    @journal.record(facts.inode, facts.usage().in_files)
    return true
  }

  if is_new_name { @totals.link(facts.inode, folder) }
  before = @totals.update_file(facts)
  @journal.record(facts.inode, facts.usage().in_files - before.in_files)
  facts.usage() != before
}

// Removes a file's name at once, for when it's known not to have moved.
pub fn Tree.remove_file(edit self, folder: FolderId, name: Str) {
  some(:file(inode)) = @child(folder, name) else return
  @folders[folder].children.swap_remove(name)
  @unlink(inode, folder)
}

// Records that the name is free. Whatever had it becomes a stray.
pub fn Tree.clear(edit self, folder: FolderId, name: Str) {
  claim @has_not_grown(old self)

  match @folders[folder].children.swap_remove(name) else return {
    :file(inode) => @stray_files.push_back(StrayFile { mark: @next_mark, inode, home: folder })
    :folder(child) => {
      @end_tenancy(folder, name, child)
      @stray_folders[child] = @next_mark
    }
  }

  @next_mark += 1
}

// A file may have been written through a name just before it lost that name. The new size can then
// only be found under one of its others.
pub fn Tree.take_doubtful_files(edit self) -> Set<Inode> { replace(edit @doubtful_files, Set()) }

pub fn Tree.has_stray_folder_before(self, mark: Mark) -> Bool {
  @stray_folders.any((_, lost_at) => lost_at < mark)
}

// True if files are still counted in a folder whose name another has taken.
pub fn Tree.counts_replaced_files(self) -> Bool {
  @stray_folders.any((stray, lost_at) => {
    parent = @parent(stray) else panic("the top is never a stray")
    @total(stray).in_files > 0 and @first_tenant(parent, @name(stray), lost_at + 1) is not none
  })
}

pub fn Tree.has_strays(self) -> Bool {
  not @stray_files.is_empty() or not @stray_folders.is_empty()
}

// Stops counting the files that lost their names before `mark`.
pub fn Tree.release_files(edit self, mark: Mark) {
  while @stray_files.first() is some(stray) and stray.mark < mark {
    @unlink(stray.inode, stray.home)
    @stray_files.pop_front()
  }
}

// Stops counting all that lost its name before `mark`. Returns every folder that's forgotten.
pub fn Tree.release_all(edit self, mark: Mark) -> List<FolderId> {
  // Nothing inside a stray is looked at, so any strays in it are older, and go first.
  @release_files(mark)
  var forgotten = List<FolderId>()
  for stray in @stray_folders_before(mark) {
    subtree = @subtree(stray)
    for folder in reverse subtree { @uncount_files(folder) }
    @edit_departed((tree, edit departed) => tree.bequeath(stray, edit departed))
    for folder in reverse subtree {
      @totals.remove_folder(folder)
      @folders.swap_remove(folder)
    }

    @stray_folders.swap_remove(stray)
    forgotten.extend(subtree)
  }

  @tenancies.forget_before(mark)
  forgotten
}

// Lets `change` read the rest of the tree. Passing `edit @departed` to a method would copy it all.
fn Tree.edit_departed(edit self, change: fn(Tree, edit Departed)) {
  var departed = replace(edit @departed, Departed.new())
  change(self, edit departed)
  @departed = departed
}

// The oldest comes first.
fn Tree.stray_folders_before(self, mark: Mark) -> List<FolderId> {
  strays = @stray_folders.entry_list().filter(stray => stray.value < mark)
  strays.sorted_by(stray => stray.value).map(stray => stray.key)
}

// Passes what was removed in and below a stray to the folders that took their places. An heir may
// be a stray by now too, but it's a later one, and passes it on in its turn.
fn Tree.bequeath(self, stray: FolderId, edit departed: Departed) {
  since = @stray_folders[stray] + 1
  for folder in reverse @subtree(stray) {
    parent = @parent(folder) else panic("the top is never a stray")
    departed.remove_folder(folder, parent, @name(folder), since, (at, name, from) => {
      // Its subfolders go with it, so they have no heirs until it has one.
      if folder == stray { @first_tenant(at, name, from) } else { none }
    })
  }
}

// Returns the first folder that was seen to have the name at `since` or later.
fn Tree.first_tenant(self, parent: FolderId, name: Str, since: Mark) -> Tenant? {
  if @tenancies.first(parent, name, since) is some(tenant) { return tenant }
  some(:folder(folder)) = @child(parent, name) else return none
  Tenant { folder, arrived: @folders[folder].named_at }
}

fn Tree.end_tenancy(edit self, parent: FolderId, name: Str, folder: FolderId) {
  // Only an earlier stray could have this folder as its heir.
  if @stray_folders.is_empty() {
    @tenancies = Tenancies.new()
  } else {
    @tenancies.add(parent, name, Tenant { folder, arrived: @folders[folder].named_at }, @next_mark)
  }
}

// Lists this folder and those below it, each after its parent.
fn Tree.subtree(self, folder: FolderId) -> List<FolderId> {
  var found: List<FolderId> = [folder], done = 0
  while done < found.size {
    for _, node in @folders[found[done]].children {
      if node is :folder(child) { found.push(child) }
    }

    done += 1
  }

  found
}

// Takes a folder's own files out of the totals, just before it's forgotten.
fn Tree.uncount_files(edit self, folder: FolderId) {
  for node in @children(folder).values() {
    if node is :file(inode) { @unlink(inode, folder) }
  }
}

fn Tree.move(edit self, folder: FolderId, parent: FolderId, name: Str) {
  proved require not @totals.folders.encloses(folder, parent)

  old_parent = @parent(folder) else panic("the top is never inside another folder")
  old_name = replace(edit @folders[folder].name, name)
  if @stray_folders.swap_remove(folder) is none {
    @folders[old_parent].children.swap_remove(old_name)
    @end_tenancy(old_parent, old_name, folder)
    @next_mark += 1
  }

  @totals.move_folder(folder, parent)
}

// Takes one name from a file, and forgets the file if that was its last.
fn Tree.unlink(edit self, inode: Inode, folder: FolderId) {
  facts = @totals.files.by_inode[inode].facts
  names_left = @totals.unlink(inode, folder)
  if names_left == 0 {
    @departed.add_file(folder, @journal.record_departure(inode, facts.usage().in_files))
  } else if facts.links > names_left {
    @doubtful_files.add(inode)
  }
}
