// The folders and files as they were last seen, with a running total for each subtree.
//
// Files and folders are known by their identity and not by their path. So one that turns up in a
// new place is the same one, whether or not an event said that it had moved.
//
// Whatever loses its name becomes a stray. A stray is still counted where it was, until it turns up
// again or is released. Otherwise the total would fall when a move's first half is seen, and grow
// at its second.
import ./accounts { Owner }
import ./departed { Departed, LinkedRemoval }
import ./hierarchy { Hierarchy }
import ./history { Step }
import ./inodes { Inodes }
import ./journal { Journal, steps_kept }
import ./links { Links }
import ./names { Names, Node }
import ./proofs/summing { only_if }
import ./tenancies { Mark }
import ./totals { Totals }
import ./usage { ByteCount, Measure, Usage }
import ./volume { FileFacts, FolderId, Inode }

// What `set_folder` did. It refuses to put a folder inside itself, which can only be asked while
// the tree is out of date.
pub type Placement = added | already_there | moved | refused

// What may have lowered the space of the files at some path. Each folder that has `shrunk` stands
// for those above it too, and each that's been `displaced` from its name for those below it.
pub data Falls { shrunk: Set<FolderId> = Set(), displaced: Set<FolderId> = Set() }

pub type Tree {
  pub readonly top: FolderId,
  pub readonly totals: Totals,
  pub readonly names: Names,
  pub readonly inodes: Inodes = Inodes.new(),
  // Files to look at again, such as those that have lost a name and still have another.
  files_to_recheck: Set<Inode> = Set(),
  falls: Falls = Falls {},
  pub readonly journal: Journal = Journal.new(),
  departed: Departed = Departed.new(),
  links: Links = Links.new(),
}
  claim @top == @totals.folders.top
  // The totals count a file in just the folders that have a name for it, or have it as a stray.
  claim every folder: FolderId {
    every inode: Inode {
      @totals.files.homes(inode).count_of(folder) == @names.count(folder, inode)
    }
  }
  // They count each folder in the one that has its only name, unless it's a stray and has none.
  claim every folder: FolderId {
    @totals.folders.parents.has(folder) == (@names.name_of(folder) is not none)
  }
  claim every folder: FolderId {
    if @totals.folders.above(folder) is some(parent) {
      @names.has_place(folder, parent)
    } else {
      not @names.stray_folders.has(folder)
    }
  }
  claim every parent: FolderId {
    every name: Text {
      if @names.at(parent, name) is some(:folder(folder)) {
        @totals.folders.above(folder) == parent
          and @names.name_of(folder) == name
          and not @names.stray_folders.has(folder)
      }
    }
  }
  // All growth is kept just once, under a file that's there or among those that are gone.
  claim every first: Step {
    @journal.net(first) == @journal.net_of_files(first) + @departed.net(first)
  }
  // The whole tree's growth is just the change in its total.
  claim every method except [advance_journal] {
    every first: Step {
      @journal.net(first) - (old @journal).net(first) == only_if(
        @journal.is_recording(first),
        @totals.whole(:in_files) - (old @totals).whole(:in_files),
      )
    }
  }

// True if the whole tree's total is as it was, and no growth has been recorded.
pub spec fn Tree.has_not_grown(self, before: Tree) -> Bool {
  identical(@journal, before.journal)
    and every measure: Measure { @totals.whole(measure) == before.totals.whole(measure) }
}

// True if `inner` is `outer`, or is somewhere below it.
pub spec fn Tree.encloses(self, outer: FolderId, inner: FolderId) -> Bool {
  @totals.folders.encloses(outer, inner)
}

pub fn Tree.new(top: FolderId) -> Tree {
  Tree { top, totals: Totals.new(top), names: Names.new(top) }
}

pub fn Tree.total(self, folder: FolderId) -> Usage { @totals.of(folder) }

// The totals that change if these folders are left out, with all that's below them. A file still
// counts wherever it has another name.
pub fn Tree.totals_without(self, skipped: Set<FolderId>) -> Map<FolderId, Usage> {
  // A folder with nothing skipped inside it keeps its total.
  claim every folder, _ in result {
    not skipped.has(folder) and @totals.folders.encloses_any(folder, skipped.keys())
  }

  @totals.without(skipped, @enclosing(skipped.keys()))
}

pub fn Tree.child(self, folder: FolderId, name: Str) -> Node? { @names.child(folder, name) }

// How the file was last seen, or none if it's gone.
pub fn Tree.file(self, inode: Inode) -> FileFacts? { @totals.files.by_inode.get(inode)?.facts }

// How the file that has this name was last seen.
pub fn Tree.file_at(self, folder: FolderId, name: Str) -> FileFacts? {
  some(:file(inode)) = @child(folder, name) else return none
  @file(inode)
}

pub fn Tree.has(self, folder: FolderId) -> Bool { @names.folders.has(folder) }

pub fn Tree.children(self, folder: FolderId) -> read Map<Text, Node> {
  @names.folders[folder].children
}

pub fn Tree.name(self, folder: FolderId) -> Str { @names.folders[folder].name }

// A stray's is the one that it was last in.
pub fn Tree.parent(self, folder: FolderId) -> FolderId? { @totals.folders.parents[folder] }

// True if the folder is one of these, or is somewhere below one.
pub fn Tree.is_within_any(self, folder: FolderId, outer: Set<FolderId>) -> Bool {
  claim result == any each in outer { @encloses(each, folder) }

  var at = folder
  while not outer.has(at) {
    invariant every each in outer { @encloses(each, folder) == @encloses(each, at) }

    at = @parent(at) else return false
  }

  true
}

// True if the folder is within `subject`, and no folder on the way down to it is skipped.
pub fn Tree.is_shown(self, folder: FolderId, subject: FolderId, skipped: Set<FolderId>) -> Bool {
  claim result
    == (@encloses(subject, folder)
      and every outer in skipped { not (@encloses(subject, outer) and @encloses(outer, folder)) })

  var at = folder
  while not skipped.has(at) {
    invariant @encloses(subject, folder) == @encloses(subject, at)
    invariant every outer in skipped { @encloses(outer, folder) == @encloses(outer, at) }

    if at == subject { return true }
    at = @parent(at) else return false
  }

  false
}

pub fn Tree.next_mark(self) -> Mark { @names.next_mark }

pub fn Tree.advance_journal(edit self, now: Step) {
  claim @journal.is_recording(now) and identical(@totals, old @totals)
  claim every first: Step {
    first < now - steps_kept or @journal.net(first) == (old @journal).net(first)
  }

  if @journal.advance(now) {
    @departed.forget_before(now - steps_kept)
    @links.forget_before(now - steps_kept)
  }
}

// Adds what each folder has to all those above it. This visits each just once, at any depth.
pub fn Tree.sum_upward(self, take own: Map<FolderId, ByteCount>) -> Map<FolderId, ByteCount> {
  claim (result.get(@top) else 0) == (old own).values().sum()
  claim every outer, _ in result { @totals.folders.encloses_any(outer, (old own).keys()) }

  folders = @enclosing(own.keys())
  var sums = Map.of(folders, folder => (folder, i128(0)))
  for at, folder in reverse folders {
    invariant own.values().sum() + (sums.get(@top) else 0) == (old own).values().sum()
    invariant every left, _ in own { folders[..at].has(left) }
    invariant every outer, _ in sums { folders.has(outer) }

    amount = own.swap_remove(folder) else 0
    sums[folder] += amount
    if @parent(folder) is some(parent) { own.get_or_insert(parent, 0) += amount }
  }

  sums
}

// The folder of each of the file's names, beginning with the first.
pub fn Tree.homes(self, inode: Inode) -> List<FolderId> {
  home = @totals.files.by_inode[inode].home
  if @totals.files.other_homes.get(inode) is some(others) { [home] + others } else { [home] }
}

// Shows the histories of the files that are gone.
//
// A busy disk can put off a removed folder's release for long. So the files that are known to be
// gone from a stray already count against its heir, but on a copy, in case the stray turns up.
pub fn Tree.read_departed<T: Owned>(self, read_it: fn(Departed) -> T) -> T {
  if @names.stray_folders.is_empty() { read_it(@departed) } else { read_it(@draft_departed()) }
}

fn Tree.draft_departed(self) -> Departed {
  claim every first: Step { result.net(first) == @departed.net(first) }

  var departed = @departed.draft()
  for stray in @names.stray_folders_before(@names.next_mark) {
    bequeath(edit departed, @names, @totals.folders, stray)
  }

  departed
}

// Notes that a line in the log has counted the changes from a step on in these files, in the
// removed ones of these accounts, and in any hard-linked ones that are gone.
pub fn Tree.mark_logged(
  edit self,
  files: [Inode],
  accounts: [Owner],
  removal: LinkedRemoval?,
  first: Step,
) {
  claim identical(@totals, old @totals)
  claim every step: Step { @journal.net(step) == (old @journal).net(step) }

  for inode in files { @journal.mark_logged(inode, first) }
  for owner in accounts { @departed.mark_logged(owner, first) }
  if removal is some(linked) { @departed.mark_linked_logged(linked.names, first) }
}

pub fn Tree.all_folders(self) -> List<FolderId> { @names.folders.keys() }

// The files that also have a name outside the tree.
pub fn Tree.files_linked_outside(self) -> List<Inode> { @totals.files.linked_outside() }

// Returns a folder that has one of the file's names, or none if the file is gone.
pub fn Tree.home(self, inode: Inode) -> FolderId? { @totals.files.by_inode.get(inode)?.home }

// Returns the folder at a path such as a/b. The top's path is "".
pub fn Tree.find(self, path: Str) -> FolderId? {
  var at = @top
  if path.is_empty() { return at }
  for name in path.split('/') {
    some(:folder(child)) = @child(at, name) else return none
    at = child
  }

  at
}

// The path of the last folder of a `chain`.
pub fn Tree.path(self, chain: [FolderId]) -> Text { chain[1..].map(id => @name(id)).join("/") }

// Returns the folders on the way from the top to this one, including both. Returns none if one of
// them is a stray.
pub fn Tree.chain(self, folder: FolderId) -> List<FolderId>? {
  var chain: List<FolderId> = [folder], at = folder
  while @parent(at) is some(parent) {
    if @names.stray_folders.has(at) { return none }
    chain.push(parent)
    at = parent
  }

  chain.reverse()
  chain
}

// Goes through any stray by the name that it last had.
pub fn Tree.last_path(self, folder: FolderId) -> Text { @path(@enclosing([folder])) }

// Lists these folders and all those above them, once each, and each after its parent.
pub fn Tree.enclosing(self, folders: [FolderId]) -> List<FolderId> {
  claim every outer in result { @totals.folders.encloses_any(outer, folders) }
  claim every folder in folders { result.has(folder) }
  claim @lists_parents_first(result)

  var found = Set<FolderId>(), climbed = List<FolderId>()
  found.reserve(folders.size)
  for done, folder in folders {
    invariant every outer in found { @totals.folders.encloses_any(outer, folders) }
    invariant every each in folders[..done] { found.has(each) }
    invariant @lists_parents_first(found.keys())

    climbed.clear()
    var next: FolderId? = folder
    while next is some(at) and not found.has(at) {
      invariant every outer in climbed { @encloses(outer, folder) }
      invariant if next is some(outer) { @encloses(outer, folder) }
      invariant (climbed.first() else next) == folder
      invariant every i in 0..climbed.size {
        @totals.folders.above(climbed[i]) == (climbed.get(i + 1) else next)
      }

      climbed.push(at)
      next = @parent(at)
      proof hierarchy.encloses_in_turn(@totals.folders, next else at, at, folder)
    }

    for i, at in reverse climbed {
      invariant every outer in found { @totals.folders.encloses_any(outer, folders) }
      invariant every each in folders[..done] { found.has(each) }
      invariant @lists_parents_first(found.keys())
      invariant if (climbed.get(i) else next) is some(above) { found.has(above) }

      found.add(at)
    }
  }

  found.keys()
}

spec fn Tree.lists_parents_first(self, folders: [FolderId]) -> Bool {
  every at in 0..folders.size {
    if @totals.folders.above(folders[at]) is some(parent) { folders[..at].has(parent) }
  }
}

// Records the space that the folder itself occupies.
pub fn Tree.set_blocks(edit self, folder: FolderId, blocks: Int) {
  claim @totals.blocks.get(folder) == blocks

  @totals.set_blocks(folder, blocks)
}

// Records that the name is now this folder. If it's known, it moves here with all that's in it.
pub fn Tree.set_folder(edit self, parent: FolderId, name: Str, folder: FolderId) -> Placement {
  claim (result == :refused) == (old @totals).folders.encloses(folder, parent)
  claim result == :refused or @names.at(parent, name) == :folder(folder)
  claim result == :refused or every each: FolderId {
    every other: Text {
      (each == parent and other == name)
        or @names.at(each, other) == (old @names).at_unless(each, other, folder)
    }
  }

  claim @has_not_grown(old self)

  if @child(parent, name) == :folder(folder) { return :already_there }
  is_known = @has(folder)
  if is_known and @totals.folders.is_within(parent, folder) { return :refused }

  @clear(parent, name)
  if is_known {
    old_parent = @parent(folder) else panic("the top is never inside another folder")
    @falls.shrunk.add(old_parent)
    @falls.displaced.add(folder)
    @names.unname_folder(folder, old_parent)
    @totals.move_folder(folder, parent)
  } else {
    @totals.add_folder(folder, parent)
  }

  @names.name_folder(parent, name, folder)
  names = @names
  @departed.reuse_name(
    parent,
    name,
    names.next_mark,
    (at, inner, since) => names.first_tenant(at, inner, since),
  )
  if is_known { :moved } else { :added }
}

// Returns what to call a new file whose number on the disk is taken. Give it to `set_file` next.
pub fn Tree.renew_inode(edit self, number: Inode) -> Inode {
  files = @totals.files
  @inodes.renew(number, inode => files.by_inode.has(inode))
}

// Records that the name is now this file. Returns true if the file is new or its size has changed.
pub fn Tree.set_file(edit self, folder: FolderId, name: Str, facts: FileFacts) -> Bool {
  claim @names.only_sets(old @names, folder, name, :file(facts.inode))
  claim @totals.files.by_inode.get(facts.inode)?.facts == facts
  claim @totals.files.differs_only_at(old @totals.files, facts.inode)

  is_new_name = @child(folder, name) != :file(facts.inode)
  if is_new_name {
    @clear(folder, name)
    @names.name_file(folder, name, facts.inode)
  }

  prove @names.only_counts(old @names, folder, facts.inode, only_if(is_new_name, 1))
  if not @totals.files.by_inode.has(facts.inode) {
    prove (old @names).count(folder, facts.inode) == 0
    prove is_new_name
    @totals.add_file(facts, folder)
    @journal.record(facts.inode, facts.usage().in_files)
    return true
  }

  if is_new_name {
    @totals.link(facts.inode, folder)
    @links.gain(facts.inode, @totals.files.name_count(facts.inode), facts.links)
  }

  before = @totals.update_file(facts)
  prove @totals.files.gains_names(old @totals.files, facts.inode, folder, only_if(is_new_name, 1))
  @journal.record(facts.inode, facts.usage().in_files - before.in_files)
  if facts.usage().in_files < before.in_files {
    @falls.shrunk.extend(@totals.files.all_homes(facts.inode))
  }

  facts.usage() != before
}

// Removes a file's name at once, for when it's known not to have moved.
pub fn Tree.remove_file(edit self, folder: FolderId, name: Str) {
  claim @names.at(folder, name) is not some(:file(_))

  @unlink(:named(folder, name))
}

// Records that the name is free. Whatever had it becomes a stray.
pub fn Tree.clear(edit self, folder: FolderId, name: Str) {
  claim @names.only_sets(old @names, folder, name, none)
  claim @has_not_grown(old self)

  if @child(folder, name) is some(:folder(child)) { @falls.displaced.add(child) }
  @names.clear(folder, name)
}

// Returns those since the last call.
pub fn Tree.take_falls(edit self) -> Falls { replace(edit @falls, Falls {}) }

pub fn Tree.ask_to_recheck(edit self, inode: Inode) { @files_to_recheck.add(inode) }

// A file may have been written through a name just before it lost that name. The new size can then
// only be found under one of its others.
pub fn Tree.take_files_to_recheck(edit self) -> Set<Inode> {
  replace(edit @files_to_recheck, Set())
}

pub fn Tree.has_stray_folder_before(self, mark: Mark) -> Bool {
  @names.stray_folders.any((_, lost_at) => lost_at < mark)
}

pub fn Tree.has_strays_before(self, mark: Mark) -> Bool {
  (@names.stray_files.first() is some(stray) and stray.mark < mark)
    or @has_stray_folder_before(mark)
}

pub fn Tree.has_strays(self) -> Bool {
  not @names.stray_files.is_empty() or not @names.stray_folders.is_empty()
}

// Stops counting the files that lost their names before `mark`.
pub fn Tree.release_files(edit self, mark: Mark) {
  while @unlink(:stray_before(mark)) {}
}

// Stops counting all that lost its name before `mark`. Returns every folder that's forgotten.
pub fn Tree.release_all(edit self, mark: Mark) -> List<FolderId> {
  // Nothing inside a stray is looked at, so any strays in it are older, and go first.
  @release_files(mark)
  var forgotten = List<FolderId>()
  for stray in @names.stray_folders_before(mark) {
    subtree = @names.subtree(stray)
    for folder in reverse subtree { @remove_files(folder) }
    bequeath(edit @departed, @names, @totals.folders, stray)
    for folder in reverse subtree { @forget_folder(folder) }
    forgotten.extend(subtree)
  }

  @names.forget_tenancies_before(mark)
  forgotten
}

// Passes what was removed in and below a stray to the folders that took their places. An heir may
// be a stray by now too, but it's a later one, and passes it on in its turn.
fn bequeath(edit departed: Departed, names: Names, folders: Hierarchy, stray: FolderId) {
  claim every first: Step { departed.net(first) == (old departed).net(first) }

  since = names.stray_folders[stray] + 1
  for folder in reverse names.subtree(stray) {
    parent = folders.parents[folder] else panic("the top is never a stray")
    departed.remove_folder(folder, parent, names.folders[folder].name, since, (at, name, from) => {
      // Its subfolders go with it, so they have no heirs until it has one.
      if folder == stray { names.first_tenant(at, name, from) } else { none }
    })
  }
}

fn Tree.remove_files(edit self, folder: FolderId) {
  for name in @children(folder).keys() { @remove_file(folder, name) }
}

fn Tree.forget_folder(edit self, folder: FolderId) {
  parent = @parent(folder) else panic("the top is never a stray")
  if @falls.shrunk.has(folder) {
    @falls.shrunk.swap_remove(folder)
    @falls.shrunk.add(parent)
  }

  @totals.remove_folder(folder)
  @names.forget_folder(folder, parent)
}

// One of a file's names.
type FileName = named(folder: FolderId, name: Str) | stray_before(Mark)

// Takes the name from its file, and forgets the file if that was its last. Returns false if no file
// has it.
fn Tree.unlink(edit self, file_name: FileName) -> ignorable Bool {
  claim if file_name is :named(at, name) and (old @names).at(at, name) is some(:file(_)) {
    @names.only_sets(old @names, at, name, none)
  } else {
    identical(@names.folders, old @names.folders)
  }

  (inode, folder) = match file_name {
    :named(home, name) => (@names.unname_file(home, name) else return false, home)
    :stray_before(mark) => {
      stray = @names.take_stray_file_before(mark) else return false
      (stray.inode, stray.home)
    }
  }

  facts = @totals.files.by_inode[inode].facts
  @falls.shrunk.add(folder)
  names_left = @totals.unlink(inode, folder)
  if names_left == 0 {
    @inodes.forget(inode)
    earlier = @links.forget(inode)
    history = @journal.record_departure(inode, facts.usage().in_files)
    if not earlier.is_empty() and @journal.now is some(now) {
      @departed.add_linked_file(earlier, folder, now, history)
    } else {
      @departed.add_file(folder, history)
    }

    return true
  }

  if facts.links > names_left { @files_to_recheck.add(inode) }
  if not @links.end_move(inode) and facts.blocks > 0 and @journal.now is some(now) {
    @links.lose(inode, @departed.lost_name(folder, now))
  }

  true
}
