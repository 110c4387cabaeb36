// Each subtree's total, kept current as files and folders come, change, move and go.
part proofs/totals

import ./files { File, Files }
import ./hierarchy { Hierarchy }
import ./proofs/summing { one_if, one_term_differs, only_if, same_terms }
import ./sums { Sums, listed_where_named, one_parent_changes, same_tallies }
import ./usage { Measure, Usage }
import ./volume { FileFacts, FolderId, Inode }

pub type Totals {
  pub readonly folders: Hierarchy,
  pub readonly files: Files = Files.new(),
  // The space that each folder itself occupies, if it has been measured.
  pub readonly blocks: Map<FolderId, Int> = Map(),
  sums: Sums,
}
  // Every total equals a count from nothing, in which a file with several names counts once.
  claim match_a_scan(@folders, @files, @blocks, @sums)
  claim are_tallied(@folders, @files, @sums)
  // Nothing is in a folder that has gone.
  claim every inode: Inode {
    every folder: FolderId {
      @files.homes(inode).count_of(folder) == 0 or @folders.parents.has(folder)
    }
  }
  claim every folder, _ in @blocks { @folders.parents.has(folder) }

// All of a file counts in a subtree that has any of its names, however many that is.
spec fn share(
  folders: Hierarchy,
  files: Files,
  outer: FolderId,
  inode: Inode,
  measure: Measure,
) -> Int {
  only_if(folders.encloses_any(outer, files.homes(inode)), files.amount(inode, measure))
}

spec fn scan_files(folders: Hierarchy, files: Files, outer: FolderId, measure: Measure) -> Int {
  files.by_inode.keys().sum(inode => share(folders, files, outer, inode, measure))
}

spec fn scan_blocks(folders: Hierarchy, blocks: Map<FolderId, Int>, outer: FolderId) -> Int {
  blocks.keys().sum(folder => only_if(folders.encloses(outer, folder), blocks.get(folder) else 0))
}

spec fn scan(
  folders: Hierarchy,
  files: Files,
  blocks: Map<FolderId, Int>,
  outer: FolderId,
  measure: Measure,
) -> Int {
  scan_files(folders, files, outer, measure)
    + only_if(measure == :in_folders, 512 * scan_blocks(folders, blocks, outer))
}

spec fn match_a_scan(
  folders: Hierarchy,
  files: Files,
  blocks: Map<FolderId, Int>,
  sums: Sums,
) -> Bool {
  every outer: FolderId {
    every measure: Measure {
      sums.amount(outer, measure) == scan(folders, files, blocks, outer, measure)
    }
  }
}

spec fn are_tallied(folders: Hierarchy, files: Files, sums: Sums) -> Bool {
  every inode: Inode { sums.tallies(folders, inode, files.linked_homes(inode)) }
}

// The total of the whole tree.
pub spec fn Totals.whole(self, measure: Measure) -> Int { @sums.amount(@folders.top, measure) }

pub fn Totals.new(top: FolderId) -> Totals {
  var sums = Sums.new()
  sums.add_folder(top)
  Totals { folders: Hierarchy.new(top), sums }
}

pub fn Totals.of(self, folder: FolderId) -> Usage {
  claim every measure: Measure {
    result.amount(measure) == scan(@folders, @files, @blocks, folder, measure)
  }

  @sums.totals[folder]
}

// What a folder loses by a skip. `linked` has those of the lost files that have several names.
data Loss {
  usage: Usage = Usage {},
  linked: List<Inode> = [],
  // For a file that several of the folder's entries lead to, how many of those have lost it.
  entries_lost: Map<Inode, Int> = Map(),
}

// What's left of the total of each folder above the skipped ones. `enclosing` has both kinds, each
// after its parent. As for a move, the cost doesn't depend on the files that have only one name.
pub fn Totals.without(self, skipped: Set<FolderId>, enclosing: [FolderId]) -> Map<FolderId, Usage> {
  claim every folder, _ in result { enclosing.has(folder) and not skipped.has(folder) }

  var left = Map<FolderId, Usage>(), losses = Map<FolderId, Loss>()
  for folder in reverse enclosing {
    invariant every each, _ in left { enclosing.has(each) and not skipped.has(each) }

    var loss = losses.swap_remove(folder) else Loss {}
    if skipped.has(folder) {
      loss = Loss { usage: @of(folder), linked: @sums.linked[folder].keys() }
    } else {
      left[folder] = @of(folder).minus(loss.usage)
    }

    parent = @folders.parents[folder] else continue
    @pass_up(loss, parent, edit losses.get_or_insert(parent, Loss {}))
  }

  left
}

// A folder only loses a file with the last of its entries that lead to it.
fn Totals.pass_up(self, loss: Loss, parent: FolderId, edit above: Loss) {
  above.usage = above.usage.plus(loss.usage)
  tallies = @sums.linked[parent]
  for inode in loss.linked {
    tally = tallies[inode]
    if tally > 1 { above.entries_lost.increment(inode) }
    if tally == 1 or above.entries_lost[inode] == tally {
      above.linked.push(inode)
    } else {
      above.usage = above.usage.minus(@files.by_inode[inode].facts.usage())
    }
  }
}

pub fn Totals.add_folder(edit self, folder: FolderId, parent: FolderId) {
  claim @folders.above(folder) == parent and @folders.differs_only_at(old @folders, folder)
  claim every measure: Measure { @whole(measure) == (old self).whole(measure) }

  @folders.add(folder, parent)
  @sums.add_folder(folder)
  proof leaf_changed(old self, @folders, @blocks, @sums, folder)
}

// Its files and subfolders have to be removed first.
pub fn Totals.remove_folder(edit self, folder: FolderId) {
  require @of(folder).files == 0
  claim every other: FolderId {
    other == folder or @blocks.get(other) == (old @blocks).get(other)
  }

  claim not @folders.parents.has(folder) and @folders.differs_only_at(old @folders, folder)
  claim @whole(:in_files) == (old self).whole(:in_files)

  proof has_no_files(self, folder)
  @set_blocks(folder, 0)
  spec before = self
  @blocks.swap_remove(folder)
  @folders.remove(folder)
  @sums.remove_folder(folder)
  proof leaf_changed(before, @folders, @blocks, @sums, folder)
}

pub fn Totals.set_blocks(edit self, folder: FolderId, blocks: Int) {
  require @folders.parents.has(folder)
  claim every other: FolderId {
    @blocks.get(other) == if other == folder { some(blocks) } else { (old @blocks).get(other) }
  }

  claim @whole(:in_files) == (old self).whole(:in_files)

  before = @blocks.put(folder, blocks) else 0
  proof blocks_changed(@folders, old @blocks, @blocks, folder)
  if blocks != before {
    @sums.add_upward(@folders, folder, Usage.of_folder(blocks).minus(Usage.of_folder(before)))
  }
}

// The cost depends on the depth and on the hard-linked files below, and not on any other files.
pub fn Totals.move_folder(edit self, folder: FolderId, parent: FolderId) {
  require @folders.parents.has(parent)
  proved require not @folders.encloses(folder, parent)
  claim @folders.above(folder) == parent and @folders.differs_only_at(old @folders, folder)
  claim every measure: Measure { @whole(measure) == (old self).whole(measure) }

  old_parent = @folders.parents[folder] else panic("the top is never inside another folder")
  if parent == old_parent { return }

  total = @sums.totals[folder]
  unlinked = total.minus(move_linked(edit @sums, @folders, @files, folder, old_parent, parent))
  spec relisted = @sums
  @sums.add_upward(@folders, old_parent, unlinked.negated())
  @sums.add_upward(@folders, parent, unlinked)
  prove every outer: FolderId {
    every measure: Measure {
      @sums.amount(outer, measure)
        == relisted.amount(outer, measure)
          + gain(@folders, outer, old_parent, parent, unlinked.amount(measure))
    }
  }

  @folders.move(folder, parent)
  proof same_listings(@files, relisted, @sums)
  proof folder_moved(old self, @folders, @sums, folder, old_parent, parent)
  proof whole_is_everything(old self)
  proof whole_is_everything(self)
}

// Tallies the files that `moved` lists under its new parent. Returns what they use.
fn move_linked(
  edit sums: Sums,
  folders: Hierarchy,
  files: Files,
  moved: FolderId,
  from: FolderId,
  to: FolderId,
) -> Usage {
  proved require not folders.encloses(moved, from) and not folders.encloses(moved, to)
  claim every measure: Measure {
    result.amount(measure) == listed_amount(files, old sums, moved, measure)
  }

  claim every inode: Inode { sums.lists(moved, inode) == (old sums).lists(moved, inode) }
  claim every inode: Inode {
    every folder: FolderId {
      sums.own_names(folders, folder, inode)
        == (old sums).own_names(folders, folder, inode)
          + only_if((old sums).lists(moved, inode), one_if(folder == to) - one_if(folder == from))
    }
  }

  claim every outer: FolderId {
    every measure: Measure {
      sums.amount(outer, measure) - listed_amount(files, sums, outer, measure)
        == (old sums).amount(outer, measure) - listed_amount(files, old sums, outer, measure)
    }
  }

  inodes = sums.linked[moved].keys()
  proof listed_in_any_order(files, sums, moved, inodes)
  var total = Usage {}
  for at, inode in inodes {
    invariant every measure: Measure {
      total.amount(measure) == inodes[..at].sum(each => files.amount(each, measure))
    }

    invariant every each: Inode { sums.tally(moved, each) == (old sums).tally(moved, each) }
    invariant every each: Inode {
      every folder: FolderId {
        sums.own_names(folders, folder, each)
          == (old sums).own_names(folders, folder, each)
            + only_if(inodes[..at].has(each), one_if(folder == to) - one_if(folder == from))
      }
    }

    invariant every outer: FolderId {
      every measure: Measure {
        sums.amount(outer, measure) - listed_amount(files, sums, outer, measure)
          == (old sums).amount(outer, measure) - listed_amount(files, old sums, outer, measure)
      }
    }

    spec before = sums
    used = files.by_inode[inode].facts.usage()
    total = total.plus(used)
    sums.count_linked(folders, to, inode, used)
    sums.uncount_linked(folders, from, inode, used)
    proof one_file_relisted(files, before, sums, inode, used)
    prove not inodes[..at].has(inode)
    prove every other: Inode {
      every folder: FolderId {
        other == inode
          or sums.own_names(folders, folder, other) == before.own_names(folders, folder, other)
      }
    } by {
      if other != inode { same_tallies(before, sums, folders, other) }
    }
  }

  total
}

pub fn Totals.add_file(edit self, facts: FileFacts, home: FolderId) {
  require @folders.parents.has(home)
  proved require not @files.by_inode.has(facts.inode)
  claim @files.gains_names(old @files, facts.inode, home, 1)
  claim @files.by_inode.get(facts.inode)?.facts == facts
  claim @whole(:in_files) == (old self).whole(:in_files) + facts.usage().in_files

  proof listed_where_named(@sums, @folders, facts.inode, @files.linked_homes(facts.inode))
  @files.add(facts, home)
  @sums.add_upward(@folders, home, facts.usage())
  proof file_changed(old self, @files, @sums, facts.inode)
}

// Returns what the file used before.
pub fn Totals.update_file(edit self, facts: FileFacts) -> Usage {
  claim @files.differs_only_at(old @files, facts.inode)
  claim @files.homes(facts.inode) == (old @files).homes(facts.inode)
  claim @files.by_inode.get(facts.inode)?.facts == facts
  claim @whole(:in_files) == (old self).whole(:in_files) + facts.usage().in_files - result.in_files
  claim result.in_files == (old @files).amount(facts.inode, :in_files)

  inode = facts.inode
  File { facts: old_facts, home } = @files.by_inode[inode]
  before = old_facts.usage()
  proof listed_where_named(@sums, @folders, inode, @files.linked_homes(inode))
  @files.update(facts)
  if facts.usage() != before {
    if @files.other_homes.get(inode) is some(others) {
      @sums.resize_linked(@folders, others + [home], inode, before, facts.usage())
    } else {
      @sums.add_upward(@folders, home, facts.usage().minus(before))
    }
  }

  proof file_changed(old self, @files, @sums, inode)
  before
}

// Gives a file that's counted another name.
pub fn Totals.link(edit self, inode: Inode, folder: FolderId) {
  require @folders.parents.has(folder)
  claim @files.gains_names(old @files, inode, folder, 1)
  claim identical(@files.by_inode, old @files.by_inode)
  claim every measure: Measure { @whole(measure) == (old self).whole(measure) }

  File { facts, home } = @files.by_inode[inode]
  used = facts.usage()
  prove @sums.tallies(@folders, inode, @files.linked_homes(inode))
  if not @files.other_homes.has(inode) {
    @sums.add_upward(@folders, home, used.negated())
    @sums.count_linked(@folders, home, inode, used)
  }

  prove @sums.tallies(@folders, inode, @files.homes(inode))
  @files.add_name(inode, folder)
  @sums.count_linked(@folders, folder, inode, used)
  prove @sums.tallies(@folders, inode, @files.homes(inode))
  proof file_changed(old self, @files, @sums, inode)
}

// Takes one name from a file. Returns how many are left, and forgets the file if there are none.
pub fn Totals.unlink(edit self, inode: Inode, folder: FolderId) -> Int {
  claim @files.gains_names(old @files, inode, folder, -1) and result == @files.homes(inode).size
  claim result == 0 or @files.by_inode.get(inode)?.facts == (old @files).by_inode.get(inode)?.facts
  claim @whole(:in_files)
    == (old self).whole(:in_files) - only_if(result == 0, (old @files).amount(inode, :in_files))

  used = @files.by_inode[inode].facts.usage()
  prove @sums.tallies(@folders, inode, @files.linked_homes(inode))
  proof listed_where_named(@sums, @folders, inode, @files.linked_homes(inode))
  names_left = @files.remove_name(inode, folder)
  if names_left == 0 {
    @sums.add_upward(@folders, folder, used.negated())
  } else {
    @sums.uncount_linked(@folders, folder, inode, used)
    prove @sums.tallies(@folders, inode, @files.homes(inode))
  }

  if names_left == 1 {
    home = @files.by_inode[inode].home
    prove @files.homes(inode) == [home] and not @files.other_homes.has(inode)
    @sums.uncount_linked(@folders, home, inode, used)
    prove @sums.tallies(@folders, inode, [])
    @sums.add_upward(@folders, home, used)
  }

  proof file_changed(old self, @files, @sums, inode)
  names_left
}
