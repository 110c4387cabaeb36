// Passes a change up to the running total of each folder above it.
part proofs/sums

import ./hierarchy { Hierarchy }
import ./proofs/summing { one_if, one_term_differs, only_if }
import ./usage { Measure, Usage }
import ./volume { FolderId, Inode }

pub type Tally = Int where it > 0

pub type Sums {
  pub readonly totals: Map<FolderId, Usage> = Map(),
  // For each file below a folder that has several names in the tree, how many of the folder's
  // entries are that file or contain it. The file is in the total once, while it's listed here.
  pub readonly linked: Map<FolderId, Map<Inode, Tally>> = Map(),
}

pub spec fn Sums.amount(self, folder: FolderId, measure: Measure) -> Int {
  if @totals.get(folder) is some(total) { total.amount(measure) } else { 0 }
}

pub spec fn Sums.tally(self, folder: FolderId, inode: Inode) -> Int {
  claim result >= 0

  if @linked.get(folder) is some(linked) and linked.get(inode) is some(tally) { tally } else { 0 }
}

pub spec fn Sums.lists(self, folder: FolderId, inode: Inode) -> Bool { @tally(folder, inode) > 0 }

pub spec fn Sums.listing_subfolders(
  self,
  folders: Hierarchy,
  folder: FolderId,
  inode: Inode,
) -> Int {
  claim result >= 0

  folders.parents.keys()
    .sum(child => one_if(folders.above(child) == folder and @lists(child, inode)))
}

// How many names the tallies imply that a file has in the folder itself.
pub spec fn Sums.own_names(self, folders: Hierarchy, folder: FolderId, inode: Inode) -> Int {
  @tally(folder, inode) - @listing_subfolders(folders, folder, inode)
}

// True if the tallies are those of a file that has a name in each of `homes`.
pub spec fn Sums.tallies(self, folders: Hierarchy, inode: Inode, homes: [FolderId]) -> Bool {
  every folder: FolderId { @own_names(folders, folder, inode) == homes.count_of(folder) }
}

// True if only this file's tallies have changed, and the totals have followed its listings.
pub spec fn Sums.only_relists(self, before: Sums, inode: Inode, used: Usage) -> Bool {
  (every folder: FolderId {
    every other: Inode {
      other == inode or @tally(folder, other) == before.tally(folder, other)
    }
  })
    and every folder: FolderId {
      every measure: Measure {
        @amount(folder, measure) - only_if(@lists(folder, inode), used.amount(measure))
          == before.amount(folder, measure)
            - only_if(before.lists(folder, inode), used.amount(measure))
      }
    }
}

// True if nothing is counted in this folder, and no other has changed.
pub spec fn Sums.only_empties(self, before: Sums, id: FolderId) -> Bool {
  (every folder: FolderId {
    every inode: Inode {
      @tally(folder, inode) == only_if(folder != id, before.tally(folder, inode))
    }
  })
    and every folder: FolderId {
      every measure: Measure {
        @amount(folder, measure) == only_if(folder != id, before.amount(folder, measure))
      }
    }
}

pub fn Sums.new() -> Sums { Sums {} }

pub fn Sums.add_folder(edit self, folder: FolderId) {
  claim @only_empties(old self, folder)

  @totals[folder] = Usage {}
  @linked[folder] = Map()
}

pub fn Sums.remove_folder(edit self, folder: FolderId) {
  claim @only_empties(old self, folder)

  @totals.swap_remove(folder)
  @linked.swap_remove(folder)
}

// Adds to the total of this folder, and of each one above it.
pub fn Sums.add_upward(edit self, folders: Hierarchy, start: FolderId, change: Usage) {
  claim identical(@linked, old @linked)
  claim every folder: FolderId {
    every measure: Measure {
      @amount(folder, measure)
        == (old self).amount(folder, measure)
          + only_if(folders.encloses(folder, start), change.amount(measure))
    }
  }

  var next: FolderId? = start
  while next is some(id) {
    invariant identical(@linked, old @linked)
    invariant every folder: FolderId {
      every measure: Measure {
        @amount(folder, measure)
            + only_if(next is some(at) and folders.encloses(folder, at), change.amount(measure))
          == (old self).amount(folder, measure)
            + only_if(folders.encloses(folder, start), change.amount(measure))
      }
    }

    @add(id, change)
    next = folders.parents[id]
  }
}

// Notes that one more entry of `start` leads to a file that has several names.
pub fn Sums.count_linked(
  edit self,
  folders: Hierarchy,
  start: FolderId,
  inode: Inode,
  used: Usage,
) {
  @retally_upward(folders, start, inode, used, 1)
}

// The reverse of `count_linked`.
pub fn Sums.uncount_linked(
  edit self,
  folders: Hierarchy,
  start: FolderId,
  inode: Inode,
  used: Usage,
) {
  @retally_upward(folders, start, inode, used, -1)
}

// Changes what a file uses, given the folders of all its names.
pub fn Sums.resize_linked(
  edit self,
  folders: Hierarchy,
  homes: [FolderId],
  inode: Inode,
  before: Usage,
  after: Usage,
) {
  proved require @tallies(folders, inode, homes)
  claim @tallies(folders, inode, homes)
  claim every folder: FolderId {
    every other: Inode {
      other == inode or @tally(folder, other) == (old self).tally(folder, other)
    }
  }

  claim every folder: FolderId {
    every measure: Measure {
      @amount(folder, measure) - only_if(@lists(folder, inode), after.amount(measure))
        == (old self).amount(folder, measure)
          - only_if((old self).lists(folder, inode), before.amount(measure))
    }
  }

  for at, home in homes {
    invariant @only_relists(old self, inode, before) and @tallies(folders, inode, homes[at..])

    @uncount_linked(folders, home, inode, before)
  }

  proof listed_where_named(self, folders, inode, [])
  spec unlisted = self
  for at, home in homes {
    invariant @only_relists(unlisted, inode, after) and @tallies(folders, inode, homes[..at])

    @count_linked(folders, home, inode, after)
  }
}

// This stops at the first folder that lists the file both before and after, since all those above
// it do too.
fn Sums.retally_upward(
  edit self,
  folders: Hierarchy,
  start: FolderId,
  inode: Inode,
  used: Usage,
  gained: Int,
) {
  require gained == 1 or gained == -1
  claim @only_relists(old self, inode, used)
  claim every folder: FolderId {
    @own_names(folders, folder, inode)
      == (old self).own_names(folders, folder, inode) + only_if(folder == start, gained)
  }

  claim every folder: FolderId {
    folders.encloses(folder, start) or @tally(folder, inode) == (old self).tally(folder, inode)
  }

  change = if gained > 0 { used } else { used.negated() }
  var next: FolderId? = start
  while next is some(id) {
    invariant @only_relists(old self, inode, used)
    invariant if next is some(at) { folders.encloses(at, start) }
    invariant every folder: FolderId {
      @own_names(folders, folder, inode) + only_if(next == folder, gained)
        == (old self).own_names(folders, folder, inode) + only_if(folder == start, gained)
    }

    invariant every folder: FolderId {
      folders.encloses(folder, start) or @tally(folder, inode) == (old self).tally(folder, inode)
    }

    spec before = self
    next = none
    if @retally(id, inode, gained) {
      @add(id, change)
      next = folders.parents[id]
    }

    proof one_tally_changes(before, self, folders, id, inode)
    prove if next is some(parent) { folders.encloses(parent, start) } by {
      if next is some(parent) { hierarchy.encloses_in_turn(folders, parent, id, start) }
    }
  }
}

// Returns true if the folder has begun or ceased to list the file.
fn Sums.retally(edit self, id: FolderId, inode: Inode, gained: Int) -> Bool {
  claim identical(@totals, old @totals)
  claim result == (@lists(id, inode) != (old self).lists(id, inode))
  claim every folder: FolderId {
    every other: Inode {
      @tally(folder, other)
        == (old self).tally(folder, other) + only_if(folder == id and other == inode, gained)
    }
  }

  edit linked = @linked[id]
  before: Int = linked.get(inode) else 0
  after = before + gained
  if after == 0 { linked.swap_remove(inode) } else { linked[inode] = after }
  (before == 0) != (after == 0)
}

fn Sums.add(edit self, id: FolderId, change: Usage) {
  claim identical(@linked, old @linked)
  claim every folder: FolderId {
    every measure: Measure {
      @amount(folder, measure)
        == (old self).amount(folder, measure) + only_if(folder == id, change.amount(measure))
    }
  }

  edit total = @totals[id]
  total = total.plus(change)
}
