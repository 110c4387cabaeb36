part of sums

// What a change to one folder's tally of one file does to the names that are implied.
proof fn one_tally_changes(
  before: Sums,
  after: Sums,
  folders: Hierarchy,
  id: FolderId,
  inode: Inode,
) {
  require every other: FolderId {
    other == id or after.tally(other, inode) == before.tally(other, inode)
  }

  claim every folder: FolderId {
    after.own_names(folders, folder, inode)
      == before.own_names(folders, folder, inode)
        + only_if(folder == id, after.tally(id, inode) - before.tally(id, inode))
        - only_if(
          folders.above(id) == folder,
          one_if(after.lists(id, inode)) - one_if(before.lists(id, inode)),
        )
  } by {
    one_term_differs(
      folders.parents.keys(),
      folders.parents.keys(),
      id,
      child => one_if(folders.above(child) == folder and before.lists(child, inode)),
      child => one_if(folders.above(child) == folder and after.lists(child, inode)),
    )
  }
}

proof fn listed_above(
  sums: Sums,
  folders: Hierarchy,
  inode: Inode,
  homes: [FolderId],
  outer: FolderId,
  inner: FolderId,
) {
  require sums.tallies(folders, inode, homes), folders.encloses(outer, inner)
  require sums.lists(inner, inode) or homes.has(inner)
  decreases folders.rank(inner)
  claim sums.lists(outer, inode)

  if inner != outer and folders.above(inner) is some(parent) {
    prove sums.listing_subfolders(folders, parent, inode) > 0
    listed_above(sums, folders, inode, homes, outer, parent)
  }
}

spec fn rank_limit(folders: Hierarchy) -> Int {
  claim result >= 0 and every folder in folders.parents.keys() { folders.rank(folder) <= result }

  folders.parents.keys().sum(folder => folders.rank(folder))
}

proof fn named_below(
  sums: Sums,
  folders: Hierarchy,
  inode: Inode,
  homes: [FolderId],
  outer: FolderId,
) {
  require sums.tallies(folders, inode, homes), sums.lists(outer, inode)
  decreases max(rank_limit(folders) - folders.rank(outer), 0)
  claim folders.encloses_any(outer, homes)

  prove sums.own_names(folders, outer, inode) == homes.count_of(outer)

  if folders.parents.keys()
        .first_where(child => folders.above(child) == outer and sums.lists(child, inode))
      is some(child) {
    named_below(sums, folders, inode, homes, child)
    prove every home in homes {
      if folders.encloses(child, home) { folders.encloses(outer, home) }
    } by {
      hierarchy.encloses_in_turn(folders, outer, child, home)
    }
  } else {
    prove sums.listing_subfolders(folders, outer, inode) == 0
  }
}

// If the tallies are right, a folder lists a file just when one of its names is in or below it.
pub proof fn listed_where_named(sums: Sums, folders: Hierarchy, inode: Inode, homes: [FolderId]) {
  require sums.tallies(folders, inode, homes)
  claim every outer: FolderId {
    sums.lists(outer, inode) == folders.encloses_any(outer, homes)
  } by {
    if sums.lists(outer, inode) { named_below(sums, folders, inode, homes, outer) }
    if homes.first_where(home => folders.encloses(outer, home)) is some(home) {
      listed_above(sums, folders, inode, homes, outer, home)
    }
  }
}

pub proof fn same_tallies(before: Sums, after: Sums, folders: Hierarchy, inode: Inode) {
  require every folder: FolderId { after.tally(folder, inode) == before.tally(folder, inode) }
  claim every folder: FolderId {
    after.own_names(folders, folder, inode) == before.own_names(folders, folder, inode)
  }
}

pub proof fn one_parent_changes(
  sums: Sums,
  before: Hierarchy,
  after: Hierarchy,
  id: FolderId,
  inode: Inode,
) {
  require after.differs_only_at(before, id)
  claim every folder: FolderId {
    sums.own_names(after, folder, inode)
        + one_if(after.above(id) == folder and sums.lists(id, inode))
      == sums.own_names(before, folder, inode)
        + one_if(before.above(id) == folder and sums.lists(id, inode))
  } by {
    one_term_differs(
      before.parents.keys(),
      after.parents.keys(),
      id,
      child => one_if(before.above(child) == folder and sums.lists(child, inode)),
      child => one_if(after.above(child) == folder and sums.lists(child, inode)),
    )
  }
}
