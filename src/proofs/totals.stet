part of totals

// What the sums count of a file in a subtree. One with several names goes by the tallies.
spec fn counted(
  folders: Hierarchy,
  files: Files,
  sums: Sums,
  outer: FolderId,
  inode: Inode,
  measure: Measure,
) -> Int {
  only_if(sums.lists(outer, inode), files.amount(inode, measure))
    + single_share(folders, files, outer, inode, measure)
}

proof fn counted_once(folders: Hierarchy, files: Files, sums: Sums, inode: Inode) {
  require sums.tallies(folders, inode, files.linked_homes(inode))
  claim every outer: FolderId {
    every measure: Measure {
      counted(folders, files, sums, outer, inode, measure)
        == share(folders, files, outer, inode, measure)
    }
  }

  listed_where_named(sums, folders, inode, files.linked_homes(inode))
}

proof fn top_has_all(folders: Hierarchy, files: Files, inode: Inode) {
  require every folder: FolderId {
    files.homes(inode).count_of(folder) == 0 or folders.parents.has(folder)
  }

  claim every measure: Measure {
    share(folders, files, folders.top, inode, measure) == files.amount(inode, measure)
  }

  if files.by_inode.get(inode) is some(file) { hierarchy.top_encloses_all(folders, file.home) }
}

// The totals stay right if they follow a change to one file.
proof fn file_changed(before: Totals, files: Files, sums: Sums, inode: Inode) {
  require files.differs_only_at(before.files, inode)
  require every folder: FolderId {
    files.homes(inode).count_of(folder) == 0 or before.folders.parents.has(folder)
  }

  require every folder: FolderId {
    every other: Inode {
      other == inode or sums.tally(folder, other) == before.sums.tally(folder, other)
    }
  }

  require sums.tallies(before.folders, inode, files.linked_homes(inode))
  require every outer: FolderId {
    every measure: Measure {
      sums.amount(outer, measure) - counted(before.folders, files, sums, outer, inode, measure)
        == before.sums.amount(outer, measure)
          - counted(before.folders, before.files, before.sums, outer, inode, measure)
    }
  }

  claim are_tallied(before.folders, files, sums)
  claim match_a_scan(before.folders, files, before.blocks, sums)
  claim every measure: Measure {
    sums.amount(before.folders.top, measure) - files.amount(inode, measure)
      == before.whole(measure) - before.files.amount(inode, measure)
  }

  folders = before.folders
  top_has_all(folders, files, inode)
  top_has_all(folders, before.files, inode)
  counted_once(folders, files, sums, inode)
  counted_once(folders, before.files, before.sums, inode)
  prove every other: Inode { sums.tallies(folders, other, files.linked_homes(other)) } by {
    if other != inode {
      prove before.sums.tallies(folders, other, before.files.linked_homes(other))
      same_tallies(before.sums, sums, folders, other)
    }
  }

  prove every outer: FolderId {
    every measure: Measure {
      sums.amount(outer, measure) == scan(folders, files, before.blocks, outer, measure)
    }
  } by {
    one_share_changes(folders, before.files, files, inode, outer, measure)
    prove before.sums.amount(outer, measure)
      == scan(folders, before.files, before.blocks, outer, measure)
  }
}

proof fn one_share_changes(
  folders: Hierarchy,
  before: Files,
  after: Files,
  inode: Inode,
  outer: FolderId,
  measure: Measure,
) {
  require after.differs_only_at(before, inode)
  claim scan_files(folders, after, outer, measure) - share(folders, after, outer, inode, measure)
    == scan_files(folders, before, outer, measure) - share(folders, before, outer, inode, measure)

  one_term_differs(
    after.by_inode.keys(),
    before.by_inode.keys(),
    inode,
    each => share(folders, after, outer, each, measure),
    each => share(folders, before, outer, each, measure),
  )
}

proof fn blocks_changed(
  folders: Hierarchy,
  before: Map<FolderId, Int>,
  after: Map<FolderId, Int>,
  folder: FolderId,
) {
  require every other: FolderId { other == folder or after.get(other) == before.get(other) }
  claim every outer: FolderId {
    scan_blocks(folders, after, outer)
      == scan_blocks(folders, before, outer) + only_if(
        folders.encloses(outer, folder),
        (after.get(folder) else 0) - (before.get(folder) else 0),
      )
  } by {
    one_term_differs(
      after.keys(),
      before.keys(),
      folder,
      each => only_if(folders.encloses(outer, each), after.get(each) else 0),
      each => only_if(folders.encloses(outer, each), before.get(each) else 0),
    )
  }
}

proof fn has_no_files(totals: Totals, folder: FolderId) {
  require totals.sums.amount(folder, :files) == 0
  claim every inode: Inode { not totals.files.homes(inode).has(folder) } by {
    prove scan_files(totals.folders, totals.files, folder, :files) == 0
    if totals.files.by_inode.has(inode) {
      prove totals.files.by_inode.keys().has(inode)
      prove share(totals.folders, totals.files, folder, inode, :files) == 0
    }
  }
}

// The totals stay right when an empty folder comes or goes.
proof fn leaf_changed(
  before: Totals,
  folders: Hierarchy,
  blocks: Map<FolderId, Int>,
  sums: Sums,
  leaf: FolderId,
) {
  require folders.differs_only_at(before.folders, leaf)
  require not folders.parents.has(leaf) or not before.folders.parents.has(leaf)
  require every inode: Inode { not before.files.homes(inode).has(leaf) }
  require (before.blocks.get(leaf) else 0) == 0 and not blocks.has(leaf)
  require every other: FolderId {
    other == leaf or blocks.get(other) == before.blocks.get(other)
  }

  require sums.only_empties(before.sums, leaf)
  claim are_tallied(folders, before.files, sums)
  claim match_a_scan(folders, before.files, blocks, sums)

  files = before.files
  hierarchy.leaf_encloses_nothing(before.folders, folders, leaf)
  prove every outer: FolderId {
    every inode: Inode {
      folders.encloses_any(outer, files.homes(inode))
        == before.folders.encloses_any(outer, files.homes(inode))
    }
  }

  prove every inode: Inode { not before.folders.encloses_any(leaf, files.homes(inode)) }
  prove every inode: Inode { sums.tallies(folders, inode, files.linked_homes(inode)) } by {
    listed_where_named(before.sums, before.folders, inode, files.linked_homes(inode))
    prove not before.sums.lists(leaf, inode)
    same_tallies(before.sums, sums, before.folders, inode)
    one_parent_changes(sums, before.folders, folders, leaf, inode)
  }

  prove every outer: FolderId {
    every measure: Measure {
      scan_files(folders, files, outer, measure)
        == scan_files(before.folders, files, outer, measure)
    }
  }

  prove every outer: FolderId {
    scan_blocks(folders, blocks, outer) == scan_blocks(before.folders, blocks, outer)
  }

  blocks_changed(before.folders, before.blocks, blocks, leaf)
  prove every measure: Measure { scan_files(folders, files, leaf, measure) == 0 }
  prove scan_blocks(folders, blocks, leaf) == 0
}

// What the files with several names add to a total, going by the tallies.
spec fn listed_amount(files: Files, sums: Sums, outer: FolderId, measure: Measure) -> Int {
  files.by_inode.keys()
    .sum(inode => only_if(sums.lists(outer, inode), files.amount(inode, measure)))
}

spec fn single_share(
  folders: Hierarchy,
  files: Files,
  outer: FolderId,
  inode: Inode,
  measure: Measure,
) -> Int {
  only_if(
    files.by_inode.get(inode) is some(file)
      and not files.other_homes.has(inode)
      and folders.encloses(outer, file.home),
    files.amount(inode, measure),
  )
}

// What the files with one name add to a total.
spec fn single_amount(folders: Hierarchy, files: Files, outer: FolderId, measure: Measure) -> Int {
  files.by_inode.keys().sum(inode => single_share(folders, files, outer, inode, measure))
}

proof fn single_or_listed(
  folders: Hierarchy,
  files: Files,
  sums: Sums,
  outer: FolderId,
  measure: Measure,
) {
  require are_tallied(folders, files, sums)
  claim scan_files(folders, files, outer, measure)
    == single_amount(folders, files, outer, measure) + listed_amount(files, sums, outer, measure)

  prove every inode in files.by_inode.keys() {
    share(folders, files, outer, inode, measure)
      == counted(folders, files, sums, outer, inode, measure)
  } by {
    counted_once(folders, files, sums, inode)
  }
}

proof fn one_file_relisted(files: Files, before: Sums, after: Sums, inode: Inode, used: Usage) {
  require files.by_inode.has(inode), after.only_relists(before, inode, used)
  require every measure: Measure { used.amount(measure) == files.amount(inode, measure) }
  claim every outer: FolderId {
    every measure: Measure {
      after.amount(outer, measure) - listed_amount(files, after, outer, measure)
        == before.amount(outer, measure) - listed_amount(files, before, outer, measure)
    }
  } by {
    one_term_differs(
      files.by_inode.keys(),
      files.by_inode.keys(),
      inode,
      each => only_if(after.lists(outer, each), files.amount(each, measure)),
      each => only_if(before.lists(outer, each), files.amount(each, measure)),
    )
  }
}

proof fn listed_in_any_order(files: Files, sums: Sums, outer: FolderId, inodes: [Inode]) {
  require inodes.all_distinct(inode => inode)
  require every inode: Inode { inodes.has(inode) == sums.lists(outer, inode) }
  claim every measure: Measure {
    inodes.sum(inode => files.amount(inode, measure)) == listed_amount(files, sums, outer, measure)
  } by {
    same_terms(
      inodes,
      files.by_inode.keys(),
      inode => files.amount(inode, measure),
      inode => only_if(sums.lists(outer, inode), files.amount(inode, measure)),
    )
  }
}

// What `outer` gains if `amount` goes from one folder to another.
spec fn gain(
  folders: Hierarchy,
  outer: FolderId,
  from: FolderId,
  to: FolderId,
  amount: Int,
) -> Int {
  only_if(folders.encloses(outer, to), amount) - only_if(folders.encloses(outer, from), amount)
}

proof fn singles_moved(
  before: Totals,
  folders: Hierarchy,
  moved: FolderId,
  from: FolderId,
  to: FolderId,
  outer: FolderId,
  measure: Measure,
) {
  require folders.is_after_move(before.folders, moved, from, to)
  claim single_amount(folders, before.files, outer, measure)
    == single_amount(before.folders, before.files, outer, measure) + gain(
      before.folders,
      outer,
      from,
      to,
      single_amount(before.folders, before.files, moved, measure),
    )

  claim scan_blocks(folders, before.blocks, outer)
    == scan_blocks(before.folders, before.blocks, outer)
      + gain(before.folders, outer, from, to, scan_blocks(before.folders, before.blocks, moved))

  prove every inner: FolderId {
    one_if(folders.encloses(outer, inner))
      == one_if(before.folders.encloses(outer, inner))
        + gain(before.folders, outer, from, to, one_if(before.folders.encloses(moved, inner)))
  } by {
    hierarchy.enclosed_after_move(before.folders, folders, moved, from, to, outer, inner)
  }
}

// The totals stay right if a folder's tallies, and the rest of its total, move with it.
proof fn folder_moved(
  before: Totals,
  folders: Hierarchy,
  sums: Sums,
  moved: FolderId,
  from: FolderId,
  to: FolderId,
) {
  require folders.is_after_move(before.folders, moved, from, to)
  require every inode: Inode { sums.lists(moved, inode) == before.sums.lists(moved, inode) }
  require every inode: Inode {
    every folder: FolderId {
      sums.own_names(before.folders, folder, inode)
        == before.sums.own_names(before.folders, folder, inode)
          + only_if(before.sums.lists(moved, inode), one_if(folder == to) - one_if(folder == from))
    }
  }

  require every outer: FolderId {
    every measure: Measure {
      sums.amount(outer, measure) - listed_amount(before.files, sums, outer, measure)
        == before.sums.amount(outer, measure)
          - listed_amount(before.files, before.sums, outer, measure)
          + gain(
            before.folders,
            outer,
            from,
            to,
            before.sums.amount(moved, measure)
              - listed_amount(before.files, before.sums, moved, measure),
          )
    }
  }

  claim are_tallied(folders, before.files, sums)
  claim match_a_scan(folders, before.files, before.blocks, sums)

  files = before.files
  prove every inode: Inode { sums.tallies(folders, inode, files.linked_homes(inode)) } by {
    one_parent_changes(sums, before.folders, folders, moved, inode)
  }

  prove every outer: FolderId {
    every measure: Measure {
      sums.amount(outer, measure) == scan(folders, files, before.blocks, outer, measure)
    }
  } by {
    single_or_listed(folders, files, sums, outer, measure)
    single_or_listed(before.folders, files, before.sums, outer, measure)
    single_or_listed(before.folders, files, before.sums, moved, measure)
    singles_moved(before, folders, moved, from, to, outer, measure)
  }
}

proof fn same_listings(files: Files, before: Sums, after: Sums) {
  require identical(before.linked, after.linked)
  claim every outer: FolderId {
    every measure: Measure {
      listed_amount(files, after, outer, measure) == listed_amount(files, before, outer, measure)
    }
  }
}

proof fn whole_is_everything(totals: Totals) {
  claim every measure: Measure {
    totals.whole(measure)
      == totals.files.by_inode.keys().sum(inode => totals.files.amount(inode, measure)) + only_if(
        measure == :in_folders,
        512 * totals.blocks.keys().sum(folder => totals.blocks.get(folder) else 0),
      )
  } by {
    prove totals.whole(measure)
      == scan(totals.folders, totals.files, totals.blocks, totals.folders.top, measure)
    prove every inode in totals.files.by_inode.keys() {
      share(totals.folders, totals.files, totals.folders.top, inode, measure)
        == totals.files.amount(inode, measure)
    } by {
      top_has_all(totals.folders, totals.files, inode)
    }
  }

  prove every folder in totals.blocks.keys() {
    totals.folders.encloses(totals.folders.top, folder)
  } by {
    hierarchy.top_encloses_all(totals.folders, folder)
  }
}
