part of hierarchy

// The ranks, once those of `folders` that are within `moved` have been raised.
spec fn Hierarchy.raised_ranks(
  self,
  folders: [FolderId],
  moved: FolderId,
  steps: Int,
) -> SpecMap<FolderId, Rank> {
  claim every folder: FolderId {
    rank(result, folder)
      == @rank(folder)
        + if folders.has(folder) and @encloses(moved, folder) { max(steps, 0) } else { 0 }
  }

  last = folders.last() else return @ranks
  others = @raised_ranks(folders[..folders.size - 1], moved, steps)
  if not @encloses(moved, last) { return others }
  others.with_entry(last, Rank { value: @rank(last) + max(steps, 0) })
}

pub proof fn top_encloses_all(folders: Hierarchy, folder: FolderId) {
  require folders.parents.has(folder)
  decreases folders.rank(folder)
  claim folders.encloses(folders.top, folder)

  if folders.above(folder) is some(parent) { top_encloses_all(folders, parent) }
}

pub proof fn encloses_in_turn(
  folders: Hierarchy,
  outer: FolderId,
  middle: FolderId,
  inner: FolderId,
) {
  require folders.encloses(outer, middle), folders.encloses(middle, inner)
  decreases folders.rank(inner)
  claim folders.encloses(outer, inner)

  if inner != middle and folders.above(inner) is some(parent) {
    encloses_in_turn(folders, outer, middle, parent)
  }
}
