part of hierarchy

// The ranks, once those of `folders` that are within `moved` have been raised.
spec fn Hierarchy.raised_ranks(
  self,
  folders: [FolderId],
  moved: FolderId,
  rise: Int,
) -> SpecMap<FolderId, Rank> {
  claim every folder: FolderId {
    rank(result, folder)
      == @rank(folder)
        + if folders.has(folder) and @encloses(moved, folder) { max(rise, 0) } else { 0 }
  }

  last = folders.last() else return @ranks
  others = @raised_ranks(folders[..folders.size - 1], moved, rise)
  if not @encloses(moved, last) { return others }
  others.with_entry(last, Rank { value: @rank(last) + max(rise, 0) })
}

pub proof fn top_encloses_all(folders: Hierarchy, folder: FolderId) {
  require folders.parents.has(folder)
  decreases folders.rank(folder)
  claim folders.encloses(folders.top, folder)

  if folders.above(folder) is some(parent) { top_encloses_all(folders, parent) }
}

pub proof fn encloses_in_turn(
  folders: Hierarchy,
  outer: FolderId,
  middle: FolderId,
  inner: FolderId,
) {
  require folders.encloses(outer, middle), folders.encloses(middle, inner)
  decreases folders.rank(inner)
  claim folders.encloses(outer, inner)

  if inner != middle and folders.above(inner) is some(parent) {
    encloses_in_turn(folders, outer, middle, parent)
  }
}

proof fn encloses_apart_from(
  before: Hierarchy,
  after: Hierarchy,
  leaf: FolderId,
  outer: FolderId,
  inner: FolderId,
) {
  require after.differs_only_at(before, leaf), inner != leaf
  require not after.parents.has(leaf) or not before.parents.has(leaf)
  decreases before.rank(inner)
  claim after.encloses(outer, inner) == before.encloses(outer, inner)

  if before.above(inner) is some(parent) { encloses_apart_from(before, after, leaf, outer, parent) }
}

// A folder that has just been added or removed has no other inside it, and moves no other.
pub proof fn leaf_encloses_nothing(before: Hierarchy, after: Hierarchy, leaf: FolderId) {
  require after.differs_only_at(before, leaf)
  require not after.parents.has(leaf) or not before.parents.has(leaf)
  claim every outer: FolderId {
    every inner: FolderId {
      inner == leaf
        or (after.encloses(outer, inner) == before.encloses(outer, inner)
          and not (outer == leaf and before.encloses(outer, inner)))
    }
  } by {
    if inner != leaf { encloses_apart_from(before, after, leaf, outer, inner) }
  }
}

pub spec fn Hierarchy.is_after_move(
  self,
  before: Hierarchy,
  moved: FolderId,
  from: FolderId,
  to: FolderId,
) -> Bool {
  @differs_only_at(before, moved)
    and before.above(moved) == from
    and @above(moved) == to
    and not before.encloses(moved, to)
}

pub proof fn enclosed_after_move(
  before: Hierarchy,
  after: Hierarchy,
  moved: FolderId,
  from: FolderId,
  to: FolderId,
  outer: FolderId,
  inner: FolderId,
) {
  require after.is_after_move(before, moved, from, to)
  decreases after.rank(inner)
  claim one_if(after.encloses(outer, inner))
    == one_if(before.encloses(outer, inner)) + only_if(
      before.encloses(moved, inner),
      one_if(before.encloses(outer, to)) - one_if(before.encloses(outer, from)),
    )

  if after.above(inner) is some(parent) {
    enclosed_after_move(before, after, moved, from, to, outer, parent)
  }
}
