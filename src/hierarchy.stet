// Which folder is in which.
part proofs/hierarchy

import ./proofs/summing { one_if, only_if }
import ./volume { FolderId }

spec data Rank { value: Int }

pub type Hierarchy {
  pub readonly top: FolderId,
  pub readonly parents: Map<FolderId, FolderId?>,
  subfolder_counts: Map<FolderId, Int>,
  ranks: ProofOnly<SpecMap<FolderId, Rank>> = proof_only(SpecMap<FolderId, Rank>()),
}
  // Every folder but the top is in another, whose rank is lower. So none is inside itself.
  claim @parents.has(@top)
  claim every folder, parent in @parents { (parent is none) == (folder == @top) }
  claim every folder, parent in @parents {
    if parent is some(above) {
      @parents.has(above) and rank(@ranks, above) < rank(@ranks, folder)
    }
  }
  claim every folder, _ in @parents { @subfolder_counts.has(folder) }
  claim every folder: FolderId {
    (@subfolder_counts.get(folder) else 0) == @parents.values().count(parent => parent == folder)
  }

spec fn rank(ranks: SpecMap<FolderId, Rank>, folder: FolderId) -> Int {
  if ranks.get(folder) is some(found) { max(found.value, 0) } else { 0 }
}

pub spec fn Hierarchy.rank(self, folder: FolderId) -> Int { rank(@ranks, folder) }

pub spec fn Hierarchy.above(self, folder: FolderId) -> FolderId? {
  if @parents.get(folder) is some(parent) { parent } else { none }
}

// True if `inner` is `outer`, or is somewhere below it.
pub spec fn Hierarchy.encloses(self, outer: FolderId, inner: FolderId) -> Bool {
  decreases @rank(inner)
  claim if result and inner != outer { @rank(outer) < @rank(inner) and @parents.has(outer) }

  inner == outer or (@above(inner) is some(parent) and @encloses(outer, parent))
}

pub spec fn Hierarchy.encloses_any(self, outer: FolderId, folders: [FolderId]) -> Bool {
  any folder in folders { @encloses(outer, folder) }
}

pub fn Hierarchy.new(top: FolderId) -> Hierarchy {
  claim result.top == top and result.parents.keys() == [top]

  var parents = Map<FolderId, FolderId?>(), subfolder_counts = Map<FolderId, Int>()
  parents[top] = none
  subfolder_counts[top] = 0
  Hierarchy { top, parents, subfolder_counts }
}

pub fn Hierarchy.is_within(self, folder: FolderId, outer: FolderId) -> Bool {
  claim result == @encloses(outer, folder)

  var next: FolderId? = folder
  while next is some(id) {
    invariant @encloses(outer, folder) == (next is some(at) and @encloses(outer, at))

    if id == outer { return true }
    next = @parents[id]
  }

  false
}

// True if every folder but this one is where it was.
pub spec fn Hierarchy.differs_only_at(self, before: Hierarchy, folder: FolderId) -> Bool {
  @top == before.top and every other: FolderId {
    other == folder or @parents.get(other) == before.parents.get(other)
  }
}

pub fn Hierarchy.add(edit self, folder: FolderId, parent: FolderId) {
  require @parents.has(parent) and not @parents.has(folder)
  claim @above(folder) == parent and @differs_only_at(old self, folder)

  @parents[folder] = parent
  @subfolder_counts[folder] = 0
  @subfolder_counts[parent] += 1
  @ranks = proof_only(@ranks.with_entry(folder, Rank { value: rank(@ranks, parent) + 1 }))
}

pub fn Hierarchy.remove(edit self, folder: FolderId) {
  claim not @parents.has(folder) and @differs_only_at(old self, folder)

  parent = @parents[folder] else panic("the top is never removed")
  if @subfolder_counts[folder] != 0 { panic("a folder's subfolders are removed first") }
  @parents.swap_remove(folder)
  @subfolder_counts.swap_remove(folder)
  @subfolder_counts[parent] -= 1
}

pub fn Hierarchy.move(edit self, folder: FolderId, parent: FolderId) {
  require @parents.has(parent)
  proved require not @encloses(folder, parent)
  claim @above(folder) == parent and @differs_only_at(old self, folder)

  old_parent = @parents[folder] else panic("the top is never inside another folder")
  @ranks = proof_only(@raised_ranks(@parents.keys(), folder, @rank(parent) + 1))
  @parents[folder] = parent
  @subfolder_counts[old_parent] -= 1
  @subfolder_counts[parent] += 1
}
