part of blame

// The nearest branch at or above this one that comes before `end`.
spec fn lifted(branches: [Branch], branch: Int, end: Int) -> Int {
  decreases max(branch, 0)

  if branch < end or not 0 <= branch < branches.size or branches[branch].parent >= branch {
    return branch
  }

  lifted(branches, branches[branch].parent, end)
}

// What has reached `at`, once the branches from `end` on have passed their figures to their
// parents.
spec fn passed_up(branches: [Branch], causes: [Cause], end: Int, at: Int) -> Int {
  causes.sum(cause => if lifted(branches, cause.branch, end) == at { Int(cause.growth) } else { 0 })
}

proof fn lifted_is_within(branches: [Branch], branch: Int, outer: Int) {
  claim (lifted(branches, branch, outer + 1) == outer) == is_within(branches, branch, outer)
}

proof fn all_passed_up(branches: [Branch], causes: [Cause], outer: Int) {
  claim passed_up(branches, causes, outer + 1, outer) == named_within(branches, causes, outer)

  prove every cause in causes {
    (lifted(branches, cause.branch, outer + 1) == outer) == is_within(branches, cause.branch, outer)
  } by {
    lifted_is_within(branches, cause.branch, outer)
  }
}

proof fn lift_once(branches: [Branch], branch: Int, end: Int) {
  require 0 < end < branches.size and branches[end].parent < end
  claim lifted(branches, branch, end)
    == if lifted(branches, branch, end + 1) == end {
      Int(branches[end].parent)
    } else {
      lifted(branches, branch, end + 1)
    }
}

proof fn pass_up_once(branches: [Branch], causes: [Cause], end: Int, at: Int) {
  require 0 <= at < end < branches.size and branches[end].parent < end
  claim passed_up(branches, causes, end, at)
    == passed_up(branches, causes, end + 1, at)
      + if at == branches[end].parent { passed_up(branches, causes, end + 1, end) } else { 0 }

  if causes.last() is some(last) {
    lift_once(branches, last.branch, end)
    pass_up_once(branches, causes[..causes.size - 1], end, at)
  }
}

proof fn fewer_name_less(branches: [Branch], fewer: [Cause], causes: [Cause], outer: Int) {
  require fewer.is_prefix_of(causes), every cause in causes { cause.growth > 0 }
  claim named_within(branches, fewer, outer) <= named_within(branches, causes, outer)
  claim fewer.count(cause => cause.branch == outer) <= causes.count(cause => cause.branch == outer)
}

proof fn within_within(branches: [Branch], inner: Int, middle: Int, outer: Int) {
  require is_within(branches, inner, middle), is_within(branches, middle, outer)
  claim is_within(branches, inner, outer)
}

proof fn outer_names_more(branches: [Branch], causes: [Cause], outer: Cause, inner: Int) {
  require every cause in causes { cause.growth > 0 }
  require outer.branch < inner and is_within(branches, inner, outer.branch)
  claim named_within(branches, causes, inner)
      + (if causes.has(outer) { Int(outer.growth) } else { 0 })
    <= named_within(branches, causes, outer.branch)

  if causes.last() is some(last) {
    if is_within(branches, last.branch, inner) {
      within_within(branches, last.branch, inner, outer.branch)
    }

    outer_names_more(branches, causes[..causes.size - 1], outer, inner)
  }
}
