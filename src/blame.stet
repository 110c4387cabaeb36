// Picks the deepest folders that explain most of some growth.
part proofs/blame

import ./usage { ByteCount }

// A folder, and the net growth of all that's in it. `parent` is a position in the same list.
pub data Branch { parent: Size, growth: ByteCount }

// The part of a branch's growth that no deeper cause accounts for.
pub data Cause { branch: Size, growth: ByteCount }

// A folder is worth naming if it accounts for a tenth of the total.
pub fn is_significant(growth: ByteCount, total: ByteCount) -> Bool { growth * 10 >= total }

// True if `inner` is `outer`, or is somewhere below it.
spec fn is_within(branches: [Branch], inner: Int, outer: Int) -> Bool {
  decreases max(inner, 0)
  claim if result { outer <= inner }

  if inner == outer { return true }
  0 <= inner < branches.size
    and branches[inner].parent < inner
    and is_within(branches, branches[inner].parent, outer)
}

// The sum of the figures for a folder and for all those below it.
spec fn named_within(branches: [Branch], causes: [Cause], outer: Int) -> Int {
  causes.sum(cause => if is_within(branches, cause.branch, outer) { Int(cause.growth) } else { 0 })
}

// The first branch is the whole, and each of the others comes after its parent. The causes are in
// order, with the largest first.
pub fn explain(branches: [Branch]) -> List<Cause> {
  require branches.size > 0 and branches[0].growth > 0
  require every i in 1..branches.size { branches[i].parent < i }

  // Nobody is blamed for more than they grew by, or for less than a tenth of the total.
  claim every cause in result {
    cause.branch < branches.size and 0 < cause.growth <= branches[cause.branch].growth
  }

  claim every cause in result { 10 * cause.growth >= branches[0].growth }

  // A short list explains over nine tenths of it.
  claim 10 * result.sum(cause => cause.growth) > 9 * branches[0].growth
  claim result.size <= 10
  claim every at in 1..result.size { result[at - 1].growth >= result[at].growth }

  // Nothing is counted twice. No folder is named again, and its figure and those below it add up to
  // no more than it grew.
  claim every cause in result { result.count(other => other.branch == cause.branch) == 1 }
  claim every cause in result {
    named_within(branches, result, cause.branch) <= branches[cause.branch].growth
  }

  // They're the deepest. A folder's figure leaves out what any folder below it grew, but for under
  // a tenth of the total.
  claim every cause in result {
    every inner in cause.branch + 1..branches.size {
      if is_within(branches, inner, cause.branch) {
        10 * (cause.growth + branches[inner].growth - branches[cause.branch].growth)
          < branches[0].growth
      }
    }
  }

  var causes = deepest_causes(branches)
  spec found = causes
  causes.sort_by(cause => -cause.growth)
  named = enough_of(causes, branches[0].growth)
  prove every cause in named {
    named_within(branches, named, cause.branch) <= named_within(branches, found, cause.branch)
      and named.count(other => other.branch == cause.branch) == 1
  } by {
    fewer_name_less(branches, named, causes, cause.branch)
  }

  prove every cause in named {
    every inner in cause.branch + 1..branches.size {
      if is_within(branches, inner, cause.branch) {
        cause.growth + named_within(branches, found, inner)
          <= named_within(branches, found, cause.branch)
      }
    }
  } by {
    outer_names_more(branches, found, cause, inner)
  }

  named
}

// Works up from the leaves, so a folder is only a cause for what its subfolders leave unexplained.
// That's how a thousand small subfolders come to be named by their parent.
fn deepest_causes(branches: [Branch]) -> List<Cause> {
  require branches.size > 0 and branches[0].growth > 0
  require every i in 1..branches.size { branches[i].parent < i }
  claim every cause in result {
    cause.branch < branches.size
      and cause.growth <= branches[cause.branch].growth
      and 10 * cause.growth >= branches[0].growth
  }

  claim 10 * result.sum(cause => cause.growth) > 9 * branches[0].growth
  claim every cause in result { result.count(other => other.branch == cause.branch) == 1 }

  // A cause's figure is just what those below it leave, and no folder is left with a tenth.
  claim every cause in result {
    named_within(branches, result, cause.branch) == branches[cause.branch].growth
  }

  claim every outer in 0..branches.size {
    10 * (branches[outer].growth - named_within(branches, result, outer)) < branches[0].growth
  }

  total = branches[0].growth
  var explained = List.filled(branches.size, i128(0)), causes = List<Cause>()
  for i in reverse 1..branches.size {
    invariant explained.size == branches.size and every amount in explained { amount >= 0 }
    invariant explained.sum() == causes.sum(cause => cause.growth)
    invariant every cause in causes { i <= cause.branch < branches.size and cause.growth > 0 }
    invariant every cause in causes { causes.count(other => other.branch == cause.branch) == 1 }
    invariant every at in 0..i { explained[at] == passed_up(branches, causes, i, at) }
    invariant every cause in causes {
      named_within(branches, causes, cause.branch) == branches[cause.branch].growth
    }

    invariant every outer in i..branches.size {
      10 * (branches[outer].growth - named_within(branches, causes, outer)) < total
    }

    proof all_passed_up(branches, causes, i)
    var amount = replace(edit explained[i], 0)
    rest = branches[i].growth - amount
    if is_significant(rest, total) {
      causes.push(Cause { branch: i, growth: rest })
      amount += rest
    }

    prove amount == passed_up(branches, causes, i + 1, i)
    prove every at in 0..i { explained[at] == passed_up(branches, causes, i + 1, at) }
    prove every at in 0..i {
      passed_up(branches, causes, i, at)
        == passed_up(branches, causes, i + 1, at)
          + if at == branches[i].parent { amount } else { 0 }
    } by {
      pass_up_once(branches, causes, i, at)
    }

    explained[branches[i].parent] += amount
  }

  proof all_passed_up(branches, causes, 0)
  rest = total - explained[0]
  if is_significant(rest, total) { causes.push(Cause { branch: 0, growth: rest }) }
  causes
}

// If other folders have shrunk, there may be many more causes than it takes to explain the total.
fn enough_of(causes: [Cause], total: ByteCount) -> List<Cause> {
  require total > 0 and every cause in causes { 10 * cause.growth >= total }
  claim every cause in result { causes.has(cause) }
  claim result.size <= 10
  claim result.is_prefix_of(causes)
  claim if 10 * causes.sum(cause => cause.growth) > 9 * total {
    10 * result.sum(cause => cause.growth) > 9 * total
  }

  var chosen = List<Cause>(), covered = i128(0)
  for at, cause in causes {
    invariant 10 * covered >= at * total and at <= 10

    if covered * 10 > total * 9 { break }
    chosen.push(cause)
    covered += cause.growth
  }

  chosen
}
