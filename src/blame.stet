// Picks the deepest folders that explain most of some growth.
import ./usage { ByteCount }

// A folder, and the net growth of all that's in it. `parent` is a position in the same list.
pub data Branch { parent: Size, growth: ByteCount }

// The part of a branch's growth that no deeper cause accounts for.
pub data Cause { branch: Size, growth: ByteCount }

// A folder is worth naming if it accounts for a tenth of the total.
pub fn is_significant(growth: ByteCount, total: ByteCount) -> Bool { growth * 10 >= total }

// The first branch is the whole, and each of the others comes after its parent. The causes are in
// order, with the largest first.
pub fn explain(branches: [Branch]) -> List<Cause> {
  require branches.size > 0 and branches[0].growth > 0
  require every i in 1..branches.size { branches[i].parent < i }

  // Nobody is blamed for more than they grew by, or for less than a tenth of the total.
  claim every cause in result {
    cause.branch < branches.size and 0 < cause.growth <= branches[cause.branch].growth
  }

  claim every cause in result { 10 * cause.growth >= branches[0].growth }

  // A short list explains over nine tenths of it.
  claim 10 * result.sum(cause => cause.growth) > 9 * branches[0].growth
  claim result.size <= 10

  largest(deepest_causes(branches), branches[0].growth)
}

// Works up from the leaves, so a folder is only a cause for what its subfolders leave unexplained.
// That's how a thousand small subfolders come to be named by their parent.
fn deepest_causes(branches: [Branch]) -> List<Cause> {
  require branches.size > 0 and branches[0].growth > 0
  require every i in 1..branches.size { branches[i].parent < i }
  claim every cause in result {
    cause.branch < branches.size
      and cause.growth <= branches[cause.branch].growth
      and 10 * cause.growth >= branches[0].growth
  }

  claim 10 * result.sum(cause => cause.growth) > 9 * branches[0].growth

  total = branches[0].growth
  var explained = List.filled(branches.size, i128(0)), causes = List<Cause>()
  for i in reverse 1..branches.size {
    invariant explained.size == branches.size and every amount in explained { amount >= 0 }
    invariant explained.sum() == causes.sum(cause => cause.growth)

    var amount = replace(edit explained[i], 0)
    rest = branches[i].growth - amount
    if is_significant(rest, total) {
      causes.push(Cause { branch: i, growth: rest })
      amount += rest
    }

    explained[branches[i].parent] += amount
  }

  rest = total - explained[0]
  if is_significant(rest, total) { causes.push(Cause { branch: 0, growth: rest }) }
  causes
}

// If other folders have shrunk, there may be many more causes than it takes to explain the total.
fn largest(take causes: List<Cause>, total: ByteCount) -> List<Cause> {
  require total > 0 and every cause in causes { 10 * cause.growth >= total }
  claim every cause in result { (old causes).has(cause) }
  claim result.size <= 10
  claim if 10 * (old causes).sum(cause => cause.growth) > 9 * total {
    10 * result.sum(cause => cause.growth) > 9 * total
  }

  causes.sort_by(cause => -cause.growth)
  var chosen = List<Cause>(), covered = i128(0)
  for at, cause in causes {
    invariant 10 * covered >= at * total and at <= 10

    if covered * 10 > total * 9 { break }
    chosen.push(cause)
    covered += cause.growth
  }

  chosen
}
