// The names that hard-linked files have lately lost.
//
// Losing one of several names frees nothing. But if the file then loses the rest, its removal
// counts in each folder that had a name for it, just as its growth did.
import ./accounts { Site }
import ./history { History, Step, forget_each_before }
import ./volume { Inode }

pub data LostName { site: Site, step: Step }

// Of the files that are still there.
pub type Links {
  lost: Map<Inode, List<LostName>> = Map(),
  // How many of the names that a file is counted under it has been moved from.
  moves: Map<Inode, Int> = Map(),
}

pub fn Links.new() -> Links { Links {} }

// Call this when a file has turned up under another name. It has been moved there if it would
// otherwise have more names than links.
pub fn Links.gain(edit self, inode: Inode, names: Int, links: Int) {
  if names - (@moves.get(inode) else 0) > links { @moves.increment(inode) }
}

// Call this when a file loses a name. Returns true if that only completes a move.
pub fn Links.end_move(edit self, inode: Inode) -> Bool {
  left = (@moves.swap_remove(inode) else return false) - 1
  if left > 0 { @moves[inode] = left }
  true
}

pub fn Links.lose(edit self, inode: Inode, name: LostName) {
  edit names = @lost.get_or_insert(inode, [])
  if names.last() != name { names.push(name) }
}

// Returns the names that the file had lost.
pub fn Links.forget(edit self, inode: Inode) -> List<LostName> {
  @moves.swap_remove(inode)
  @lost.swap_remove(inode) else []
}

pub fn Links.forget_before(edit self, first: Step) {
  for _, edit names in @lost { names.retain(name => name.step >= first) }
  @lost.retain((_, names) => not names.is_empty())
}

// The histories of the files that are gone, by the names that they lost, the last one last.
pub type LinkedRemovals { pub readonly by_names: Map<List<LostName>, History> = Map() }

pub spec fn LinkedRemovals.net(self, first: Step) -> Int {
  @by_names.values().sum(history => history.net(first))
}

pub fn LinkedRemovals.new() -> LinkedRemovals { LinkedRemovals {} }

pub fn LinkedRemovals.add(edit self, take names: List<LostName>, history: History) {
  claim every first: Step { @net(first) == (old self).net(first) + history.net(first) }

  @by_names.get_or_insert(names, History {}).add_all(history)
}

pub fn LinkedRemovals.mark_logged(edit self, names: [LostName], first: Step) {
  claim every step: Step { @net(step) == (old self).net(step) }

  @by_names[names].mark_logged(first)
}

pub fn LinkedRemovals.forget_before(edit self, first: Step) {
  claim every step: Step { @net(step) == (old self).net(max(step, first)) }

  forget_each_before(edit @by_names, first)
}
