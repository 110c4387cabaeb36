part of departed

// True if each of these is a folder that's still there, or is kept under another of them.
spec fn are_settled(accounts: Accounts, heirs: [Owner]) -> Bool {
  every heir in heirs {
    heir is :present(_) or (accounts.keeper(heir) is some(above) and heirs.has(above))
  }
}

spec fn can_pass(accounts: Accounts, bequest: Bequest, heirs: [Owner]) -> Bool {
  heirs.has(bequest.parent)
    and (bequest.parent is :present(_) or accounts.covers(bequest.parent, bequest.owner))
}

// True if `left` has each loose account once, and a settled parent for it. Only the first bequest
// of all can be from a folder that has no number yet.
spec fn are_left(accounts: Accounts, left: [Bequest], heirs: [Owner]) -> Bool {
  are_settled(accounts, heirs)
    and (every each in left { can_pass(accounts, each, heirs) })
    and (every each in left {
      accounts.is_loose(each.owner)
        or (each.owner is :present(_) and left.size == 1 and not heirs.has(each.owner))
    })
    and every owner: Owner {
      owner is :present(_)
        or left.map(each => each.owner).count_of(owner) == one_if(accounts.is_loose(owner))
    }
}

proof fn last_is_apart(accounts: Accounts, left: [Bequest], last: Bequest, heirs: [Owner]) {
  require are_left(accounts, left + [last], heirs)
  claim can_pass(accounts, last, heirs) and not heirs.has(last.owner)
  claim last.owner is :present(_) or accounts.is_loose(last.owner)
  claim every owner: Owner {
    owner is :present(_)
      or left.map(each => each.owner).count_of(owner)
        == one_if(accounts.is_loose(owner) and owner != last.owner)
  }

  claim every each in left {
    can_pass(accounts, each, heirs) and accounts.is_loose(each.owner) and each.owner != last.owner
  }
}
