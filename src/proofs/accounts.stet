part of accounts

proof fn kept_once(accounts: Accounts, owner: Owner) {
  claim if accounts.by_owner.get(owner) is some(account) {
    every other: Owner {
      account.removed_subfolders.values().count_of(other) == one_if(accounts.keeper(other) == owner)
    }
  }

  account = accounts.by_owner.get(owner) else return
  kept = account.removed_subfolders.values()
  prove kept.all_distinct(each => each)
  prove every other: Owner { kept.has(other) == (accounts.keeper(other) == owner) }
}

proof fn all_pruned(
  before: Map<Owner, Account>,
  after: Map<Owner, Account>,
  first: Tick,
  expired: Set<Owner>,
) {
  require after.size == before.size
  require every at in 0..before.size {
    after.key_at(at) == before.key_at(at)
      and after.value_at(at).is_pruned(before.value_at(at), first, expired)
  }

  claim every owner: Owner { after.has(owner) == before.has(owner) }
  claim every owner, account in after {
    before.get(owner) is some(was) and account.is_pruned(was, first, expired)
  }

  claim every tick: Tick {
    after.values().sum(account => account.history.net(tick))
      == before.values().sum(account => account.history.net(max(tick, first)))
  }

  prove after.keys() == before.keys()
}
