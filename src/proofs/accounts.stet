part of accounts

proof fn kept_once(accounts: Accounts, owner: Owner) {
  claim if accounts.by_owner.get(owner) is some(account) {
    every other: Owner {
      account.removed_subfolders.values().count_of(other) == one_if(accounts.keeper(other) == owner)
    }
  }

  account = accounts.by_owner.get(owner) else return
  kept = account.removed_subfolders.values()
  prove every other: Owner { kept.has(other) == (accounts.keeper(other) == owner) }
}

proof fn all_pruned(
  before: Map<Owner, Account>,
  after: Map<Owner, Account>,
  first: Step,
  expired: Set<Owner>,
) {
  require after.size == before.size
  require every at in 0..before.size {
    after.key_at(at) == before.key_at(at)
      and after.value_at(at).is_pruned(before.value_at(at), first, expired)
  }

  claim every owner: Owner { after.has(owner) == before.has(owner) }
  claim every owner, account in after {
    before.get(owner) is some(was) and account.is_pruned(was, first, expired)
  }

  claim every step: Step {
    after.values().sum(account => account.history.net(step))
      == before.values().sum(account => account.history.net(max(step, first)))
  }
}

spec fn Accounts.own_net(self, owner: Owner, first: Step) -> Int {
  if @by_owner.get(owner) is some(account) { account.history.net(first) } else { 0 }
}

spec fn Accounts.net_of(self, owners: [Owner], first: Step) -> Int {
  owners.sum(owner => @own_net(owner, first))
}

// How many more times an account has been visited than the one that it's kept under.
spec fn Accounts.extra_visits(self, visited: [Owner], owner: Owner) -> Int {
  visited.count_of(owner) - if @keeper(owner) is some(above) { visited.count_of(above) } else { 0 }
}

spec fn Accounts.height(self, owner: Owner) -> Int {
  if @by_owner.get(owner) is some(account) { account.height.value } else { 0 }
}

spec fn Accounts.height_limit(self) -> Int {
  claim every owner in @by_owner.keys() { @height(owner) <= result }

  @by_owner.keys().sum(owner => max(@height(owner), 0))
}

// True if there has been one walk down from each folder that's still there.
spec fn Accounts.is_walked(self, visited: [Owner]) -> Bool {
  every owner: Owner {
    not @is_loose(owner)
      and @extra_visits(visited, owner) == one_if(owner is :present(_) and @by_owner.has(owner))
  }
}

proof fn visited_once(accounts: Accounts, visited: [Owner], owner: Owner) {
  require accounts.is_walked(visited)
  decreases max(accounts.height_limit() - accounts.height(owner), 0)
  claim visited.count_of(owner) == one_if(accounts.by_owner.has(owner))

  if accounts.keeper(owner) is some(above) { visited_once(accounts, visited, above) }
}

proof fn all_visited_once(accounts: Accounts, visited: [Owner], first: Step) {
  require accounts.is_walked(visited)
  claim accounts.net_of(visited, first) == accounts.net(first)

  owners = accounts.by_owner.keys()
  prove every owner: Owner { visited.count_of(owner) == owners.count_of(owner) } by {
    visited_once(accounts, visited, owner)
  }

  prove is_permutation(visited, owners)
  prove accounts.net_of(visited, first) == accounts.net_of(owners, first)
}
