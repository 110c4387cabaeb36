// The histories of the files that are gone, under the folders that they were in.
//
// When a folder goes too, its account is kept under its name in its parent's. It counts against the
// nearest folder that's still there, until another folder takes that name and inherits it.
import ./history { History, Tick }
import ./tenancies { Mark, Tenant }
import ./usage { ByteCount }
import ./volume { FolderId }

// A removed folder gets a number, since its identity may be used again.
type Owner = present(FolderId) | removed(Int)

type Account {
  history: History = History {},
  removed_subfolders: Map<Text, Owner> = Map(),
  // No change in this account, or in one below it, is later than this.
  last_change: Tick = 0,
}

pub type Departed { accounts: Map<Owner, Account> = Map(), last_number: Int = 0 }
  claim every _, account in @accounts { account.is_dated() }

spec fn Account.is_dated(self) -> Bool {
  every first: Tick { first <= @last_change or @history.net(first) == 0 }
}

// The net change that all the accounts hold, from a tick on.
pub spec fn Departed.net(self, first: Tick) -> Int { net(@accounts, first) }

spec fn net(accounts: Map<Owner, Account>, first: Tick) -> Int {
  accounts.values().sum(account => account.history.net(first))
}

pub fn Departed.new() -> Departed { Departed {} }

// A file that came and went within a tick leaves nothing, so short-lived folders take no memory.
pub fn Departed.add_file(edit self, home: FolderId, history: History) {
  claim every first: Tick { @net(first) == (old self).net(first) + history.net(first) }

  last_change = history.last_change() else return
  edit account = @accounts.get_or_insert(:present(home), Account {})
  account.history.add_all(history)
  account.last_change = max(account.last_change, last_change)
}

// Passes on the account of a folder that had `name` in `parent` until `since`. Each part of it goes
// to the first folder to have had its name since then, or waits for one. `first_tenant` finds that
// folder, given a parent and a name.
pub fn Departed.remove_folder(
  edit self,
  folder: FolderId,
  parent: FolderId,
  name: Str,
  since: Mark,
  first_tenant: fn(FolderId, Str, Mark) -> Tenant?,
) {
  claim every first: Tick { @net(first) == (old self).net(first) }

  if @accounts.has(:present(folder)) {
    @pass_on(:present(folder), parent, name, since, first_tenant)
  }
}

// Passes on any account that was waiting for a folder to take this name, as one has at `now`.
pub fn Departed.reuse_name(
  edit self,
  parent: FolderId,
  name: Str,
  now: Mark,
  first_tenant: fn(FolderId, Str, Mark) -> Tenant?,
) {
  claim every first: Tick { @net(first) == (old self).net(first) }

  edit account = @accounts.get(:present(parent)) else return
  waiting = account.removed_subfolders.swap_remove(name) else return
  @pass_on(waiting, parent, name, now, first_tenant)
}

// This doesn't recurse, since anyone can nest folders to any depth.
fn Departed.pass_on(
  edit self,
  start: Owner,
  start_parent: FolderId,
  start_name: Str,
  start_since: Mark,
  first_tenant: fn(FolderId, Str, Mark) -> Tenant?,
) {
  claim every first: Tick { @net(first) == (old self).net(first) }

  var left: List<(Owner, Owner, Text, Mark)> = [
    (start, :present(start_parent), start_name, start_since),
  ]
  while left.pop() is some((owner, parent, name, since)) {
    invariant every first: Tick { net(@accounts, first) == (old self).net(first) }
    invariant every _, each in @accounts { each.is_dated() }

    tenant = if parent is :present(folder) { first_tenant(folder, name, since) } else { none }
    heir = if tenant is some(found) {
      Owner.present(found.folder)
    } else {
      @keep_under(parent, name, owner)
    }

    if heir == owner { continue }

    account = @accounts.swap_remove(owner) else panic("only an owner with an account is listed")
    edit inherited = @accounts.get_or_insert(heir, Account {})
    inherited.history.add_all(account.history)
    inherited.last_change = max(inherited.last_change, account.last_change)

    // What left the heir before it took this name was never in a removed subfolder's place.
    inner_since = max(since, tenant?.arrived else since)
    for inner_name, inner in account.removed_subfolders {
      left.push((inner, heir, inner_name, inner_since))
    }
  }
}

// Returns the owner whose account waits under the name, which is another if one was there first.
fn Departed.keep_under(edit self, parent: Owner, name: Str, owner: Owner) -> Owner {
  last_change = @accounts[owner].last_change
  @last_number += 1
  removed = if owner is :removed(_) { owner } else { Owner.removed(@last_number) }
  edit above = @accounts.get_or_insert(parent, Account {})
  above.last_change = max(above.last_change, last_change)
  above.removed_subfolders.get_or_insert(name, removed)
}

pub fn Departed.forget_before(edit self, first: Tick) {
  var expired = Set<Owner>()
  for owner, account in @accounts {
    if account.last_change < first { expired.add(owner) }
  }

  @accounts.retain((owner, _) => not expired.has(owner))
  for i in 0..@accounts.size {
    edit account = @accounts.value_at(i)
    account.history.forget_before(first)
    account.removed_subfolders.retain((_, owner) => not expired.has(owner))
  }
}

// The net growth that counts against each folder that's still there.
pub fn Departed.by_folder_since(self, first: Tick) -> Map<FolderId, ByteCount> {
  var growth = Map<FolderId, ByteCount>()
  for start, _ in @accounts {
    :present(folder) = start else continue
    var left: List<Owner> = [start], total = i128(0)
    while left.pop() is some(owner) {
      account = @accounts[owner]
      total += account.history.since(first)
      for _, inner in account.removed_subfolders { left.push(inner) }
    }

    growth[folder] = total
  }

  growth
}
