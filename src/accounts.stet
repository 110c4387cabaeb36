// A history of removed files for each folder. A removed folder's is kept under its parent's.
part proofs/accounts

import ./history { Entry, History, Step }
import ./proofs/summing { one_if, only_if }
import ./usage { ByteCount }
import ./volume { FolderId }

// A removed folder gets a number, since its identity may be used again.
pub type Owner = present(FolderId) | removed(Int)

// Marks an account, and stays with its history when that's passed on.
pub type Site = Int

spec data Height { value: Int }

pub type Account {
  history: History = History {},
  removed_subfolders: Map<Text, Owner> = Map(),
  sites: Map<Site, Step> = Map(),  // with when each was last asked for
  // No change in this account, or in one below it, is later than this.
  last_change: Step = 0,
  // In a draft, the accounts that have been merged into this one.
  merged: List<Owner> = [],
  // Where it was last kept.
  place: ProofOnly<(Owner, Text)?> = proof_only(none),
  // It's above that of each account below it, so none is kept under itself.
  height: ProofOnly<Height> = proof_only(Height { value: 0 }),
}

pub type Accounts {
  pub readonly by_owner: Map<Owner, Account> = Map(),
  last_number: Int = 0,
  last_site: Site = 0,
  is_draft: Bool = false,
}
  claim every _, account in @by_owner { account.is_dated() }
  claim every owner, _ in @by_owner {
    if owner is :removed(number) { number <= @last_number }
  }
  claim every owner, account in @by_owner {
    every name, inner in account.removed_subfolders {
      inner is :removed(_)
        and @by_owner.get(inner) is some(kept)
        and kept.place == (owner, name)
        and account.covers(kept)
    }
  }

spec fn Account.is_dated(self) -> Bool {
  every first: Step { first <= @last_change or @history.net(first) == 0 }
}

spec fn Account.covers(self, inner: Account) -> Bool {
  inner.last_change <= @last_change and inner.height.value < @height.value
}

// The net change that all the accounts hold, from a step on.
pub spec fn Accounts.net(self, first: Step) -> Int {
  @by_owner.values().sum(account => account.history.net(first))
}

// The owner of the account that this one is kept under.
pub spec fn Accounts.keeper(self, owner: Owner) -> Owner? {
  account = try @by_owner.get(owner)
  (parent, name) = try account.place
  above = try @by_owner.get(parent)
  if above.removed_subfolders.get(name) == owner { parent } else { none }
}

// True of a removed folder's account that's kept under no other, and so counts against no folder.
pub spec fn Accounts.is_loose(self, owner: Owner) -> Bool {
  owner is :removed(_) and @by_owner.has(owner) and @keeper(owner) is none
}

pub spec fn Accounts.covers(self, outer: Owner, inner: Owner) -> Bool {
  @by_owner.get(outer) is some(above)
    and @by_owner.get(inner) is some(account)
    and above.covers(account)
}

// True if the loose accounts still fit under those that they did, apart from this owner's.
pub spec fn Accounts.still_covers(self, before: Accounts, owner: Owner) -> Bool {
  every outer: Owner {
    every inner: Owner {
      if before.covers(outer, inner)
          and before.is_loose(inner)
          and outer != owner
          and inner != owner {
        @covers(outer, inner)
      }
    }
  }
}

pub fn Accounts.new() -> Accounts { Accounts {} }

// A copy on which to try passing accounts on. It remembers which went where.
pub fn Accounts.draft(self) -> Accounts { Accounts { ..self, is_draft: true } }

// A file that came and went within a step leaves nothing, so short-lived folders take no memory.
pub fn Accounts.add(edit self, home: FolderId, history: History) {
  claim every first: Step { @net(first) == (old self).net(first) + history.net(first) }
  claim every other: Owner { @is_loose(other) == (old self).is_loose(other) }

  last_change = history.last_change() else return
  edit account = @by_owner.get_or_insert(:present(home), Account {})
  account.history.add_all(history)
  account.last_change = max(account.last_change, last_change)
}

// Returns a site of the folder's account, which is kept for as long as a change in this step is.
pub fn Accounts.site(edit self, folder: FolderId, now: Step) -> Site {
  claim every first: Step { @net(first) == (old self).net(first) }
  claim every other: Owner { @is_loose(other) == (old self).is_loose(other) }

  edit account = @by_owner.get_or_insert(:present(folder), Account {})
  if account.sites.is_empty() { @last_site += 1 }
  site = if account.sites.is_empty() { @last_site } else { account.sites.key_at(0) }
  account.sites[site] = now
  account.last_change = max(account.last_change, now)
  site
}

// The folder that each site counts against now.
pub fn Accounts.site_folders(self) -> Map<Site, FolderId> {
  var folders = Map<Site, FolderId>()
  for owner, account in @by_owner {
    :present(folder) = owner else continue
    for each in @kept_under(account) + [owner] {
      for site, _ in @by_owner[each].sites { folders[site] = folder }
    }
  }

  folders
}

// Takes out any account that's kept under the name.
pub fn Accounts.loosen(edit self, parent: FolderId, name: Str) -> Owner? {
  claim every first: Step { @net(first) == (old self).net(first) }
  claim every other: Owner {
    @is_loose(other) == ((old self).is_loose(other) or result == other)
  }

  edit account = @by_owner.get(:present(parent)) else return none
  account.removed_subfolders.swap_remove(name)
}

// Returns the owner whose account waits under the name, which is another if one was there first, or
// if this one has no number yet.
pub fn Accounts.keep_under(edit self, parent: Owner, name: Str, owner: Owner) -> Owner {
  proved require owner != parent and (owner is :present(_) or @is_loose(owner))
  proved require parent is :present(_) or @covers(parent, owner)
  claim every first: Step { @net(first) == (old self).net(first) }
  claim result is :removed(_) and @keeper(result) == parent and @covers(parent, owner)
  claim every other: Owner {
    if (old self).keeper(other) is some(above) { @keeper(other) == above }
  }

  claim every other: Owner {
    @is_loose(other) == ((old self).is_loose(other) and not (other == owner and result == owner))
  }

  claim @still_covers(old self, owner)

  last_change = @by_owner[owner].last_change
  spec height = @by_owner[owner].height.value
  edit above = @by_owner.get_or_insert(parent, Account {})
  above.last_change = max(above.last_change, last_change)
  above.height = proof_only(Height { value: max(above.height.value, height + 1) })
  if above.removed_subfolders.get(name) is some(earlier) { return earlier }

  @last_number += 1
  removed = if owner is :removed(_) { owner } else { Owner.removed(@last_number) }
  above.removed_subfolders[name] = removed
  edit kept = @by_owner.get_or_insert(removed, Account {
    last_change,
    height: proof_only(Height { value: height }),
  })

  kept.place = proof_only((parent, name))
  removed
}

// Closes an account, and adds its history to the heir's. Returns those that were kept under it.
pub fn Accounts.merge(edit self, owner: Owner, heir: Owner) -> Map<Text, Owner> {
  proved require owner != heir and (owner is :present(_) or @is_loose(owner))
  proved require heir is :present(_)
    or (@keeper(heir) is some(parent) and parent != owner and @covers(parent, owner))
  claim every first: Step { @net(first) == (old self).net(first) }
  claim every other: Owner {
    result.values().count_of(other) == one_if((old self).keeper(other) == owner)
  }

  claim every _, inner in result { @covers(heir, inner) }
  claim every other: Owner {
    @keeper(other)
      == if (old self).keeper(other) == owner { none } else { (old self).keeper(other) }
  }

  claim every other: Owner {
    @is_loose(other)
      == (((old self).is_loose(other) and other != owner) or (old self).keeper(other) == owner)
  }

  claim @still_covers(old self, owner)

  proof kept_once(self, owner)
  account = @by_owner.swap_remove(owner) else panic("only an owner with an account is listed")
  edit inherited = @by_owner.get_or_insert(heir, Account {})
  inherited.history.add_all(account.history)
  add_sites(edit inherited.sites, account.sites)
  inherited.last_change = max(inherited.last_change, account.last_change)
  inherited.height = proof_only(Height { value: max(inherited.height.value, account.height.value) })
  if @is_draft { inherited.merged.extend(account.merged + [owner]) }
  account.removed_subfolders
}

fn add_sites(edit sites: Map<Site, Step>, more: Map<Site, Step>) {
  for site, step in more { sites[site] = step }
}

pub fn Accounts.forget_before(edit self, first: Step) {
  claim every step: Step { @net(step) == (old self).net(max(step, first)) }
  claim every other: Owner {
    if @is_loose(other) { (old self).is_loose(other) }
  }

  var expired = Set<Owner>()
  for owner, account in @by_owner {
    invariant every other: Owner {
      expired.has(other)
        == (not _rest.has(other)
          and @by_owner.get(other) is some(each)
          and each.last_change < first)
    }

    if account.last_change < first { expired.add(owner) }
  }

  @by_owner.retain((_, account) => account.last_change >= first)
  spec kept = @by_owner
  prove every owner, account in kept {
    every name, inner in account.removed_subfolders {
      expired.has(inner)
        or (inner is :removed(_)
          and kept.get(inner) is some(below)
          and below.place == (owner, name)
          and account.covers(below))
    }
  }

  for i in 0..@by_owner.size {
    // The accounts so far have been pruned, and the rest are as they were.
    invariant every at in 0..kept.size {
      @by_owner.key_at(at) == kept.key_at(at)
        and if at < i {
          @by_owner.value_at(at).is_pruned(kept.value_at(at), first, expired)
        } else {
          identical(@by_owner.value_at(at), kept.value_at(at))
        }
    }

    @by_owner.value_at(i).prune(first, expired)
  }

  proof all_pruned(kept, @by_owner, first, expired)
  prove every step: Step {
    kept.values().sum(account => account.history.net(max(step, first)))
      == (old self).net(max(step, first))
  }
}

spec fn Account.is_pruned(self, before: Account, first: Step, expired: Set<Owner>) -> Bool {
  @last_change == before.last_change
    and @place == before.place
    and @height == before.height
    and (every step: Step { @history.net(step) == before.history.net(max(step, first)) })
    and (every name, owner in @removed_subfolders {
      before.removed_subfolders.get(name) == owner and not expired.has(owner)
    })
    and (every name, owner in before.removed_subfolders {
      @removed_subfolders.get(name) == owner or expired.has(owner)
    })
}

fn Account.prune(edit self, first: Step, expired: Set<Owner>) {
  claim @is_pruned(old self, first, expired)

  @history.forget_before(first)
  @sites.retain((_, step) => step >= first)
  @removed_subfolders.retain((_, owner) => not expired.has(owner))
}

// The net growth that counts against each folder that's still there.
pub fn Accounts.by_folder_since(self, first: Step) -> Map<FolderId, ByteCount> {
  proved require every owner: Owner { not @is_loose(owner) }
  claim result.values().sum() == @net(first)

  var growth = Map<FolderId, ByteCount>(), visited: ProofOnly<List<Owner>> = proof_only([])
  for start, _ in @by_owner {
    invariant growth.values().sum() == @net_of(visited, first)
    invariant every folder, _ in growth { not _rest.has(:present(folder)) }
    invariant every owner: Owner {
      @extra_visits(visited, owner)
        == one_if(owner is :present(_) and @by_owner.has(owner) and not _rest.has(owner))
    }

    :present(folder) = start else continue
    growth[folder] = @total_under(start, first, edit visited)
  }

  proof all_visited_once(self, visited, first)
  growth
}

// The net growth in an account, and in all those that are kept below it.
fn Accounts.total_under(
  self,
  start: Owner,
  first: Step,
  edit visited: ProofOnly<List<Owner>>,
) -> ByteCount {
  claim @net_of(visited, first) == @net_of(old visited, first) + result
  claim every each: Owner {
    @extra_visits(visited, each) == @extra_visits(old visited, each) + one_if(each == start)
  }

  var left: List<Owner> = [start], total = i128(0)
  while left.pop() is some(owner) {
    invariant @net_of(visited, first) == @net_of(old visited, first) + total
    invariant every each: Owner {
      @extra_visits(visited, each) + left.count_of(each)
        == @extra_visits(old visited, each) + one_if(each == start)
    }

    account = @by_owner[owner]
    total += account.history.since(first)
    left.append(account.removed_subfolders.values())
    visited = proof_only(visited + [owner])
    proof kept_once(self, owner)
  }

  total
}

// Changes that count against one folder, and the accounts that they came from.
pub data Removals { history: History, owners: List<Owner> }

// The changes from a step on that count against each folder that's still there. What was logged in
// a removed subfolder is left out, until another folder takes its place.
pub fn Accounts.removals_since(self, first: Step) -> Map<FolderId, Removals> {
  var removals = Map<FolderId, Removals>()
  for owner, account in @by_owner {
    :present(folder) = owner else continue
    if account.last_change < first { continue }
    var history = History { entries: account.history.entries.filter(entry => entry.step >= first) }
    below = @kept_under(account)
    for inner in below {
      for Entry { step, change, logged } in @by_owner[inner].history.entries {
        if step >= first { history.add(Entry { step, change: change - logged }) }
      }
    }

    owners = (below + [owner]).flat_map(each => @by_owner[each].merged + [each])
    removals[folder] = Removals { history, owners }
  }

  removals
}

// Does nothing for an account that was only opened in a draft.
pub fn Accounts.mark_logged(edit self, owner: Owner, first: Step) {
  claim every step: Step { @net(step) == (old self).net(step) }
  claim every other: Owner { @is_loose(other) == (old self).is_loose(other) }

  if edit @by_owner.get(owner) is some(account) { account.history.mark_logged(first) }
}

// The removed subfolders' accounts, at every depth.
fn Accounts.kept_under(self, account: Account) -> List<Owner> {
  var found = account.removed_subfolders.values(), done = 0
  while done < found.size {
    found.append(@by_owner[found[done]].removed_subfolders.values())
    done += 1
  }

  found
}
