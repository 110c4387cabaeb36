// The histories of the files that are gone, under the folders that they were in.
//
// When a folder goes too, its account is kept under its name in its parent's. It counts against the
// nearest folder that's still there, until another folder takes that name and inherits it.
part proofs/departed

import ./accounts { Accounts, Owner, Removals, Site }
import ./history { History, Shares, Step }
import ./links { LinkedRemovals, LostName }
import ./proofs/summing { one_if }
import ./tenancies { Mark, Tenant }
import ./usage { ByteCount }
import ./volume { FolderId }

pub type Departed {
  accounts: Accounts = Accounts.new(),
  // The files that had names in several folders count against the sites of all their accounts.
  linked: LinkedRemovals = LinkedRemovals.new(),
}
  // Every account counts against some folder.
  claim every owner: Owner { not @accounts.is_loose(owner) }

// An account that had `name` in `parent` until `since`, and has yet to be passed on.
data Bequest { owner: Owner, parent: Owner, name: Text, since: Mark }

// The net change in all the files that are gone, from a step on.
pub spec fn Departed.net(self, first: Step) -> Int { @accounts.net(first) + @linked.net(first) }

pub fn Departed.new() -> Departed { Departed {} }

pub fn Departed.draft(self) -> Departed {
  Departed { accounts: @accounts.draft(), linked: @linked }
}

// Returns a record of a name that's lost in this folder, which follows the folder's heirs.
pub fn Departed.lost_name(edit self, folder: FolderId, now: Step) -> LostName {
  claim every first: Step { @net(first) == (old self).net(first) }

  LostName { site: @accounts.site(folder, now), step: now }
}

pub fn Departed.add_file(edit self, home: FolderId, history: History) {
  claim every first: Step { @net(first) == (old self).net(first) + history.net(first) }

  @accounts.add(home, history)
}

// The same, for a file that had lost other names before the one in `home`.
pub fn Departed.add_linked_file(
  edit self,
  earlier: [LostName],
  home: FolderId,
  now: Step,
  history: History,
) {
  claim every first: Step { @net(first) == (old self).net(first) + history.net(first) }

  last = @lost_name(home, now)
  if earlier.all(name => name.site == last.site) {
    @accounts.add(home, history)
  } else {
    @linked.add(earlier + [last], history)
  }
}

// Passes on the account of a folder that had `name` in `parent` until `since`. Each part of it goes
// to the first folder to have had its name since then, or waits for one. `first_tenant` finds that
// folder, given a parent and a name.
pub fn Departed.remove_folder(
  edit self,
  folder: FolderId,
  parent: FolderId,
  name: Str,
  since: Mark,
  first_tenant: fn(FolderId, Str, Mark) -> Tenant?,
) {
  require folder != parent
  claim every first: Step { @net(first) == (old self).net(first) }

  if @accounts.by_owner.has(:present(folder)) {
    pass_on(
      edit @accounts,
      Bequest { owner: :present(folder), parent: :present(parent), name, since },
      first_tenant,
    )
  }
}

// Passes on any account that was waiting for a folder to take this name, as one has at `now`.
pub fn Departed.reuse_name(
  edit self,
  parent: FolderId,
  name: Str,
  now: Mark,
  first_tenant: fn(FolderId, Str, Mark) -> Tenant?,
) {
  claim every first: Step { @net(first) == (old self).net(first) }

  owner = @accounts.loosen(parent, name) else return
  pass_on(
    edit @accounts,
    Bequest { owner, parent: :present(parent), name, since: now },
    first_tenant,
  )
}

// This doesn't recurse, since anyone can nest folders to any depth.
fn pass_on(
  edit accounts: Accounts,
  start: Bequest,
  first_tenant: fn(FolderId, Str, Mark) -> Tenant?,
) {
  proved require are_left(accounts, [start], [start.parent])
  claim every first: Step { accounts.net(first) == (old accounts).net(first) }
  claim every owner: Owner { not accounts.is_loose(owner) }

  var left: List<Bequest> = [start]
  spec var heirs: List<Owner> = [start.parent]
  while left.pop() is some(bequest) {
    invariant every first: Step { accounts.net(first) == (old accounts).net(first) }
    invariant are_left(accounts, left, heirs)

    tenant = if bequest.parent is :present(folder) {
      first_tenant(folder, bequest.name, bequest.since)
    } else {
      none
    }

    _heir = pass_on_one(edit accounts, bequest, tenant, edit left, proof_only(heirs))
    spec heirs = heirs + [_heir]
  }
}

// Adds the accounts that were kept under this one to `left`, unless they can stay. Returns its
// heir.
fn pass_on_one(
  edit accounts: Accounts,
  bequest: Bequest,
  tenant: Tenant?,
  edit left: List<Bequest>,
  heirs: ProofOnly<List<Owner>>,
) -> Owner {
  proved require are_left(accounts, left + [bequest], heirs)
  claim are_left(accounts, left, heirs + [result])
  claim every first: Step { accounts.net(first) == (old accounts).net(first) }

  proof last_is_apart(accounts, left, bequest, heirs)
  Bequest { owner, parent, name, since } = bequest
  heir = if tenant is some(found) {
    Owner.present(found.folder)
  } else {
    accounts.keep_under(parent, name, owner)
  }

  prove every each in left { can_pass(accounts, each, heirs + [heir]) }
  if heir == owner { return heir }

  // What left the heir before it took this name was never in a removed subfolder's place.
  inner_since = max(since, tenant?.arrived else since)
  subfolders = accounts.merge(owner, heir)
  more = subfolders.entry_list()
    .map(inner => Bequest { owner: inner.value, parent: heir, name: inner.key, since: inner_since })
  prove more.map(each => each.owner) == subfolders.values()
  prove are_settled(accounts, heirs + [heir])
  prove every each in left {
    can_pass(accounts, each, heirs + [heir]) and accounts.is_loose(each.owner)
  }

  prove every each in more {
    can_pass(accounts, each, heirs + [heir]) and accounts.is_loose(each.owner)
  }

  left.append(more)
  heir
}

pub fn Departed.forget_before(edit self, first: Step) {
  claim every step: Step { @net(step) == (old self).net(max(step, first)) }

  @accounts.forget_before(first)
  @linked.forget_before(first)
}

// The net growth that counts against the folders that are still there.
pub fn Departed.shares_since(self, first: Step) -> Shares {
  claim result.values().sum() == @net(first)

  var shares = @linked_shares_since(first)
  own = @accounts.by_folder_since(first).entry_list()
  for at, entry in own {
    invariant shares.values().sum() == @linked.net(first) + own[..at].sum(each => each.value)

    shares.get_or_insert([entry.key], 0) += entry.value
  }

  shares
}

fn Departed.linked_shares_since(self, first: Step) -> Shares {
  claim result.values().sum() == @linked.net(first)

  var shares = Map<List<FolderId>, ByteCount>()
  folders = @site_folders()
  for names, history in @linked.by_names {
    change = history.since(first)
    if change != 0 {
      shares.get_or_insert(lost_since(names, first, folders).keys(), 0) += change
    }
  }

  shares
}

// Files that had names in several folders, and when each of those lost its last.
pub data LinkedRemoval { names: List<LostName>, lost_at: Map<FolderId, Step>, history: History }

// The changes from a step on.
pub fn Departed.linked_since(self, first: Step) -> List<LinkedRemoval> {
  folders = @site_folders()
  @linked.by_names.filter_map((names, history) => {
    entries = history.entries.filter(entry => entry.step >= first)
    if entries.is_empty() { return none }
    LinkedRemoval {
      names,
      lost_at: lost_since(names, first, folders),
      history: History { entries },
    }
  })
}

fn Departed.site_folders(self) -> Map<Site, FolderId> {
  if @linked.by_names.is_empty() { Map() } else { @accounts.site_folders() }
}

// A folder that had lost its name before the period began had nothing to lose in it. Nor had one
// whose site has grown old and gone.
fn lost_since(names: [LostName], first: Step, folders: Map<Site, FolderId>) -> Map<FolderId, Step> {
  Map.of_pairs(names.filter_map(name => {
    if name.step >= first { (try folders.get(name.site), name.step) } else { none }
  }))
}

pub fn Departed.removals_since(self, first: Step) -> Map<FolderId, Removals> {
  @accounts.removals_since(first)
}

pub fn Departed.mark_logged(edit self, owner: Owner, first: Step) {
  claim every step: Step { @net(step) == (old self).net(step) }

  @accounts.mark_logged(owner, first)
}

pub fn Departed.mark_linked_logged(edit self, names: [LostName], first: Step) {
  claim every step: Step { @net(step) == (old self).net(step) }

  @linked.mark_logged(names, first)
}
