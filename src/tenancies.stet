// Which folders have lately had a name, and have since lost it.
//
// A folder is only known to be removed some time after it loses its name. By then the one that took
// its place may have moved on, and this is how it's found.
import ./volume { FolderId }

// A moment in the order in which the tree saw names being lost.
pub type Mark = Int

// A folder, and when it took a name.
pub data Tenant { folder: FolderId, arrived: Mark }

data Tenancy { tenant: Tenant, ended: Mark }

pub type Tenancies { by_place: Map<(FolderId, Text), List<Tenancy>> = Map() }

pub fn Tenancies.new() -> Tenancies { Tenancies {} }

// They have to be added in the order in which they ended.
pub fn Tenancies.add(edit self, parent: FolderId, take name: Text, tenant: Tenant, ended: Mark) {
  @by_place.get_or_insert((parent, name), []).push(Tenancy { tenant, ended })
}

// Returns the first of them that had the name at `since` or later.
pub fn Tenancies.first(self, parent: FolderId, take name: Text, since: Mark) -> Tenant? {
  past = try @by_place.get((parent, name))
  past.get(past.partition_point(tenancy => tenancy.ended < since))?.tenant
}

pub fn Tenancies.forget_before(edit self, mark: Mark) {
  for i in 0..@by_place.size {
    @by_place.value_at(i).retain(tenancy => tenancy.ended >= mark)
  }

  @by_place.retain((_, past) => not past.is_empty())
}
