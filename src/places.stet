// Recent changes, grouped by the folders that they count in, and how much of them is still to log.
import ./accounts { Owner }
import ./departed { LinkedRemoval }
import ./history { Entry, History, Tick }
import ./surges { surge_ticks }
import ./usage { ByteCount }
import ./volume { FolderId, Inode }

// The files that have their names in just these folders. Most have only one.
pub data Place {
  homes: List<FolderId>,
  files: List<Inode> = [],
  // Those of the removed files that count against the folder.
  accounts: List<Owner> = [],
  // The changes in all of them.
  history: History = History {},
  // If it's for hard-linked files that are gone, it has no others.
  removal: LinkedRemoval? = none,
}

// Gives each removal a place of its own. What was logged of one is noted in every place that shares
// a folder with it, since a rebuilt file gets its names one at a time.
pub fn with_linked_removals(take places: List<Place>, removals: [LinkedRemoval]) -> List<Place> {
  var logged_in = Map<FolderId, List<Size>>()
  for at, removal in removals {
    if removal.history.entries.all(entry => entry.logged == 0) { continue }
    for folder, _ in removal.lost_at { logged_in.get_or_insert(folder, []).push(at) }
  }

  for edit place in places {
    for at in Set.of(place.homes.flat_map(home => logged_in.get(home) else [])) {
      for Entry { tick, logged, .. } in removals[at].history.entries {
        place.history.add(Entry { tick, change: logged, logged })
      }
    }
  }

  places + removals.map(removal => Place {
    homes: removal.lost_at.keys(),
    history: removal.history,
    removal,
  })
}

// True if it counts in this one of its homes, in a period that begins with the tick.
pub fn Place.counts_in(self, home: FolderId, first: Tick) -> Bool {
  (@removal else return true).lost_at[home] >= first
}

// The growth that hasn't been logged, in each tick from `first` to just before `end`.
//
// A line's figure is net of removals, so they don't count against the next. But to put back what
// was removed from the same place is still a rebuild, and is left out too.
pub fn Place.unlogged(self, first: Tick, end: Tick) -> List<ByteCount> {
  require first <= end

  var left = List.filled(end - first, i128(0)), logged = List.filled(end - first, i128(0))
  for entry in @history.entries {
    if not (first <= entry.tick < end) { continue }
    left[entry.tick - first] += entry.change - entry.logged
    logged[entry.tick - first] += entry.logged
  }

  for at in 0..left.size {
    if left[at] <= 0 { continue }
    missing = max(-logged[max(at + 1 - surge_ticks, 0)..at + 1].sum(), 0)
    refill = min(left[at], missing)
    left[at] -= refill
    logged[at] += refill
  }

  left
}
