// Recent changes, grouped by the folders that they count in, and how much of them is still to log.
import ./accounts { Owner }
import ./departed { LinkedRemoval }
import ./history { Entry, History, Step }
import ./strays { LostNames }
import ./timeline { steps_per_twelfth }
import ./tree { Tree }
import ./usage { ByteCount }
import ./volume { FolderId, Inode }

// The files that have their names in just these folders. Most have only one.
pub data Place {
  homes: List<FolderId>,
  files: List<Inode> = [],
  // Those of the removed files that count against the folder.
  accounts: List<Owner> = [],
  // The changes in all of them.
  history: History = History {},
  // If it's for hard-linked files that are gone, it has no others.
  removal: LinkedRemoval? = none,
}

// All that has changed from a step on.
pub fn places_since(tree: Tree, first: Step) -> List<Place> {
  (removals, linked) =
    tree.read_departed(departed => (departed.removals_since(first), departed.linked_since(first)))

  var places = Map<List<FolderId>, Place>()
  for folder, removed in removals {
    places[[folder]] = Place { homes: [folder], accounts: removed.owners, history: removed.history }
  }

  lost = strays.lost_names(tree)
  for inode, history in tree.journal.files {
    if history.entries.all(entry => entry.step < first) { continue }
    homes = latest_homes(tree, inode, lost)
    edit place = places.get_or_insert_by(homes, () => Place { homes })
    place.files.push(inode)
    for entry in history.entries {
      if entry.step >= first { place.history.add(entry) }
    }
  }

  with_linked_removals(places.values(), linked)
}

// The folders that have a name for the file, or that last did if none has. One that has just been
// moved is still counted where it was too, but its growth has gone with it.
fn latest_homes(tree: Tree, inode: Inode, lost: LostNames) -> List<FolderId> {
  homes = tree.homes(inode)
  if homes.size == 1 { return homes }
  left = strays.homes_left(homes, lost.get(inode) else [])
  if left.is_empty() { Set.of(homes).keys() } else { left }
}

// Gives each removal a place of its own. What was logged of one is noted in every place that shares
// a folder with it, since a rebuilt file gets its names one at a time.
fn with_linked_removals(take places: List<Place>, removals: [LinkedRemoval]) -> List<Place> {
  var logged_in = Map<FolderId, List<Size>>()
  for at, removal in removals {
    if removal.history.entries.all(entry => entry.logged == 0) { continue }
    for folder, _ in removal.lost_at { logged_in.get_or_insert(folder, []).push(at) }
  }

  for edit place in places {
    for at in Set.of(place.homes.flat_map(home => logged_in.get(home) else [])) {
      for Entry { step, logged, .. } in removals[at].history.entries {
        place.history.add(Entry { step, change: logged, logged })
      }
    }
  }

  places + removals.map(removal => Place {
    homes: removal.lost_at.keys(),
    history: removal.history,
    removal,
  })
}

// True if it counts in this one of its homes, in a period that begins with the step.
pub fn Place.counts_in(self, home: FolderId, first: Step) -> Bool {
  (@removal else return true).lost_at[home] >= first
}

// The growth that hasn't been logged, in each step from `first` to just before `end`.
//
// A line's figure is net of removals, so they don't count against the next. But to put back what
// was removed from the same place is still a rebuild, and is left out too.
pub fn Place.unlogged(self, first: Step, end: Step) -> List<ByteCount> {
  require first <= end

  var left = List.filled(end - first, i128(0)), logged = List.filled(end - first, i128(0))
  for entry in @history.entries {
    if not (first <= entry.step < end) { continue }
    left[entry.step - first] += entry.change - entry.logged
    logged[entry.step - first] += entry.logged
  }

  for at in 0..left.size {
    if left[at] <= 0 { continue }
    missing = max(-logged[max(at + 1 - steps_per_twelfth, 0)..at + 1].sum(), 0)
    refill = min(left[at], missing)
    left[at] -= refill
    logged[at] += refill
  }

  left
}
