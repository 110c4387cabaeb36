// Finds the folders that have grown suddenly, and sees that each burst gets one line.
import ./growth { Growth }
import ./history { Tick }
import ./places { Place }
import ./surges { surge_ticks }
import ./tracker { Tracker }
import ./tree { Tree }
import ./usage { ByteCount }
import ./volume { FolderId }

// A burst lasts for up to `surge_ticks`, its line may wait for as long again, and a removal may
// offset it from as long before.
const ticks_read = 3 * surge_ticks

// A folder's growth from `first` on, apart from what had been logged.
pub data Line { path: Text, first: Tick, found: Growth }

// It reached the size in the ticks from `first` to just before `end`, and is `total` by now.
data Burst { folder: FolderId, first: Tick, end: Tick, total: ByteCount }

pub type SurgeLog {
  size: ByteCount,
  // The whole tree's bursts are counted afresh from each of its lines.
  tree_logged_at: Tick = 0,
}

pub fn SurgeLog.new(size: ByteCount) -> SurgeLog { SurgeLog { size } }

// Call this as the tick `now` begins. Nothing has been recorded since the one before `end`.
pub fn SurgeLog.take_lines(edit self, edit tracker: Tracker, end: Tick, now: Tick) -> List<Line> {
  places = tracker.tree.places_since(max(end - ticks_read, 0))
  due = due_bursts(tracker, @bursts(tracker.tree, places, end), @size, now)
  if due.is_empty() { return [] }
  members = places_by_burst(tracker.tree, places, due)

  // A file may have names in several of these folders, and goes in the first one's line.
  var lines = List<Line>(), taken = Set<Size>()
  for Burst { folder, first, .. } in due {
    left = members[folder].entry_list().filter(member => not taken.has(member.key))
    var own = Map<FolderId, ByteCount>()
    start = @start_for(tracker.tree, folder, end)
    for member in left {
      by_tick = places[member.key].unlogged(start, end)
      own.get_or_insert(member.value, 0) += by_tick[first - start..].sum()
    }

    path = tracker.tree.last_path(folder)
    found = growth.explain(tracker.tree, tracker.tree.sum_upward(own), folder, path)
    if found.total < @size { continue }
    for member in left {
      tracker.mark_logged(places[member.key], first)
      taken.add(member.key)
    }

    if folder == tracker.tree.top { @tree_logged_at = now }
    lines.push(Line { path, first, found })
  }

  lines.sort_by(line => (-line.found.total, line.path[..]))
  lines
}

// The first tick that counts toward a folder's bursts.
fn SurgeLog.start_for(self, tree: Tree, folder: FolderId, end: Tick) -> Tick {
  max(end - ticks_read, if folder == tree.top { @tree_logged_at } else { 0 })
}

fn SurgeLog.bursts(self, tree: Tree, places: [Place], end: Tick) -> List<Burst> {
  var changes = changes_by_subtree(tree, places, max(end - ticks_read, 0), end)
  tree_start = @start_for(tree, tree.top, end)
  var whole = List<ByteCount>()
  for place in places { add_each(edit whole, place.unlogged(tree_start, end)) }
  changes[tree.top] = whole
  changes.filter_map((folder, by_tick) => {
    span = try surges.standing_burst(by_tick, @size)
    start = end - by_tick.size
    total = by_tick[span.first..].sum()
    Burst { folder, first: start + span.first, end: start + span.end, total }
  })
}

// The growth that's still to log in each subtree, for each tick.
fn changes_by_subtree(
  tree: Tree,
  places: [Place],
  first: Tick,
  end: Tick,
) -> Map<FolderId, List<ByteCount>> {
  var changes = Map<FolderId, List<ByteCount>>()
  for place in places {
    if place.homes is [home] { changes[home] = place.unlogged(first, end) }
  }

  for folder in reverse tree.enclosing(changes.keys()) {
    parent = tree.parent(folder) else continue
    below = copy changes[folder]
    add_each(edit changes.get_or_insert(parent, []), below)
  }

  // A file with several names counts once in each subtree that has any of them.
  for place in places {
    if place.homes.size == 1 { continue }
    linked = place.unlogged(first, end)
    for folder in tree.enclosing(place.homes) {
      add_each(edit changes.get_or_insert(folder, []), linked)
    }
  }

  changes
}

fn add_each(edit sums: List<ByteCount>, changes: [ByteCount]) {
  sums.grow_to(changes.size, 0)
  for at, change in changes { sums[at] += change }
}

// The outermost bursts whose lines needn't wait, the largest first.
fn due_bursts(tracker: Tracker, bursts: [Burst], size: ByteCount, now: Tick) -> List<Burst> {
  if bursts.is_empty() { return [] }

  // A line only waits for so long, since a rescan may never end. It then goes ahead of the others,
  // as a later burst around it might not go back far enough.
  overdue = bursts.filter(burst => now >= burst.end + surge_ticks)
  var due = outermost(tracker.tree, if overdue.is_empty() { bursts } else { overdue })
  if overdue.is_empty() { drop_possible_rebuilds(tracker, edit due, size) }
  due.sorted_by(burst => (-burst.total, tracker.tree.last_path(burst.folder)))
}

// Old files that have yet to be given up, as during a rescan, may offset the growth. A busy disk
// always has a few, so with no work left they only matter if it's no burst without them.
fn drop_possible_rebuilds(tracker: Tracker, edit bursts: List<Burst>, size: ByteCount) {
  tree = tracker.tree
  nameless = tree.nameless_space()
  if tree.counts_replaced_files() or (nameless > 0 and tracker.has_work()) { bursts.clear() }

  // What was removed from a stray doesn't count against it until it turns up.
  bursts.retain(burst => burst.total - nameless >= size and tree.chain(burst.folder) is not none)
}

fn outermost(tree: Tree, bursts: [Burst]) -> List<Burst> {
  heads = heads_of(tree, bursts.map(burst => burst.folder), bursts)
  bursts.filter(burst => heads[burst.folder] == burst.folder)
}

// For each of these folders that's within any of the bursts' folders, the outermost of those.
fn heads_of(tree: Tree, folders: [FolderId], bursts: [Burst]) -> Map<FolderId, FolderId> {
  var heads = Map.of(bursts, burst => (burst.folder, burst.folder))
  for folder in tree.enclosing(folders) {
    parent = tree.parent(folder) else continue
    if heads.get(parent) is some(head) { heads[folder] = head }
  }

  heads
}

// For each burst's folder, the positions of the places in it, each with the first home that is.
fn places_by_burst(
  tree: Tree,
  places: [Place],
  bursts: [Burst],
) -> Map<FolderId, Map<Size, FolderId>> {
  heads = heads_of(tree, places.flat_map(place => place.homes), bursts)
  var members = Map<FolderId, Map<Size, FolderId>>()
  for at, place in places {
    for home in reverse place.homes {
      if heads.get(home) is some(head) { members.get_or_insert(head, Map())[at] = home }
    }
  }

  members
}
