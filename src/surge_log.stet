// Finds the folders that have grown suddenly, and sees that each burst gets one line.
import ./growth { Growth }
import ./history { Step }
import ./places { Place, places_since }
import ./shares
import ./strays
import ./surges
import ./timeline { max_steps_to_wait, steps_per_twelfth }
import ./tracker { Tracker }
import ./tree { Tree }
import ./usage { ByteCount }
import ./volume { FolderId }

// A burst lasts for up to a twelfth of the window, a removal may offset it from as long before, and
// its line may wait.
const steps_read = 2 * steps_per_twelfth + max_steps_to_wait

// A folder's growth from `first` on, apart from what had been logged.
pub data Line { path: Text, first: Step, found: Growth }

// It reached the size in the steps from `first` to just before `end`, and is `total` by now.
data Burst { folder: FolderId, first: Step, end: Step, total: ByteCount }

pub type SurgeLog {
  size: ByteCount,
  // The whole tree's bursts are counted afresh from each of its lines.
  tree_logged_at: Step = 0,
}

pub fn SurgeLog.new(size: ByteCount) -> SurgeLog { SurgeLog { size } }

// Call this as the step `now` begins. Nothing has been recorded since the one before `end`.
pub fn SurgeLog.take_lines(edit self, edit tracker: Tracker, end: Step, now: Step) -> List<Line> {
  places = places_since(tracker.tree, max(end - steps_read, 0))
  due = due_bursts(tracker, @bursts(tracker.tree, places, end), @size, now)
  if due.is_empty() { return [] }
  members = places_by_burst(tracker.tree, places, due)

  // A file may have names in several of these folders, and its growth goes in the first one's line.
  var lines = List<Line>(), taken = Set<Size>()
  for Burst { folder, first, .. } in due {
    start = @start_for(tracker.tree, folder, end)
    var left = Map<Size, ByteCount>(), within = Map<List<FolderId>, ByteCount>()
    for at, homes in members[folder] {
      if taken.has(at) { continue }
      left[at] = places[at].unlogged(start, end)[first - start..].sum()
      within.get_or_insert(homes, 0) += left[at]
    }

    path = tracker.tree.last_path(folder)
    found = growth.explain(tracker.tree, shares.by_subtree(tracker.tree, within), folder, path)
    if found.total < @size { continue }
    for at, change in left {
      tracker.mark_logged(places[at], first)
      if change > 0 { taken.add(at) }
    }

    if folder == tracker.tree.top { @tree_logged_at = now }
    lines.push(Line { path, first, found })
  }

  lines.sort_by(line => (-line.found.total, line.path[..]))
  lines
}

// The first step that counts toward a folder's bursts.
fn SurgeLog.start_for(self, tree: Tree, folder: FolderId, end: Step) -> Step {
  max(end - steps_read, if folder == tree.top { @tree_logged_at } else { 0 })
}

fn SurgeLog.bursts(self, tree: Tree, places: [Place], end: Step) -> List<Burst> {
  var changes = changes_by_subtree(tree, places, max(end - steps_read, 0), end)
  tree_start = @start_for(tree, tree.top, end)
  var whole = List<ByteCount>()
  for place in places { add_each(edit whole, place.unlogged(tree_start, end)) }
  changes[tree.top] = whole
  changes.filter_map((folder, by_step) => {
    span = try surges.standing_burst(by_step, @size)
    start = end - by_step.size
    total = by_step[span.first..].sum()
    Burst { folder, first: start + span.first, end: start + span.end, total }
  })
}

// The growth that's still to log in each subtree, for each step.
fn changes_by_subtree(
  tree: Tree,
  places: [Place],
  first: Step,
  end: Step,
) -> Map<FolderId, List<ByteCount>> {
  var changes = Map<FolderId, List<ByteCount>>()
  for place in places {
    if place.homes is [home] {
      add_each(edit changes.get_or_insert(home, []), place.unlogged(first, end))
    }
  }

  for folder in reverse tree.enclosing(changes.keys()) {
    parent = tree.parent(folder) else continue
    below = copy changes[folder]
    add_each(edit changes.get_or_insert(parent, []), below)
  }

  // A file with several names counts once in each subtree that has any of them.
  for place in places {
    if place.homes.size == 1 { continue }
    linked = place.unlogged(first, end)
    if place.removal is some(removal) {
      for folder, step in last_losses(tree, removal.lost_at) {
        add_each(edit changes.get_or_insert(folder, []), ended_at(linked, step - first))
      }
    } else {
      for folder in tree.enclosing(place.homes) {
        add_each(edit changes.get_or_insert(folder, []), linked)
      }
    }
  }

  changes
}

// When each subtree lost the last of the names that these folders had.
fn last_losses(tree: Tree, take lost_at: Map<FolderId, Step>) -> Map<FolderId, Step> {
  for folder in reverse tree.enclosing(lost_at.keys()) {
    parent = tree.parent(folder) else continue
    step = lost_at[folder]
    lost_at[parent] = max(lost_at.get(parent) else step, step)
  }

  lost_at
}

// A subtree lost a file with its own last name, however long the file lasted elsewhere.
fn ended_at(changes: [ByteCount], last: Int) -> List<ByteCount> {
  var ended = changes[..last] + [changes[last..].sum()]
  ended.grow_to(changes.size, 0)
  ended
}

fn add_each(edit sums: List<ByteCount>, changes: [ByteCount]) {
  sums.grow_to(changes.size, 0)
  for at, change in changes { sums[at] += change }
}

// The outermost bursts whose lines needn't wait, the largest first.
fn due_bursts(tracker: Tracker, bursts: [Burst], size: ByteCount, now: Step) -> List<Burst> {
  if bursts.is_empty() { return [] }

  // A line only waits for so long, since a rescan may never end. It then goes ahead of the others,
  // as a later burst around it might not go back far enough.
  overdue = bursts.filter(burst => now >= burst.end + max_steps_to_wait)
  var due = outermost(tracker.tree, if overdue.is_empty() { bursts } else { overdue })
  if overdue.is_empty() { drop_possible_rebuilds(tracker, edit due, size) }
  due.sorted_by(burst => (-burst.total, tracker.tree.last_path(burst.folder)))
}

// Old files that have yet to be given up, as during a rescan, may offset the growth. A busy disk
// always has a few, so with no work left they only matter if it's no burst without them.
fn drop_possible_rebuilds(tracker: Tracker, edit bursts: List<Burst>, size: ByteCount) {
  tree = tracker.tree
  nameless = strays.nameless_space(tree)
  if strays.has_replaced_files(tree) or (nameless > 0 and tracker.has_work()) { bursts.clear() }

  // What was removed from a stray doesn't count against it until it turns up.
  bursts.retain(burst => burst.total - nameless >= size and tree.chain(burst.folder) is not none)
}

fn outermost(tree: Tree, bursts: [Burst]) -> List<Burst> {
  heads = heads_of(tree, bursts.map(burst => burst.folder), bursts)
  bursts.filter(burst => heads[burst.folder] == burst.folder)
}

// For each of these folders that's within any of the bursts' folders, the outermost of those.
fn heads_of(tree: Tree, folders: [FolderId], bursts: [Burst]) -> Map<FolderId, FolderId> {
  var heads = Map.of(bursts, burst => (burst.folder, burst.folder))
  for folder in tree.enclosing(folders) {
    parent = tree.parent(folder) else continue
    if heads.get(parent) is some(head) { heads[folder] = head }
  }

  heads
}

// For each burst's folder, the positions of the places in it, each with the homes that are.
fn places_by_burst(
  tree: Tree,
  places: [Place],
  bursts: [Burst],
) -> Map<FolderId, Map<Size, List<FolderId>>> {
  heads = heads_of(tree, places.flat_map(place => place.homes), bursts)
  firsts = Map.of(bursts, burst => (burst.folder, burst.first))
  var members = Map<FolderId, Map<Size, List<FolderId>>>()
  for at, place in places {
    for home in place.homes {
      if heads.get(home) is some(head) and place.counts_in(home, firsts[head]) {
        members.get_or_insert(head, Map()).get_or_insert(at, []).push(home)
      }
    }
  }

  members
}
