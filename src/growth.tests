import random
import ./fake_volume { Action, FakeVolume, Found, is_within }
import ./tracker { Events, Tracker }
import ./tracking { act, race, sample, settle, start, totals }
import ./usage { Usage }
import ./volume { Inode, Volume }

with Volume = FakeVolume.new()

// The causes are named relative to the folder.
fn growth_at(tracker: Tracker, path: Str, first: Step = 0) -> Growth {
  measure(tracker.tree, tracker.tree.find(path) else panic("it's on the disk"), "", first)
}

// There are two names, so a folder often takes one that another has had.
fn random_place(edit rng: random.Rng) -> Text {
  folders = Volume.folder_paths()
  joined(folders[rng.below(folders.size)], ["a", "b"][rng.below(2)])
}

fn random_change(edit rng: random.Rng) -> List<Action> {
  place = random_place(edit rng)
  match rng.below(8) {
    0..=3 => [:make_folder(place), :write("{place}/file", rng.below(100_000))]
    4 => [:make_folder(place)]
    5 => [:remove("{place}/file")]
    else => [:remove(place)]
  }
}

// Now and then a file is saved, by renaming a new one over it.
fn random_change_or_save(edit rng: random.Rng) -> List<Action> {
  if rng.below(4) > 0 { return random_change(edit rng) }
  place = random_place(edit rng)
  [:write("{place}/copy", rng.below(100_000)), :move("{place}/copy", "{place}/file")]
}

test "if no file changes folders, each folder's growth is the change between its fresh scans" (
  seed: u32,
  has_short_queue: Bool,
  reuses_when_settled: Bool,
  has_birth_times: Bool,
) {
  var rng = random.new(seed), scans = List<Map<Text, Usage>>()
  Volume.reuses_inodes = has_birth_times  // The next test reuses them with no way to tell.
  Volume.has_birth_times = has_birth_times
  for _ in 0..20 { act(random_change(edit rng)) }
  var tracker = start([])
  Volume.max_events = if has_short_queue { 2 } else { 1000 }
  for step in 0..4 {
    tracker.advance_journal(step)
    scans.push(Volume.fresh_scan())
    if reuses_when_settled { Volume.allow_reuse() }
    for _ in 0..12 {
      actions = random_change_or_save(edit rng)
      if rng.below(2) == 0 {
        act(actions)
      } else {
        race(edit tracker, edit rng, actions, _ => {})
      }
    }

    settle(edit tracker)
    for first, before in scans {
      for path, now in Volume.fresh_scan() {
        expect growth_at(tracker, path, first).total
          == now.in_files - (before.get(path)?.in_files else 0)
      }
    }
  }
}

// The space that a file had when a period began. It counts against the file's own folder, unless a
// new file takes its inode number before the watcher has caught up, and so may pass for it.
type Baseline {
  first: Step,
  inode: Inode?,  // none once the watcher knows that the number is free
  space: ByteCount,
  folders: List<Text>,
}

// Every growth that the folder may have, one for each choice of where the baselines count.
fn allowed_growth(baselines: [Baseline], path: Str, first: Step) -> Set<ByteCount> {
  var allowed = Set.of([Volume.fresh_scan()[path].in_files])
  for baseline in baselines.filter(each => each.first == first) {
    parts = baseline.folders.map(folder => if is_within(folder, path) { baseline.space } else { 0 })
    allowed = Set.of(allowed.keys().flat_map(growth => parts.map(each => growth - each)))
  }

  allowed
}

test "if nothing tells a new file from an old one, a removal only counts where its number went" (
  seed: u32,
  has_short_queue: Bool,
) {
  var rng = random.new(seed), baselines = List<Baseline>()
  Volume.can_open_files = false
  for _ in 0..20 { act(random_change(edit rng)) }
  var tracker = start([])
  Volume.max_events = if has_short_queue { 2 } else { 1000 }
  for step in 0..4 {
    tracker.advance_journal(step)
    for Found { folder, facts } in Volume.files() {
      space = facts.usage().in_files
      baselines.push(Baseline { first: step, inode: facts.inode, space, folders: [folder] })
    }

    for _ in 0..12 {
      actions = random_change(edit rng)
      race(edit tracker, edit rng, actions, _ => {})
      for Found { folder, facts } in Volume.files() {
        for edit baseline in baselines {
          if baseline.inode == facts.inode { baseline.folders.push_unique(folder) }
        }
      }
    }

    settle(edit tracker)
    files = Volume.files()
    for edit baseline in baselines {
      if not files.any(file => baseline.inode == file.facts.inode) { baseline.inode = none }
    }

    for first in 0..=step {
      for path in Volume.folder_paths() {
        expect allowed_growth(baselines, path, first).has(growth_at(tracker, path, first).total)
      }
    }
  }
}

// Keeps each change under a path, and knows nothing of which folder is which.
type Ledger { changes: List<(Text, Step, ByteCount)> = [] }

fn Ledger.growth(self, folder: Str, first: Step) -> ByteCount {
  @changes.sum(((path, step, change)) => {
    if step >= first and is_within(path, folder) { change } else { 0 }
  })
}

// Does it on the disk too.
fn Ledger.act(edit self, action: Action, step: Step) {
  before = own_space()
  Volume.act(action)
  after = own_space()
  if action is :move(from, to) {
    if not before.has(from) or after.has(from) { return }  // It was refused.
    for edit change in @changes {
      if is_within(change.0, from) { change.0 = to + change.0[from.size..] }
    }
  } else {
    for path in Set.of(before.keys() + after.keys()) {
      change = (after.get(path) else 0) - (before.get(path) else 0)
      if change != 0 { @changes.push((path, step, change)) }
    }
  }
}

// The space of each folder's own files.
fn own_space() -> Map<Text, ByteCount> {
  var own = Map<Text, ByteCount>()
  for path, total in Volume.fresh_scan() {
    own.get_or_insert(path, 0) += total.in_files
    parent = if path.cut_last('/') is (above, some(_)) { above } else { "" }
    if path != "" { own.get_or_insert(parent, 0) -= total.in_files }
  }

  own
}

// Sees all that has happened, on a disk that's too busy for any stray to be released.
fn glance(edit tracker: Tracker) {
  _ = tracker.begin_round(Events { changes: Volume.take_events(), is_all: false })
  while tracker.work() {}
  tracker.end_round()
}

test "each folder's growth is that of a ledger of paths, however late strays are released" (
  seed: u32,
  loses_events: Bool,
  reuses_when_settled: Bool,
) {
  var rng = random.new(seed), ledger = Ledger {}
  Volume.reuses_inodes = not (loses_events and reuses_when_settled)
  for _ in 0..20 { act(random_change(edit rng)) }
  var tracker = start([])
  Volume.max_events = if loses_events { 0 } else { 1000 }
  for turn in 0..60 {
    step = turn / 20
    tracker.advance_journal(step)
    actions = if rng.below(3) == 0 {
      [Action.move(random_place(edit rng), random_place(edit rng))]
    } else {
      random_change(edit rng)
    }

    for action in actions {
      ledger.act(action, step)
      glance(edit tracker)
    }

    // With no event to say that a file was removed, it's counted until the tracker settles.
    if turn % 20 == 19 or rng.below(12) == 0 {
      settle(edit tracker)
      if reuses_when_settled { Volume.allow_reuse() }
    } else if loses_events {
      continue
    }

    first = rng.below(step + 1)
    expect tracker.tree.journal.total_since(first) == ledger.growth("", first)
    for path in Volume.folder_paths() {
      expect growth_at(tracker, path, first).total == ledger.growth(path, first)

      // A skipped folder takes just its own part out of the whole.
      if path == "" { continue }
      skipped = Set.of([tracker.tree.find(path) else panic("it's on the disk")])
      expect measure(tracker.tree, tracker.tree.top, "", first, skipped).total
        == ledger.growth("", first) - ledger.growth(path, first)
    }
  }
}

// There are few sizes, so rows often tie.
type Blocks = Int where 0 <= it <= 3

test "making a folder again gives the same answer as replacing just its files" (
  before: [Blocks; 5],
  after: [Blocks; 5],
  sees_removal: Bool,
) {
  folders = ["", "/a", "/a/a", "/a/b", "/b"]
  for i, folder in folders {
    for path in ["whole{folder}", "files{folder}"] {
      act([:make_folder(path), :write("{path}/file", before[i] * 1024)])
    }
  }

  var tracker = start([])
  tracker.advance_journal(0)
  Volume.act(:remove("whole"))
  for folder in folders { Volume.act(:remove("files{folder}/file")) }
  if sees_removal { settle(edit tracker) }
  for i, folder in folders {
    for path in ["whole{folder}", "files{folder}"] {
      act([:make_folder(path), :write("{path}/file", after[i] * 1024)])
    }
  }

  settle(edit tracker)
  for folder in folders {
    expect growth_at(tracker, "whole{folder}") == growth_at(tracker, "files{folder}")
  }
}

test "the folders that are named are the deepest, and nothing is counted under two of them" (
  before: [u8; 6],
  after: [u8; 6],
) {
  folders = ["", "a", "a/a", "a/a/a", "a/b", "b"]
  act(folders[1..].map(folder => Action.make_folder(folder)))
  for i, folder in folders {
    Volume.act(:write(joined(folder, "file"), Int(before[i]) * 1024))
  }

  var tracker = start([])
  tracker.advance_journal(0)
  first_scan = Volume.fresh_scan()
  for i, folder in folders {
    Volume.act(:write(joined(folder, "file"), Int(after[i]) * 2048))
  }

  settle(edit tracker)
  var grown = Map<Text, ByteCount>()
  for path, now in Volume.fresh_scan() { grown[path] = now.in_files - first_scan[path].in_files }

  Growth { total, causes } = growth_at(tracker, "")
  expect total == grown[""]
  if total <= 0 {
    expect causes.is_empty()
    return
  }

  expect 10 * causes.sum(cause => cause.growth) > 9 * total
  hardly_grew = grown.filter((_, growth) => 10 * growth < total).keys()
  eligible = grown.keys().filter(path => not hardly_grew.any(outer => is_within(path, outer)))
  for cause in causes {
    expect eligible.has(cause.path)
    inside = causes.filter(other => is_within(other.path, cause.path))
    expect inside.sum(other => other.growth) <= grown[cause.path]
    for inner in eligible.filter(path => path != cause.path and is_within(path, cause.path)) {
      expect 10 * (cause.growth - (grown[cause.path] - grown[inner])) < total
    }
  }
}

test "an old file that's moved into a folder that's being renamed isn't blamed" {
  var tracker = start(sample + [:make_folder("c")])
  tracker.advance_journal(0)
  act([:move("a/big/data", "c/data"), :write("b/new", 2048)])
  Volume.upcoming.push_back((each(0..8), :move("c", "d")))
  Volume.upcoming.push_back((each(0..12), :move("d", "e")))
  settle(edit tracker)
  expect growth_at(tracker, "").causes == [NamedCause { path: "b", growth: 1024 }]
}

test "however a file and the folders around it move, nothing grows or shrinks" (
  seed: u32,
  has_short_queue: Bool,
) {
  var rng = random.new(seed), tracker = start(sample)
  Volume.max_events = if has_short_queue { 2 } else { 1000 }
  tracker.advance_journal(0)
  var folder = "a/big", name = "data", moves = List<Action>()
  for turn in 0..12 {
    file = "{folder}/{name}"
    match rng.below(4) {
      0 => {
        moves.push(:move(folder, "{turn}"))
        folder = "{turn}"
        continue
      }
      1 => {
        folder = "{turn}"
        moves.push(:make_folder(folder))
      }
      else => name = "{turn}"
    }

    moves.push(:move(file, "{folder}/{name}"))
  }

  race(edit tracker, edit rng, moves, now => { expect shares.since(now.tree, 0).is_empty() })
  settle(edit tracker)
  expect shares.since(tracker.tree, 0).is_empty() and totals(tracker) == Volume.fresh_scan()
}

test "a folder has grown if a file in it has, though the file has a name elsewhere too" {
  var tracker = start(sample + [:link("b/log", "a/log")])
  tracker.advance_journal(0)
  Volume.act(:write("a/log", 5000 + 2048))
  settle(edit tracker)
  expect growth_at(tracker, each("a", "b", "")).total == 1024
}

// The space of each file that has a name in the subtree.
fn files_within(path: Str, apart_from: Str? = none) -> Map<Inode, ByteCount> {
  found = Volume.files().filter(file => {
    is_within(file.folder, path)
      and not (apart_from is some(inner) and is_within(file.folder, inner))
  })

  Map.of(found, file => (file.facts.inode, file.facts.usage().in_files))
}

test "a file's growth counts once in each subtree that has any of its names" (seed: u32) {
  var rng = random.new(seed)
  for _ in 0..12 { act(random_change(edit rng)) }
  folders = Volume.folder_paths()
  for link in 0..12 {
    (from, to) = (folders[rng.below(folders.size)], folders[rng.below(folders.size)])
    Volume.act(:link(joined(from, "file"), joined(to, "{link}")))
  }

  var tracker = start([])
  tracker.advance_journal(0)
  before = Volume.fresh_scan()
  old_space = Map.of(Volume.files(), file => (file.facts.inode, file.facts.usage().in_files))
  for folder in folders {
    Volume.act(:write(joined(folder, "file"), rng.below(200_000)))
  }

  settle(edit tracker)
  after = Volume.fresh_scan()
  for path in folders {
    Growth { total, causes } = growth_at(tracker, path)
    expect total == after[path].in_files - before[path].in_files
    for cause in causes {
      named = if cause.path == "" { path } else { joined(path, cause.path) }

      // Among the rows a file counts under one name, so what it lost may count under another.
      (inside, beside) = (files_within(named), files_within(path, apart_from: named))
      lost = inside.map((inode, space) => if beside.has(inode) {
        max(old_space[inode] - space, 0)
      } else {
        0
      })

      expect cause.growth <= after[named].in_files - before[named].in_files + lost.sum()
    }
  }
}

// Moves the files in `taken` among a few names, and makes and removes empty files under the rest.
fn shuffle(edit rng: random.Rng, edit taken: List<Text>, edit empty: Set<Text>) -> Action {
  free = ["a/x", "a/y", "b/x", "b/y"].filter(path => not taken.has(path))
  path = Text(free[rng.below(free.size)])
  was_empty = empty.has(path)
  empty.swap_remove(path)
  if rng.below(3) == 0 {
    return :move(replace(edit taken[rng.below(taken.size)], path), path)
  }

  if was_empty { return :remove(path) }
  empty.add(path)
  :write(path, 0)
}

test "whatever else comes and goes under their names, moving files changes no growth" (
  seed: u32,
  has_short_queue: Bool,
) {
  var rng = random.new(seed), taken: List<Text> = ["a/x", "b/x"], empty = Set<Text>()
  var tracker = start(sample + taken.map(path => Action.write(path, 100_000)))
  Volume.max_events = if has_short_queue { 2 } else { 1000 }
  tracker.advance_journal(0)
  for _ in 0..8 {
    // The watcher is behind for some of them, and races with the rest.
    for _ in 0..rng.below(6) { Volume.act(shuffle(edit rng, edit taken, edit empty)) }
    actions = List.filled_by(rng.below(4), _ => shuffle(edit rng, edit taken, edit empty))
    race(edit tracker, edit rng, actions, now => { expect shares.since(now.tree, 0).is_empty() })
    settle(edit tracker)
    expect shares.since(tracker.tree, 0).is_empty() and totals(tracker) == Volume.fresh_scan()
  }
}
