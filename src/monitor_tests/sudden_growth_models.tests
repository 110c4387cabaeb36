// Checks the lines of sudden growth against two plain models, which share no code with the log.
import random
import system { FakeLog }
import tasks
import ../fake_volume { FakeVolume, is_within }
import ../folder_names
import ../monitor { Settings, random_pause, settings, start, surges }
import ../reports { Units }
import ../tracker { Events }
import ../tracking { act, sample }
import ../volume { Volume }
import ./disks { empty_folders, users }

with Volume = FakeVolume.new(), Log = FakeLog.new()

// Growth in KiB, in the folder at this position of `places`.
data Write { step: Int, place: Int, kibs: Int, is_logged: Bool = false }

// Leaves out what's been logged, and what only puts back a removal of the last ten steps that was.
fn unlogged(writes: [Write]) -> List<Write> {
  var known = List<Write>(), left = List<Write>()
  for write in writes {
    recent = known.filter(other => other.place == write.place and other.step > write.step - 10)
    refill = max(min(write.kibs, -recent.sum(other => other.kibs)), 0)
    kibs = if write.is_logged { write.kibs } else { refill }
    known.push(Write { ..write, kibs })
    left.push(Write { ..write, kibs: write.kibs - kibs })
  }

  left
}

// The first step of any burst that this step completes. Earlier steps that are enough by themselves
// were offset by a removal that has grown old, and are left out.
fn burst_from(writes: [Write], earliest: Int, step: Int) -> Int? {
  var first = earliest
  while writes.filter(write => first <= write.step < step).sum(write => write.kibs) >= 100 {
    first += 1
  }

  total = writes.filter(write => first <= write.step).sum(write => write.kibs)
  if total >= 100 { first } else { none }
}

const places: List<Text> = ["p/logs", "q"]

// The line for these writes, worked out from the rules for two folders that aren't nested.
fn surge_line(writes: [Write], seconds: Int) -> Text {
  total = writes.sum(write => write.kibs)
  rows = List
    .filled_by(2, i => (writes.filter(write => write.place == i).sum(write => write.kibs), i))
    .sorted_by(row => -row.0)
  named = if 10 * rows[0].0 > 9 * total { rows[..1] } else { rows[..] }
  causes = named.map(((kibs, i)) => "{Units.readable.show(kibs * 1024)} in {places[i]}").join(", ")
  "sudden growth of {Units.readable.show(total * 1024)} within {reports.shown_time(seconds * 1s)}: {causes}"
}

test "a line is logged when a step brings the growth of the last ten up to the size, and only then" (
  seed: u32,
  removes: Bool,
) {
  var watcher =
    start(empty_folders(["p", "p/logs", "q"]) + sample, Settings { ..settings, surge: 100 * 1024 })
  var rng = random.new(seed), kibs = [0, 0], writes = List<Write>(), tree_logged_at = 0
  watcher.catch_up()
  for _ in 0..40 {
    step = watcher.elapsed().seconds()
    place = rng.below(2)
    change = match rng.below(6) {
      0 if removes => -kibs[place]
      0..=3 => rng.below([10, 60, 150][rng.below(3)])
      else => 0
    }

    // A move is never part of a burst.
    kibs[place] += change
    act([
      :write("{places[place]}/file", kibs[place] * 2048),
      :move("a/big", "big"),
      :move("big", "a/big"),
    ])
    writes.push(Write { step, place, kibs: change })
    watcher.catch_up()

    count = surges().size
    _ = tasks.sleep(random_pause(edit rng) + 1s)
    watcher.catch_up()
    now = watcher.elapsed().seconds()

    // It's the whole tree's if it can be, and otherwise that of the folder that was written in.
    var counted = unlogged(writes.filter(write => write.step >= tree_logged_at))
    var start = burst_from(counted, max(step - 9, tree_logged_at), step)
    is_whole_tree = start is not none
    if not is_whole_tree {
      counted = unlogged(writes.filter(write => write.place == place))
      start = burst_from(counted, max(step - 9, 0), step)
    }

    first = start else {
      expect surges().size == count
      continue
    }

    expect surges()[count..]
      == [surge_line(counted.filter(write => write.step >= first), now - first)]
    if is_whole_tree { tree_logged_at = now }
    for edit write in writes {
      if write.step >= first and (is_whole_tree or write.place == place) { write.is_logged = true }
    }
  }
}

// Knows only paths, and nothing of steps, so it's for ten of them at most.
type LogModel {
  // The size in KiB of each file that has been written, by its path.
  files: Map<Text, Int> = Map(),
  unlogged: List<(Text, Int)> = [],
}

fn LogModel.growth(self, folder: Str) -> Int {
  @unlogged.sum(((path, kibs)) => if is_within(path, folder) { kibs } else { 0 })
}

fn LogModel.grow(edit self, file: Str, kibs: Int) {
  @files.get_or_insert(file, 0) += kibs
  @unlogged.push((file, kibs))
  Volume.act(:write(file, @files[file] * 2048))
}

fn LogModel.move(edit self, from: Str, to: Str) {
  if is_within(to, from) { return }
  Volume.act(:move(from, to))
  @files = Map.of_pairs(@files.map((path, kibs) => (moved(path, from, to), kibs)))
  for edit change in @unlogged { change.0 = moved(change.0, from, to) }
}

fn moved(path: Str, from: Str, to: Str) -> Text {
  if is_within(path, from) { "{to}{path[from.size..]}" } else { path }
}

// Removes the folder and makes it again just as it was, which is no change.
fn LogModel.rebuild(self, folder: Str) {
  inner = Volume.folder_paths(folder)
  Volume.act(:remove(folder))
  act(empty_folders(inner))
  for path, kibs in @files {
    if is_within(path, folder) { Volume.act(:write(path, kibs * 2048)) }
  }
}

// The outermost folders that have 100 KiB to log, and how much each has.
fn LogModel.take_lines(edit self) -> List<(Text, Int)> {
  grown = Volume.folder_paths().filter(folder => @growth(folder) >= 100)
  outermost = grown.filter(folder => grown.count(outer => is_within(folder, outer)) == 1)
  lines = outermost.map(folder => (folder, @growth(folder)))
  @unlogged.retain(((path, _)) => not outermost.any(folder => is_within(path, folder)))
  lines.sorted_by(((folder, kibs)) => (-kibs, folder))
}

test "each outermost folder's sudden growth is logged just once, whatever is removed or moved" (
  seed: u32,
  rebuilds: Bool,
  is_busy: Bool,
) {
  var rng = random.new(seed), model = LogModel {}
  act(users + empty_folders(["p/bob/run", "q", "q/run"]))
  for i, folder in Volume.folder_paths() {
    old_folder = folder_names.joined(folder, "old{i}")
    Volume.act(:make_folder(old_folder))
    model.grow("{old_folder}/data", rng.below(600))
  }

  model.unlogged.clear()
  var watcher = start([], Settings { ..settings, surge: 100 * 1024 }, pause: 0s)
  for step in 0..25 {
    // Nothing is written after the tenth step, so nothing grows old before it's logged.
    for turn in 0..if step < 10 { 4 } else { 0 } {
      folders = Volume.folder_paths().filter(path => not path.contains("old"))
      (from, to) = (folders[1 + rng.below(folders.size - 1)], folders[rng.below(folders.size)])
      name = folder_names.joined(to, "{step}-{turn}")
      (old_files, new_files) = (
        model.files.keys().filter(path => path.contains("old")),
        model.files.keys().filter(path => not path.contains("old")),
      )

      match rng.below(8) {
        0..=1 => if rng.choice(old_files) is some(file) {
          model.unlogged.push((file, -(model.files.swap_remove(file) else panic("it's listed"))))
          Volume.act(:remove(file.cut_last('/').0))
        }
        2 => model.move(from, name)
        3 if rebuilds => model.rebuild(from)
        3 => if rng.choice(new_files) is some(file) { model.move(file, name) }
        4 => if rng.choice(new_files) is some(file) { model.grow(file, rng.below(120)) }
        else => model.grow(name, rng.below(120))
      }

      watcher.work(if is_busy { :behind } else { :caught_up })
    }

    count = surges().size
    _ = tasks.sleep(1s)
    watcher.monitor.run_round(Events { is_all: not is_busy })
    (lines, wanted) = (surges()[count..], model.take_lines())
    expect lines.map(line => Text(line.cut_text(" within").0))
      == wanted.map(((_, kibs)) => "sudden growth of {Units.readable.show(kibs * 1024)}")
    for i, line in lines {
      for cause in line.split(',') { expect is_within(cause.cut_last(' ').1 else "", wanted[i].0) }
    }
  }
}
