// What `growth` and the log make of hard-linked files.
import random
import system { FakeLog }
import tasks
import ../fake_volume { Action, FakeVolume }
import ../growth
import ../monitor { minute_settings, start, surges, whole_growth }
import ../shares
import ../tracking { act }
import ../volume { Volume }
import ./disks { empty_folders, fill, make, mib }

with Volume = FakeVolume.new(), Log = FakeLog.new()

// A file in the first folder, with a hard link in the second.
fn build_linked(mibs: Int, first: Str = "cache/out", second: Str = "ann/out") -> List<Action> {
  make(first, mibs) + [:make_folder(second), :link("{first}/data", "{second}/data")]
}

const linked = empty_folders(["cache", "ann", "cy"]) + build_linked(100)

const linked_folders: List<Action> = [:remove("cache/out"), :remove("ann/out")]

test "a clean rebuild of a hard-linked file isn't blamed, whichever name is removed first" {
  var watcher = start(linked, minute_settings)
  act(each(linked_folders, linked_folders.reversed()))
  watcher.catch_up()
  act(build_linked(100) + [fill("cy", 10)])
  watcher.run_each_second(10s)
  expect watcher.growth_of(".") == ["10", "cy 10"] and surges().is_empty()
  expect watcher.growth_of("ann") == ["0"] and watcher.growth_of("cache") == ["0"]
}

test "a rebuilt file isn't blamed if its hard links are all under a folder that's removed" {
  target = [Action.make_folder("target")] + build_linked(100, "target/deps", "target/bin")
  var watcher = start(empty_folders(["cy"]) + target, minute_settings)
  Volume.act(:remove("target"))
  watcher.catch_up()
  act(target + [fill("cy", 10)])
  watcher.run_each_second(10s)
  expect watcher.growth_of(".") == ["10", "cy 10"] and surges().is_empty()
}

test "a hard-linked file that's rebuilt larger is blamed once, for the difference" {
  var watcher = start(linked, minute_settings)
  act(each(linked_folders, linked_folders.reversed()))
  watcher.catch_up()
  act(build_linked(160))
  watcher.run_each_second(10s)
  expect watcher.growth_of(".") is ["60", "cache/out 60" | "ann/out 60"]
  expect surges().size == 1 and surges()[0].starts_with("sudden growth of 60.0 MiB ")
  expect surges()[0].cut(':').1 is some(" 60.0 MiB in cache/out" | " 60.0 MiB in ann/out")
}

test "a hard link that's rebuilt as a separate file is growth" {
  var watcher = start(linked, minute_settings)
  Volume.act(:remove("ann/out"))
  watcher.catch_up()
  act(make("ann/out", 100))
  watcher.run_each_second(10s)
  expect watcher.growth_of(".") == ["100", "ann/out 100"]
  expect surges().size == 1 and surges()[0].ends_with(": 100.0 MiB in ann/out")
}

const build_folders: List<Text> = ["p", "p/x", "p/y", "q", "q/x", "r"]

// Writes each file under the first of its names, in a drawn order, and links it to the rest.
fn build_all(edit rng: random.Rng, names: [List<Text>], sizes: [Int]) -> List<Action> {
  var actions = empty_folders(build_folders)
  for i, mibs in sizes {
    var paths = copy names[i]
    rng.shuffle(edit paths)
    actions.push(:write(paths[0], 2 * mibs * mib))
    actions.extend(paths[1..].map(path => Action.link(paths[0], path)))
  }

  actions
}

test "however files are linked, a rebuild is blamed and logged for just what it adds" (
  seed: u32,
  removes_folders: Bool,
  loses_events: Bool,
  adds: Bool,
) {
  var rng = random.new(seed)
  names = List.filled_by(4, file => {
    List.filled_by(1 + rng.below(3), name => "{build_folders[rng.below(6)]}/{file}-{name}")
  })

  sizes = List.filled_by(4, _ => 50 + rng.below(50))
  var watcher = start(build_all(edit rng, names, sizes), minute_settings)
  before = Volume.fresh_scan()
  Volume.max_events = if loses_events { 0 } else { 1000 }
  var removed = if removes_folders { copy build_folders } else { names.flat_map(paths => paths) }
  rng.shuffle(edit removed)
  new_sizes = sizes.map(mibs => if adds { mibs + rng.below(2) * rng.below(60) } else { mibs })
  extra = build_folders[rng.below(6)]
  actions = removed.map(path => Action.remove(path)) + build_all(edit rng, names, new_sizes)

  // The watcher catches up at any points, and a few steps end meanwhile.
  for at, action in actions + [fill(extra, 10)] {
    Volume.act(action)
    if rng.below(3) == 0 { watcher.catch_up() }
    if at % 5 == 4 { _ = tasks.sleep(500ms) }
  }

  watcher.run_each_second(10s)
  grown = Map.of_pairs(Volume.fresh_scan()
    .map((path, now) => { (path, now.in_files - before[path].in_files) }))

  for path, change in grown {
    tree = watcher.tracker().tree
    found = growth.measure(tree, tree.find(path) else panic("it's on the disk"), path, 0)
    expect found.total == change and found.causes.all(cause => cause.growth <= grown[cause.path])
  }

  if not adds { expect watcher.growth_of(".") == ["10", "{extra} 10"] }
  if grown[""] < 50 * mib { expect surges().is_empty() }
}

test "a folder loses a linked file when it loses its own name, and not with the file's last" {
  var watcher = start(linked, minute_settings)
  Volume.act(:remove("ann/out/data"))
  is_soon = each(true, false)
  watcher.run_each_second(if is_soon { 1s } else { 4s })
  Volume.act(:remove("cache/out/data"))
  watcher.run_each_second(2s)
  Volume.act(fill("ann/out", 100))
  watcher.run_each_second(2s)
  expect watcher.growth_of("ann") == ["0"] and watcher.growth_of("cache") == ["-100"]
  expect watcher.growth_of("ann", last: 3s) == ["100", "ann/out 100"]
  expect surges().size == if is_soon { 0 } else { 1 }
}

test "a linked file's removal doesn't count where it had been moved from" {
  var watcher = start(linked, minute_settings)
  Volume.max_events = each(0, 1000)
  for action in [Action.move("ann/out/data", "cy/data"), :remove("cy/data"), :remove("cache/out")] {
    Volume.act(action)
    watcher.run_each_second(2s)
  }

  expect ["ann", "cy", "cache"].map(folder => watcher.growth_of(folder)[0]) == ["0", "-100", "-100"]
}

test "a linked file's rebuild isn't logged just because a line has counted its removal" {
  var watcher = start(
    empty_folders(["cache", "ann", "old"]) + build_linked(100) + [fill("old", 500)],
    minute_settings,
  )
  act(linked_folders + [:remove("old"), fill("cache", 160), fill("ann", 170)])
  watcher.run_each_second(1s)
  for action in build_linked(100) {
    Volume.act(action)
    watcher.catch_up()
    _ = tasks.sleep(500ms)
  }

  watcher.run_each_second(10s)
  expect surges().map(line => Text(line.cut(':').1 else ""))
    == [" 70.0 MiB in ann", " 60.0 MiB in cache"]
}

test "a linked file's rebuild isn't growth whichever of its folders is skipped, or after a move" {
  var watcher = start(linked, minute_settings)
  act(linked_folders + build_linked(100) + [fill("cy", 10)])
  watcher.run_each_second(1s)
  expect watcher.lines(whole_growth, [each("ann", "cache")])[2..] == ["10.0 MiB cy"]
  Volume.act(:move(each("ann/out", "cache/out"), "cy/out"))
  watcher.run_each_second(1s)
  expect watcher.growth_of(".") == ["10", "cy 10"]
  watcher.run_each_second(1m)
  expect shares.since(watcher.tracker().tree, 0).is_empty()
}
