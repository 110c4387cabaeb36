// Which folders `growth` names, through moves, rebuilds and saves.
import random
import system { FakeLog }
import ../fake_volume { Action, FakeVolume }
import ../growth
import ../monitor { minute_settings, start, surges, whole_growth }
import ../tracking { act, sample }
import ../volume { Volume }
import ./disks { build, clean, empty_folders, fill, make, project, save }

with Volume = FakeVolume.new(), Log = FakeLog.new()

test "growth is put down to the deepest folder, for as long as it's recent" {
  var watcher = start(sample)
  Volume.act(:write("a/big/new", 2048))
  watcher.run_each_second(1m)
  expect watcher.lines(:growth(".", none), units: :bytes)
    == ["The tree grew by 1024 in the last 1m 0s.", "GROWTH FOLDER", "1024 a/big"]
  expect watcher.lines(:growth(".", 10_000), units: :bytes)
    == ["The tree didn't grow in the last 10s."]
  expect watcher.lines(:growth("b", none), units: :bytes) == ["b didn't grow in the last 1m 0s."]
  watcher.run_each_second(62s)
  expect watcher.lines(:growth(".", none), units: :bytes)
    == ["The tree didn't grow in the last 2m 0s."]
}

test "a move is never named as growth, and real growth is named where it is now" {
  var watcher = start(sample)
  act([:make_folder("b/tmp"), :write("b/tmp/download", 20_480)])
  watcher.run_each_second(1s)
  act([:move("a/big", "b/big"), :move("b/log", "log"), :move("b/tmp/download", "a/download")])
  watcher.run_each_second(1s)
  expect watcher.lines(:growth(".", none), units: :bytes)[1..] == ["GROWTH FOLDER", "10240 a"]
}

test "a folder that only replaces an older one doesn't hide the real growth" {
  var watcher = start(sample)
  act([:make_folder("a/next"), :write("a/next/data", 1_000_000), :write("b/new", 2048)])
  watcher.run_each_second(1s)
  Volume.act(:remove("a/big"))
  watcher.run_each_second(1s)
  expect watcher.lines(:growth(".", none), units: :bytes)[1..] == ["GROWTH FOLDER", "1024 b"]
  Volume.act(:remove("a"))
  watcher.run_each_second(1s)
  expect watcher.lines(:growth(".", none), units: :bytes)
    == ["The tree shrank by 498688 in the last 3s."]
}

test "measuring the growth of many folders at once gives what asking about each does" (seed: u32) {
  var rng = random.new(seed), watcher = start(sample)
  for _ in 0..30 {
    for _ in 0..6 { Volume.act(Volume.random_action(edit rng)) }
    if rng.below(2) == 0 {
      watcher.run_each_second(1s)
    } else {
      watcher.run_each_second(1s, :behind)
    }

    (tree, first) = (watcher.tracker().tree, rng.below(30))
    paths = (Volume.folder_paths() + ["missing"]).filter(_ => rng.below(3) > 0)
    found = growth.measure_each(tree, paths, first)
    for path in paths {
      expect found.get(path) == tree.find(path).map(id => growth.measure(tree, id, path, first))
    }
  }
}

test "a rebuilt folder isn't blamed, whether it's made in place or renamed into place" {
  var watcher = start(project + sample)
  watcher.follow(
    each(clean + build(), build(folder: "p/new") + clean + [:move("p/new", "p/build")])
  )
  expect watcher.growth_of(".") == ["10", "p/logs 10"]
  expect watcher.growth_of("p/build") == ["0"] and watcher.growth_of("p/build/obj") == ["0"]
}

test "a folder that's rebuilt larger is blamed for the difference" {
  var watcher = start(project + sample)
  watcher.follow(clean + build(130))
  expect watcher.growth_of(".") == ["40", "p/build/obj 30", "p/logs 10"]
}

test "a folder that's rebuilt smaller has shrunk" {
  var watcher = start(project + sample)
  watcher.follow(clean + build(96))
  expect watcher.growth_of(".") == ["6", "p/logs 10"] and watcher.growth_of("p/build") == ["-4"]
}

test "a subfolder that doesn't come back counts against the nearest folder above it" {
  var watcher = start(project + sample)
  watcher.follow(clean + build(inner: "bin"))
  expect watcher.growth_of(".") == ["10", "p/logs 10"] and watcher.growth_of("p/build") == ["0"]
  expect watcher.growth_of("p/build/bin") == ["100", "p/build/bin 100"]
}

test "a rebuilt folder takes the removal along when it moves" {
  var watcher = start(project + sample)
  watcher.follow(clean + build() + [:move("p/build", "q/build")])
  expect watcher.growth_of(".") == ["10", "p/logs 10"] and watcher.growth_of("q") == ["0"]
}

test "a rebuild that's only found by a rescan isn't blamed" {
  var watcher = start(project + sample)
  Volume.reuses_inodes = each(true, false)
  Volume.max_events = 0
  act(clean + build())
  watcher.run_each_second(1s)
  Volume.max_events = 1000
  watcher.follow([])
  expect watcher.growth_of(".") == ["10", "p/logs 10"]
  expect watcher.growth_of("p/build") == ["0"] and watcher.growth_of("p/build/obj") == ["0"]
}

test "a folder that isn't made again counts against its parent" {
  var watcher = start(project + sample)
  watcher.follow(clean)
  expect watcher.growth_of(".") == ["-90"] and watcher.growth_of("p") == ["-90"]
}

test "a removal only counts against a rebuilt folder while it's within the period" {
  var watcher = start(project + sample)
  act(clean)
  watcher.run_each_second(1m)
  watcher.follow(build())
  expect watcher.growth_of("p/build") == ["0"]
  expect watcher.growth_of("p/build", last: 30s) == ["100", "p/build/obj 100"]
  watcher.run_each_second(1m)
  expect watcher.growth_of("p/build") == ["100", "p/build/obj 100"]
}

test "a subfolder that leaves before its parent is renamed into place inherits nothing" {
  var watcher = start(project + sample)
  moves: List<Action> = [:move("p/new/obj", "q/obj"), :move("p/new", "p/build")]
  for change in clean + build(folder: "p/new") + moves {
    Volume.act(change)
    watcher.run_each_second(1s, :behind)
  }

  watcher.follow([])
  expect watcher.growth_of("p/build") == ["-100"] and watcher.growth_of("q") == ["100", "q/obj 100"]
}

test "a moved file isn't new because its old name was briefly used again" {
  is_recent = each(false, true)
  old_file: List<Action> = if is_recent { [] } else { [fill("ann", 100)] }
  var watcher = start(empty_folders(["ann", "bob", "cy"]) + old_file, minute_settings)
  Volume.act(fill("ann", 100))
  watcher.run_each_second(2s)
  Volume.act(fill("cy", 10))
  watcher.run_each_second(1s)
  act([:move("ann/data", "bob/data"), fill("ann", 0), :remove("ann/data")])
  watcher.run_each_second(10s)
  expect surges().size == if is_recent { 1 } else { 0 }
  for skips in [List<Text>(), ["ann"]] {
    lines = watcher.lines(whole_growth, skips)
    expect lines[0].starts_with("The tree grew by {if is_recent { 110 } else { 10 }}.0 MiB ")
    expect lines[2..] == [if is_recent { "100.0 MiB bob" } else { "10.0 MiB cy" }]
  }
}

test "folders that save a file aren't blamed, though each copy gets the last one's number" {
  names = List.filled_by(20, i => "u{i.zero_pad(2)}")
  var watcher =
    start(names.flat_map(name => make(name, 20)) + empty_folders(["cy"]), minute_settings)
  Volume.act(fill("cy", 10))
  watcher.run_each_second(1s)
  saves = names.flat_map(name => save(name, 20))
  var rng = random.new(0)
  if each(true, false) { act(saves) } else { watcher.race(edit rng, saves) }
  watcher.run_each_second(1s)
  expect watcher.growth_of(".") == ["10", "cy 10"]
  for name in names { expect watcher.growth_of(name) == ["0"] }
}

test "a new file is blamed where it's written, though another folder has just saved one" {
  var watcher = start(empty_folders(["ann", "bob"]) + [fill("ann", 100)], minute_settings)
  act(save("ann", 100) + [fill("bob", 100)])
  watcher.run_each_second(10s)
  expect watcher.growth_of(".") == ["100", "bob 100"] and watcher.growth_of("ann") == ["0"]
  expect surges().size == 1 and surges()[0].ends_with(": 100.0 MiB in bob")
}

test "a rescan tells a removal and a new file from a rename" {
  var watcher =
    start(empty_folders(["p", "p/ann", "p/bob"]) + [fill("p/ann", 100)], minute_settings)
  is_renamed = each(false, true)
  Volume.max_events = 0
  act(
    if is_renamed {
      [:move("p/ann/data", "p/bob/data")]
    } else {
      [:remove("p/ann/data"), fill("p/bob", 100)]
    }
  )
  watcher.run_each_second(10s)
  expect ["p/ann", "p/bob", "."].map(folder => watcher.growth_of(folder)[0])
    == if is_renamed { ["0", "0", "0"] } else { ["-100", "100", "0"] }
  expect surges().size == if is_renamed { 0 } else { 1 }
}
