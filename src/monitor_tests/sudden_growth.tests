// The lines of sudden growth in the log.
import random
import system { FakeLog }
import tasks
import ../fake_volume { Action, FakeVolume }
import ../folder_names
import ../monitor { Settings, Watcher, hour_settings, rule, settings, start, surges }
import ../reports { Units }
import ../rules { Rule }
import ../tracking { act, sample }
import ../volume { Volume }
import ./disks { Rebuild, build, clean, fill, lose_events, make, mib, project, replacement, users }

with Volume = FakeVolume.new(), Log = FakeLog.new()

test "sudden growth is logged once, but slow growth and moves aren't" {
  var watcher = start(sample)
  Volume.act(:move("a/big", "b/big"))
  for second in 1..30 {
    Volume.act(:write("a/slow", second * 10_240))
    watcher.run_each_second(1s)
  }

  watcher.run_each_second(10s)
  act([:write("b/big/core", 409_600), :write("a/dump", 204_800)])
  watcher.run_each_second(1m)
  expect Log.lines.filter(line => line.contains("sudden"))
    == ["sudden growth of 300.0 KiB within 10s: 200.0 KiB in b/big, 100.0 KiB in a"]
}

test "a burst is logged however long the watcher sleeps after it" {
  var watcher = start(sample)
  Volume.act(:write("a/dump", 409_600))
  watcher.catch_up()
  _ = tasks.sleep(each(1s, 11s, 10m))
  watcher.run_each_second(20s)
  expect surges().size == 1 and surges()[0].ends_with(": 200.0 KiB in a")
}

// A watcher that saw the 200 MiB in p/ann/old removed a minute ago.
fn after_cleanup(others: List<Action> = []) -> Watcher {
  var watcher = start(users + make("p/ann/old", 200) + others + sample, hour_settings)
  watcher.run_each_step(1h)
  watcher.run_each_step(1m, after: [:remove("p/ann/old")])
  watcher
}

// The line for growth that's all in one folder. These watchers run a second into each step.
fn line_for(mibs: Int, folder: Str) -> Text {
  "sudden growth of {mibs}.0 MiB within 5m 1s: {mibs}.0 MiB in {folder}"
}

test "a folder's sudden growth is logged despite a removal elsewhere, and not again after a move" {
  var watcher = after_cleanup()
  watcher.run_each_step(1m, after: make("p/bob/run", 90))
  expect surges() == [line_for(90, "p/bob/run")]
  watcher.run_each_step(1h, after: [
    each(:move("p/bob/run", "run"), :move("p/bob/run/data", "p/cy/data")),
  ])
  expect surges().size == 1
}

test "each folder that grew suddenly gets a line, the largest first and then by name" {
  var watcher = after_cleanup()
  watcher.run_each_step(1m, after: [fill("p/bob", 60), fill("p/cy", 70)])
  expect surges() == [line_for(70, "p/cy"), line_for(60, "p/bob")]
  expect watcher.growth_of(".") == ["-70"]
  watcher.run_each_step(1m, after: [fill("p/cy", 120), fill("p/bob", 110)])
  expect surges()[2..] == [line_for(50, "p/bob"), line_for(50, "p/cy")]
}

test "a folder has to grow by the whole size to be logged" {
  var watcher = after_cleanup()
  mibs = each(49, 50)
  watcher.run_each_step(1h, after: [fill("p/bob", mibs)])
  expect surges() == if mibs == 49 { [] } else { [line_for(50, "p/bob")] }
}

test "growth that's been logged doesn't count toward a line for any folder above it" {
  var watcher = after_cleanup()
  watcher.run_each_step(30s, after: make("p/bob/run", 90))
  watcher.run_each_step(30s, after: make("p/ann/old", 200) + [fill("p/bob", 30)])
  expect surges().size == 1
  watcher.run_each_step(1h, after: [fill("p/cy", 25)])
  expect surges()[1..]
    == ["sudden growth of 55.0 MiB within 5m 1s: 30.0 MiB in p/bob, 25.0 MiB in p/cy"]
}

test "a folder that fills with files that were written elsewhere a step earlier is logged" {
  var watcher = after_cleanup([:make_folder("incoming")])
  for step in 0..4 {
    watcher.run_each_step(30s, after: [
      :move("incoming/data", "p/bob/{step}"),
      fill("incoming", 20),
    ])
  }

  expect surges() == ["sudden growth of 60.0 MiB within 5m 31s: 60.0 MiB in p/bob"]
}

test "a hard-linked file's growth counts in each folder that has it, but is only logged once" {
  var watcher = after_cleanup([fill("p/bob", 0), :link("p/bob/data", "p/cy/link")])
  (in_bob, in_cy) = (each(0, 50), each(10, 55))
  watcher.run_each_step(1h, after: [
    fill("p/bob", 45),
    :write("p/bob/more", 2 * in_bob * mib),
    fill("p/cy", in_cy),
  ])
  expect surges() == match (in_bob, in_cy) {
    (0, _) => [line_for(45 + in_cy, "p/cy")]
    (_, 10) => [line_for(95, "p/bob")]
    else => [line_for(100, "p/cy"), line_for(50, "p/bob")]
  }
}

test "a folder's burst is logged however long the watcher sleeps after it" {
  var watcher = after_cleanup()
  watcher.run_each_step(0s, after: [fill("p/bob", 90)])
  _ = tasks.sleep(each(6m, 3h))
  watcher.run_each_step(1h)
  expect surges().size == 1 and surges()[0].ends_with(": 90.0 MiB in p/bob")
}

test "whatever came before, moving folders logs nothing and gives the whole tree no estimate" (
  seed: u32,
  has_short_queue: Bool,
) {
  var rng = random.new(seed)
  budgets: List<Rule> = [rule("", 100 * mib)]
  var watcher = start(sample, Settings { ..settings, surge: 10_000, budgets })
  Volume.max_events = if has_short_queue { 2 } else { 1000 }
  for _ in 0..20 {
    actions = List.filled_by(4, _ => Volume.random_action(edit rng))
    watcher.race(edit rng, actions.filter(action => action is not :set_locked(_, _)))
  }

  // A write through a hard link outside the tree would otherwise be found later.
  watcher.monitor.rescan()
  watcher.run_each_second(125s)
  count = surges().size
  for step in 0..20 {
    folders = Volume.folder_paths()
    (from, to) = (folders[rng.below(folders.size)], folders[rng.below(folders.size)])
    watcher.race(edit rng, [:move(from, folder_names.joined(to, "{step}"))])
    expect surges().size == count
      and watcher.lines(:budgets, units: :bytes)[1].ends_with(" 0 not growing .")
  }
}

test "the log of sudden growth doesn't blame a rebuilt folder" {
  var watcher = start(project + sample)
  watcher.follow(clean + build())
  watcher.run_each_second(20s)
  expect surges() == ["sudden growth of 10.0 MiB within 6s: 10.0 MiB in p/logs"]
}

test "a rebuild isn't logged later on, when its removal has grown old" {
  var watcher = start(project + sample)
  act(clean)
  watcher.run_each_second(each(1s, 5s, 9s))
  act(build())
  watcher.run_each_second(1m)
  expect surges().is_empty()
}

test "a folder that's rebuilt after a cleanup is only logged for what it adds" {
  var watcher = after_cleanup()
  mibs = each(200, 260)
  Volume.max_events = each(0, 1000)
  watcher.run_each_step(1h, after: make("p/ann/old", mibs))
  expect surges() == if mibs == 200 { [] } else { [line_for(60, "p/ann/old")] }
}

test "a rebuild isn't logged just because a line has counted its removal" {
  var watcher = after_cleanup(make("p/bob/obj", 100))
  watcher.run_each_step(1m, after: [
    :remove(each("p/bob/obj", "p/bob/obj/data")),
    fill("p/bob", 160),
  ])
  expect surges() == [line_for(60, "p/bob")]
  watcher.run_each_step(1h, after: make("p/bob/obj", 100))
  expect surges().size == 1
}

test "a folder's rebuild isn't logged after a line for the whole tree, and another cleanup" {
  var watcher = after_cleanup()
  watcher.run_each_step(1m, after: [fill("p/bob", 300)])
  watcher.run_each_step(1m, after: [:remove("p/bob/data")])
  watcher.run_each_step(1h, after: make("p/ann/old", 200))
  expect surges() == ["sudden growth of 100.0 MiB within 5m 1s: 300.0 MiB in p/bob"]
}

test "a folder that's been logged isn't logged again when it's rebuilt" {
  var watcher = after_cleanup()
  watcher.run_each_step(1m, after: make("p/bob/run", 90))
  watcher.run_each_step(each(0s, 1m), after: [:remove("p/bob/run")])
  watcher.run_each_step(1h, after: make("p/bob/run", 90))
  expect surges() == [line_for(90, "p/bob/run")]
}

test "a rebuilt folder isn't logged for being on the move as a step ends" {
  var watcher = after_cleanup()
  watcher.run_each_step(1m, after: make("p/ann/old", 200))
  act([:move("p/ann/old", "../old")])
  watcher.run_each_second(1m, :behind)
  watcher.run_each_step(1h, after: [:move("../old", "p/cy/old")])
  expect surges().is_empty()
}

test "a rebuild that's found in the middle of a long rescan is logged for just what it added" {
  var watcher = start(project + sample)
  mibs = each(100, 130)
  lose_events()
  act(clean + build(mibs))
  watcher.run_each_second(5s, :behind)
  watcher.run_each_second(20s)
  line = "sudden growth of 30.0 MiB within 7s: 30.0 MiB in p/build/obj"
  if mibs == 100 { expect surges().is_empty() } else { expect surges() == [line] }
}

test "a rescan that never ends doesn't silence the log" {
  var watcher = start(project + sample)
  lose_events()
  act(clean + build(500))
  watcher.run_each_second(1m, :behind)
  expect surges() == ["sudden growth of 500.0 MiB within 12s: 500.0 MiB in p/build/obj"]
}

test "a file that's found to be replaced in the middle of a long rescan isn't logged" {
  var watcher = start(project + sample)
  lose_events()
  act([:remove("p/build/obj/data"), fill("p/build/obj", 100)])
  watcher.run_each_second(5s, :behind)
  watcher.run_each_second(20s)
  expect surges().is_empty()
}

type Mibs = Int where 0 <= it <= 2000

test "however a build is replaced during a rescan, the log has just what it added" (
  way: Rebuild,
  mibs: Mibs,
  is_linked: Bool,
  loses_events: Bool,
) {
  var watcher = start(project + sample)
  link = "p/build/obj/link"
  if is_linked { Volume.act(:link("p/build/obj/data", link)) }
  watcher.catch_up()
  Volume.reuses_inodes = false
  Volume.max_events = if loses_events { 0 } else { 1000 }
  Volume.act(:remove(link))
  act(replacement(way, ["p/build", "p/build/obj"], mibs))
  watcher.run_each_second(5s, :behind)
  watcher.run_each_second(20s)
  added = Units.readable.show((mibs - 100) * mib)
  expect surges().size == if mibs > 100 { 1 } else { 0 }
  for line in surges() {
    expect line.starts_with("sudden growth of {added} ")
    expect line.ends_with(": {added} in p/build/obj")
  }
}

test "a file that's replaced as a step ends only holds up the log if it could cancel the burst" {
  var watcher = start(project + sample)
  replaced = each("b/log", "p/build/obj/data")
  act([fill("q", 100), :move("q/data", replaced)])
  watcher.run_one_round()
  _ = tasks.sleep(1s)
  watcher.catch_up()
  expect surges().size == if replaced == "b/log" { 1 } else { 0 }
}

test "a folder's line waits while a rescan still counts the files that were replaced in it" {
  var watcher = after_cleanup(make("p/bob/run", 100))
  mibs = each(100, 160)
  lose_events()
  act([:remove(each("p/bob/run", "p/bob/run/data"))])
  act(make("p/bob/run", mibs))
  watcher.run_each_second(1m, :behind)
  expect surges().is_empty()
  watcher.run_each_step(1h)
  line = "sudden growth of 60.0 MiB within 6m 1s: 60.0 MiB in p/bob/run"
  expect surges() == if mibs == 100 { [] } else { [line] }
}

test "a line that waits isn't lost if its folder moves, or if the rescan never ends" {
  var watcher = after_cleanup()
  Volume.reuses_inodes = false
  act([:move("b/log", "../log")] + make("p/bob/run", 90))
  watcher.run_each_second(1m, :behind)
  act([:move("p/bob/run", "run")])
  watcher.run_each_second(each(1m, 20m), :behind)
  watcher.run_each_step(1h)
  expect surges().size == 1 and surges()[0].ends_with(": 90.0 MiB in run")
}
