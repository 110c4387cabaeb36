// Totals, and the warnings that come with an answer.
import system { FakeLog }
import ../fake_volume { FakeVolume }
import ../monitor { Watcher, home_settings, settings, start }
import ../tracking { sample }
import ../volume { Volume }
import ./disks { fill, homes }

with Volume = FakeVolume.new(), Log = FakeLog.new()

test "totals are given for any folder of the tree" {
  watcher = start(sample)
  expect watcher.ask(:totals("/work/a/big", 1))
    == :report("OCCUPIED  APPARENT  FOLDER\n  500224   1000000  a/big\n", [])
  expect watcher.ask(:totals("b/log", 1))
    == :refused("no folder \"b/log\" has been found in /work", [])
}

fn Watcher.warnings_if_behind(self) -> List<Text> {
  @monitor.answer(:budgets, :bytes, is_current: false).warnings()
}

test "an answer that may be stale or incomplete says so" {
  expect Watcher.new(settings).warnings_if_behind()
    == ["the first scan hasn't finished, so the totals are too low"]

  Volume.max_watches = 2
  expect start(sample + [:set_locked("b", true)]).warnings_if_behind() == [
    "the watcher is still catching up, so the totals may be stale",
    "the totals may be incomplete: couldn't read 1 folder, such as b (access is denied)",
    "the totals may lag: polling 1 folder with no watch (is fs.inotify.max_user_watches too low?)",
  ]
  expect Log.lines.count(line => line.contains("max_user_watches")) == 1
}

test "a folder that can't be read is warned of even while it's being moved" {
  var watcher = start(sample + [:set_locked("b", true)])
  watcher.monitor.rescan()
  Volume.upcoming.push_back((each(0..20), :move("b", "c")))
  for _ in 0..4 {
    watcher.run_one_round()
    expect watcher.ask(:budgets).warnings().any(line => line.contains("couldn't read 1 folder"))
  }
}

test "a folder isn't flatly denied to exist, if it may be in one that can't be read" {
  reply = start(sample + [:set_locked("a", true)]).ask(:totals("a/big", 1))
  expect reply is :refused(_, [warning]) and warning.contains("read 1 folder, such as a")
}

test "check warns of a folder that can't be read, whether or not a budget is used up" {
  mibs = each(0, 120)
  watcher =
    start(homes + [fill("home/ann", mibs), :set_locked("home/bob", true)], home_settings, pause: 0s)
  expect watcher.ask(:check) is :report(text, [warning])
    and text.is_empty() == (mibs == 0)
    and warning.contains("couldn't read 1 folder")
}
