import system { FakeLog }
import tasks
import ./fake_volume { FakeVolume, top }
import ./tracking { act, sample }
import ./volume { Volume }

with Volume = FakeVolume.new(), Log = FakeLog.new()

const settings = Settings { top_path: "/work", audit_rate: 0 }

fn Monitor.run_for(edit self, time: Duration) {
  for _ in 0..time / 1s {
    for _ in 0..4 { @run_round(Events { changes: Volume.take_events() }) }
    _ = tasks.sleep(1s)
  }
}

fn start(take chosen: Settings = settings) -> Monitor {
  act(sample)
  var monitor = Monitor.new(top, chosen)
  monitor.run_for(1s)
  monitor
}

fn Monitor.ask(self, question: Question) -> Reply { @answer(question, :bytes, is_current: true) }

test "totals are given for any folder of the tree" {
  monitor = start()
  expect monitor.ask(:totals("/work/a/big", 1))
    == :report("OCCUPIED  APPARENT  FOLDER\n  500224   1000000  a/big\n", [])
  expect monitor.ask(:totals("b/log", 1)) == :refused("no folder \"b/log\" has been found in /work")
}

test "an answer that may be stale or incomplete says so" {
  expect Monitor.new(top, settings).warnings(is_current: false)
    == ["the first scan hasn't finished, so the totals are too low"]

  Volume.max_watches = 2
  act(sample + [:set_locked("b", true)])
  expect start().warnings(is_current: false) == [
    "the watcher is still catching up, so the totals may be stale",
    "the totals may be incomplete: couldn't read 1 folder, such as b (access is denied)",
    "the totals may lag: polling 1 folder with no watch (is fs.inotify.max_user_watches too low?)",
  ]
  expect Log.lines.count(line => line.contains("max_user_watches")) == 1
}
