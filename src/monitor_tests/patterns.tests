// Budgets that are given by a pattern, and reloading them.
import random
import system { FakeLog }
import tasks
import ../fake_volume { FakeVolume }
import ../monitor {
  Settings, Watcher, home_settings, random_pause, rule, settings, start, start_quiet_hour,
}
import ../protocol { Question }
import ../rules { Rule, Rules }
import ../tracker { Events }
import ../tracking { act, sample }
import ../usage { ByteCount }
import ../volume { Volume }
import ./disks { empty_folders, fill, homes, make, mib, short_paths }

with Volume = FakeVolume.new(), Log = FakeLog.new()

// The name and the size of each folder's budget.
fn Watcher.limits(self) -> List<Text> {
  @rows().map(row => match row.budget {
    :folder(path, limit) => "{path} {limit / mib}"
    :disk => "disk"
  })
}

test "a pattern gives each folder that it fits a row, for as long as it's there" {
  budgets = home_settings.budgets + [rule("home/bob", 1024 * mib), rule("*/cy", 5 * mib)]
  var watcher = start(
    homes + empty_folders(["home/cy", "proj", "proj/cy"]) + [fill("home", 1)],
    Settings { ..home_settings, budgets },
    pause: 0s,
  )
  expect watcher.limits() == ["home/ann 100", "home/cy 100", "home/bob 1024", "proj/cy 5", "disk"]
  watcher.run_each_step(each(0s, 1m), after: [:make_folder("home/dee"), :remove("home/ann")])
  expect watcher.limits() == ["home/cy 100", "home/dee 100", "home/bob 1024", "proj/cy 5", "disk"]
}

test "a folder that arrives full has risen from nothing, over all the pattern's history" {
  var watcher = start_quiet_hour(homes, home_settings)
  watcher.run_each_step(each(0s, 1m), after: make("home/al", 60))
  expect watcher.lines(:budgets)[1] == "60.0 MiB 100.0 MiB 720.0 MiB in 3m 19s home/al"
}

// Both get the same events, and leave the same watches, since they do the same work.
fn run_both(edit first: Watcher, edit second: Watcher) {
  for _ in 0..4 {
    events = Events { changes: Volume.take_events() }
    first.monitor.run_round(events)
    second.monitor.run_round(events)
  }
}

// Only a path that's named has a row while it's missing.
fn expect_same_rows(watcher: Watcher, named: Watcher) {
  rows = watcher.rows().filter(row => row.forecast is not none)
  wanted = named.rows().filter(row => row.forecast is not none)
  expect rows.size == wanted.size and wanted.all(row => rows.has(row))
}

test "a pattern's row is the one that naming its path would have given" (seed: u32) {
  var rng = random.new(seed)
  limit = 1 + rng.below(100_000)
  act(sample)
  patterns: List<Rule> = [rule("*", limit), rule("*/*", limit)]
  var watcher = Watcher.new(Settings { ..settings, budgets: patterns })
  var named =
    Watcher.new(Settings { ..settings, budgets: short_paths().map(path => rule(path, limit)) })
  for _ in 0..40 {
    run_both(edit watcher, edit named)
    expect_same_rows(watcher, named)
    expect watcher.rows().all(row => row.forecast is not none)
    _ = tasks.sleep(random_pause(edit rng))
    for _ in 0..2 { Volume.act(Volume.random_action(edit rng)) }
  }
}

test "a folder that's made later has the history of every pattern that has covered its path" {
  var watcher = start_quiet_hour(homes, home_settings)
  is_covered_throughout = each(true, false)
  if not is_covered_throughout { watcher.set_budgets([]) }
  watcher.set_budgets([rule("*/al", 100 * mib)])
  watcher.run_each_step(1m)
  watcher.run_each_step(0s, after: make("home/al", 60))
  expect watcher.lines(:budgets)[1]
    == if is_covered_throughout {
      "60.0 MiB 100.0 MiB 720.0 MiB in 3m 19s home/al"
    } else {
      "60.0 MiB 100.0 MiB 3.5 GiB in 39s home/al"
    }
}

test "nothing is kept of old patterns, or of a folder that went a window ago" {
  var watcher = start(homes + [fill("home/ann", 5)], home_settings, pause: 0s)
  watcher.run_each_step(1m)
  watcher.set_budgets([rule("*/*", mib)])
  watcher.run_each_step(62m, after: [:remove("home/ann")])
  expect watcher.all_gauges().by_path.keys() == ["home/bob"] and watcher.all_gauges().eras.size == 1
}

fn random_rules(edit rng: random.Rng) -> List<Rule> {
  folders: List<Text> = ["*", "*/*", "a/*", "*/a", "*/b", "a", "b", "a/a", "a/b", "b/a"]
  folders.filter(_ => rng.below(3) == 0).map(folder => rule(folder, 1 + rng.below(100_000)))
}

// Names each path that the rules cover.
fn spelled_out(budgets: [Rule]) -> List<Rule> {
  rules = Rules.new(budgets)
  short_paths().filter_map(path => rule(path, try rules.limit(path)))
}

fn Watcher.rates(self) -> Map<Text, (ByteCount, Duration)> {
  Map.of_pairs(@rows().filter_map(row => {
    forecast = try row.forecast
    name: Text = if row.budget is :folder(path, _) { path } else { "disk" }
    (name, (forecast.grown, forecast.span))
  }))
}

test "a reload changes no total, growth or rate, and patterns go on matching their names" (
  seed: u32,
) {
  var rng = random.new(seed)
  act(sample)
  var watcher = Watcher.new(settings), named = Watcher.new(settings)
  for _ in 0..40 {
    if rng.below(4) == 0 {
      (before, budgets) = (copy watcher, random_rules(edit rng))
      watcher.set_budgets(budgets)
      named.set_budgets(spelled_out(budgets))
      for question in [Question.totals(".", 9), :growth(".", none)] {
        expect watcher.ask(question) == before.ask(question)
      }

      (rates, old_rates) = (watcher.rates(), before.rates())
      for path, rate in rates { expect rate == (old_rates.get(path) else (0, 0s)) }
    }

    run_both(edit watcher, edit named)
    expect_same_rows(watcher, named)
    _ = tasks.sleep(random_pause(edit rng))
    for _ in 0..2 { Volume.act(Volume.random_action(edit rng)) }
  }
}
