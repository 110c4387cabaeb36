// Answers that leave folders out.
import random
import system { FakeLog }
import ../fake_volume { Action, FakeVolume, is_within }
import ../folder_names
import ../monitor { Settings, rule, settings, start, surges, whole_growth }
import ../protocol { Question }
import ../reports
import ../tracking { act, sample }
import ../usage { Usage }
import ../volume { Volume }
import ./disks { empty_folders, fill, mib }

with Volume = FakeVolume.new(), Log = FakeLog.new()

const scratch = empty_folders(["home", "home/ann", "home/ann/.cache", "home/bob", "tmp", "tmp/old"])
  + [fill("home/ann", 10), fill("home/ann/.cache", 50), fill("home/bob", 30), fill("tmp/old", 300)]

test "a skipped folder has no row, adds nothing above it, and is back in the next answer" {
  watcher = start(scratch)
  expect watcher.lines(:totals(".", 1), [each("tmp", "/work/tmp", "./tmp/")])[1..]
    == ["90.0 MiB 180.0 MiB .", "90.0 MiB 180.0 MiB home"]
  expect watcher.lines(:totals(".", 1))[1] == "390.0 MiB 780.0 MiB ."
}

test "rows are ordered by what's left in them" {
  watcher = start(scratch)
  expect watcher.lines(:totals("home", 2), ["home/*/.cache"])[1..]
    == ["40.0 MiB 80.0 MiB home", "30.0 MiB 60.0 MiB home/bob", "10.0 MiB 20.0 MiB home/ann"]
  expect watcher.lines(:totals("home", 2))[2] == "60.0 MiB 120.0 MiB home/ann"
}

test "a skip that fits no folder inside the one that's asked about does nothing" {
  watcher = start(scratch)
  skip = each("tmp", "home/nobody", "home/bob/data", "*/old", "bob", "hom")
  expect watcher.ask(:skipping([skip], :totals("home", 1))) == watcher.ask(:totals("home", 1))
}

test "the folder that's asked about can't be skipped, nor one above it or outside the tree" {
  watcher = start(scratch)
  expect watcher.ask(:skipping(["tmp", each("home", "*")], :totals(each("home", "home/bob"), 1)))
    == :refused("can't skip the folder that's asked about, or one above it", [])
  expect watcher.ask(:skipping([each(".", "", "/work")], :totals(each(".", "home"), 1)))
    == :refused("can't skip the folder that's asked about, or one above it", [])
  outside = each("../x", "/", "/workshop", "/*/tmp")
  expect watcher.ask(:skipping([outside], :totals(".", 1)))
    == :refused("--skip {outside} isn't a path inside /work", [])
}

test "a skipped folder that can't be read is still warned of" {
  var watcher = start(scratch)
  before = watcher.lines(:totals(".", 1), ["tmp"])
  Volume.act(:set_locked("tmp/old", true))
  watcher.catch_up()
  expect watcher.lines(:totals(".", 1), ["tmp"]) == before
  expect watcher.ask(:skipping([each("tmp", ".")], :totals(".", 1))).warnings()
    == ["the totals may be incomplete: couldn't read 1 folder, such as tmp/old (access is denied)"]
}

test "a skipped folder's removals don't hide growth, but one that's gone can't be skipped" {
  var watcher = start(scratch)
  act([:remove("tmp/old"), :make_folder("home/bob/run"), fill("home/bob/run", 40)])
  watcher.run_each_second(1s)
  expect watcher.lines(whole_growth) == ["The tree shrank by 260.0 MiB in the last 1s."]
  expect watcher.lines(whole_growth, ["tmp"]) == [
    "The tree grew by 40.0 MiB in the last 1s, leaving out 1 folder.",
    "GROWTH FOLDER",
    "40.0 MiB home/bob/run",
  ]
  expect watcher.lines(whole_growth, ["tmp/old"]) == watcher.lines(whole_growth)
}

const scratch_job: List<Action> = [
  :make_folder("tmp/job"),
  :make_folder("home/bob/run"),
  fill("tmp/job", 700),
  fill("home/bob/run", 40),
  fill("home/ann/.cache", 70),
]

test "what's left is explained afresh, and a skip inside another isn't counted again" {
  var watcher = start(scratch)
  act(scratch_job)
  watcher.run_each_second(1s)
  expect watcher.lines(whole_growth)[2..] == ["700.0 MiB tmp/job"]
  expect watcher.lines(whole_growth, ["tmp"]) == [
    "The tree grew by 60.0 MiB in the last 1s, leaving out 1 folder.",
    "GROWTH FOLDER",
    "40.0 MiB home/bob/run",
    "20.0 MiB home/ann/.cache",
  ]
  expect watcher.lines(whole_growth, ["tmp", "tmp/job", "home/*/.cache"]) == [
    "The tree grew by 40.0 MiB in the last 1s, leaving out 2 folders.",
    "GROWTH FOLDER",
    "40.0 MiB home/bob/run",
  ]
}

test "a skip changes no budget, and nothing in the log" {
  var watcher =
    start(scratch, Settings { ..settings, budgets: [rule("", 1024 * mib)], surge: 500 * mib })
  act(scratch_job)
  watcher.catch_up()
  _ = watcher.lines(whole_growth, ["tmp", "tmp/job", "home/*/.cache"])
  watcher.run_each_second(2s)
  row = watcher.lines(:budgets)[1]
  expect row.starts_with("1.1 GiB 1.0 GiB ") and row.ends_with(" used up .")
  expect surges() == ["sudden growth of 760.0 MiB within 2s: 700.0 MiB in tmp/job"]
}

test "growth counts just the skipped folders inside the one that's asked about" {
  watcher = start(scratch)
  expect watcher.lines(whole_growth, ["tmp", "tmp", "/work/tmp"])
    == ["The tree didn't grow in the last 0s, leaving out 1 folder."]
  expect watcher.lines(:growth("home", none), ["tmp"]) == ["home didn't grow in the last 0s."]
  expect watcher.lines(:growth("home", none), ["*/*"])
    == ["home didn't grow in the last 0s, leaving out 2 folders."]
  expect watcher.ask(:skipping(["*"], :growth("home/bob", none))) is :refused(_, [])
}

test "a skipped folder that's removed and made again takes its removals out with it" {
  var watcher = start(scratch)
  act([:remove("tmp"), :make_folder("tmp"), fill("home/bob", 40)])
  if each(true, false) { watcher.run_each_second(1s) } else { watcher.run_each_second(1s, :behind) }
  expect watcher.lines(whole_growth, ["tmp"])[2..] == ["10.0 MiB home/bob"]
}

test "a move into or out of a skipped folder isn't growth, but takes a file's growth along" {
  var watcher = start(scratch)
  act([:make_folder("tmp/in"), fill("tmp/in", 5), :make_folder("home/out"), fill("home/out", 9)])
  watcher.run_each_second(1s)
  for (from, to) in [("tmp/in", "home/in"), ("home/out", "tmp/out"), ("tmp/old", "home/old")] {
    Volume.act(:move(from, to))
  }

  watcher.run_each_second(1s)
  expect watcher.lines(whole_growth, ["tmp"]) == [
    "The tree grew by 5.0 MiB in the last 2s, leaving out 1 folder.",
    "GROWTH FOLDER",
    "5.0 MiB home/in",
  ]
}

// Paths of folders, with some parts changed to `*` or to another name.
fn random_skips(edit rng: random.Rng) -> List<Text> {
  folders = Volume.folder_paths()
  List.filled_by(rng.below(4), _ => {
    path = fake_volume.random_path(edit rng, folders)
    path.split('/').map(name => if rng.below(4) == 0 { "*" } else { Text(name) }).join("/")
  })
}

// The outermost folders inside the subject that a skip fits, or none if it has to be refused.
fn skipped_paths(skips: [Text], subject: Str) -> List<Text>? {
  fitting = Volume.folder_paths().filter(path => {
    names = path.split('/').list()
    path != "" and skips.any(skip => {
      parts = skip.split('/').list()
      parts.size == names.size
        and List
          .filled_by(parts.size, at => parts[at] == "*" or parts[at] == names[at])
          .all(fits => fits)
    })
  })

  if fitting.any(path => is_within(subject, path)) { return none }
  fitting.filter(path => {
    is_within(path, subject) and not fitting.any(outer => outer != path and is_within(path, outer))
  })
}

// The rows of `totals` for a folder and all those below it.
fn rows_of(scan: Map<Text, Usage>, path: Str) -> List<Text> {
  below = scan.keys().filter(inner => inner != path and is_within(inner, path))
  children = below.filter(inner => below.count(outer => is_within(inner, outer)) == 1)
  ["{scan[path].occupied()} {scan[path].apparent} {reports.shown_path(path)}"]
    + children
      .sorted_by(child => (-scan[child].occupied(), child[..]))
      .flat_map(child => rows_of(scan, child))
}

// Gives some files more names, anywhere in the tree.
fn link_at_random(edit rng: random.Rng) {
  folders = Volume.folder_paths()
  for link in 0..12 {
    file = folder_names.joined(folders[rng.below(folders.size)], "shared")
    Volume.act(:write(file, rng.below(100_000)))
    for _ in 0..rng.below(3) {
      Volume.act(:link(file, folder_names.joined(folders[rng.below(folders.size)], "{link}")))
    }
  }
}

test "totals with skips are those of a fresh scan that never enters the skipped folders" (
  seed: u32,
) {
  var rng = random.new(seed), watcher = start(sample)
  Volume.reports_every_name = true
  for _ in 0..4 {
    for _ in 0..15 { Volume.act(Volume.random_action(edit rng)) }
    link_at_random(edit rng)
    watcher.run_each_second(10s)  // Only the patrol sees a locked folder's own blocks change.
    (skips, whole) = (random_skips(edit rng), Volume.fresh_scan())
    for subject, _ in whole {
      question = Question.totals(subject, 99).without(skips)
      skipped = skipped_paths(skips, subject) else {
        expect watcher.ask(question) is :refused(_, _)
        continue
      }

      rows = watcher.lines(question, units: :bytes)[1..]
      expect rows == rows_of(Volume.fresh_scan_without(skipped), subject)
      if skipped.is_empty() { expect rows == rows_of(whole, subject) }
    }
  }
}

test "growth with skips is the change between fresh scans that never enter the skipped folders" (
  seed: u32,
) {
  var rng = random.new(seed)
  Volume.reports_every_name = true
  for _ in 0..12 {
    Volume.act(:make_folder(fake_volume.random_path(edit rng, Volume.folder_paths())))
  }

  link_at_random(edit rng)
  var watcher = start(sample)
  (skips, folders) = (random_skips(edit rng), Volume.folder_paths())
  before = Map.of(folders, subject => {
    (subject, Volume.fresh_scan_without(skipped_paths(skips, subject) else [])[subject])
  })

  for folder in folders {
    Volume.act(:write(folder_names.joined(folder, "shared"), rng.below(200_000)))
  }

  watcher.run_each_second(1s)
  for subject in folders {
    skipped = skipped_paths(skips, subject) else continue
    grown = Volume.fresh_scan_without(skipped)[subject].in_files - before[subject].in_files
    lines = watcher.lines(:growth(subject, none), skips, units: :bytes)
    expect lines[0].contains(if grown == 0 { " didn't grow " } else { " by {grown.abs()} " })
    expect lines[0].contains(" grew ") == (grown > 0) and (lines.size > 2) == (grown > 0)
    count = skipped.size.with_noun("folder")
    expect lines[0].ends_with(if skipped.is_empty() { " 1s." } else { ", leaving out {count}." })
    for row in lines[min(lines.size, 2)..] {
      expect not skipped.any(outer => is_within(row.cut(' ').1 else "", outer))
    }
  }
}
