import ./fake_volume { Action, FakeVolume }
import ./tracker { Tracker }
import ./tracking { act, sample, settle, start }
import ./volume { Volume }

with Volume = FakeVolume.new()

fn Tracker.act_in(edit self, step: Step, actions: [Action]) {
  @advance_journal(step)
  act(actions)
  settle(edit self)
}

fn Tracker.log_all(edit self, first: Step = 0) {
  for place in places_since(@tree, 0) { @mark_logged(place, first) }
}

// In each of the first three steps.
fn Tracker.unlogged_in(self, path: Str) -> List<ByteCount> {
  folder = @tree.find(path) else panic("it's on the disk")
  place = places_since(@tree, 0).first_where(each => each.homes == [folder]) else return [0, 0, 0]
  place.unlogged(0, 3)
}

test "what's logged stays so when its file moves or is removed, and is still growth" {
  var tracker = start(sample)
  tracker.act_in(0, [:write("a/new", 2048)])
  tracker.act_in(1, [:write("a/new", 6144)])
  tracker.log_all(first: 1)
  tracker.act_in(2, [:move("a/new", "b/new")])
  expect tracker.unlogged_in("b") == [1024, 0, 0] and tracker.tree.journal.total_since(0) == 3072
  tracker.act_in(2, [:remove("b/new")])
  expect tracker.unlogged_in("b") == [1024, 0, -3072]
}

test "a removal that's been logged only offsets what's put back in its place" {
  var tracker = start(sample)
  tracker.act_in(0, [:remove(each("a/big", "a/big/data"))])
  tracker.log_all()
  tracker.act_in(1, [:write("a/new", 2048)])
  tracker.act_in(2, [:make_folder("a/big"), :write("a/big/data", 1_000_000 + 4096)])
  expect tracker.unlogged_in("a") == [0, 1024, 0] and tracker.unlogged_in("a/big") == [0, 0, 2048]
}

test "a file with several names is in a place of its own" {
  var tracker = start(sample + [:link("b/log", "a/log")])
  tracker.act_in(0, [:write("b/log", 9000), :write("b/new", 2048)])
  expect places_since(tracker.tree, 0).map(place => place.homes.size).sorted() == [1, 2]
}
