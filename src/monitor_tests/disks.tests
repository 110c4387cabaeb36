// Disks for a watcher to start with, and changes to make to them.
import ../fake_volume { Action, FakeVolume }
import ../volume { Volume }

with Volume = FakeVolume.new()

pub const mib = 1 << 20

// Makes the folder's file, which is called data, occupy this much. Half of each of the
// fake's files is a hole.
pub fn fill(folder: Str, mibs: Int) -> Action { :write("{folder}/data", 2 * mibs * mib) }

pub fn empty_folders(paths: [Text]) -> List<Action> { paths.map(path => Action.make_folder(path)) }

pub fn make(folder: Str, mibs: Int) -> List<Action> { [:make_folder(folder), fill(folder, mibs)] }

// Saves a folder's file by renaming a copy over it.
pub fn save(folder: Str, mibs: Int) -> List<Action> {
  [:write("{folder}/copy", 2 * mibs * mib), :move("{folder}/copy", "{folder}/data")]
}

pub const users = empty_folders(["p", "p/ann", "p/bob", "p/cy"])

pub const homes = empty_folders(["home", "home/ann", "home/bob"])

pub fn build(mibs: Int = 100, folder: Str = "p/build", inner: Str = "obj") -> List<Action> {
  [:make_folder(folder), :make_folder("{folder}/{inner}"), fill("{folder}/{inner}", mibs)]
}

pub const clean: List<Action> = [:remove("p/build")]

pub const project = empty_folders(["p", "p/logs", "q"]) + build()

pub type Rebuild = whole_folder | same_name | new_name | renamed_over

// Replaces the file that `fill` wrote in the last of these folders, each of which is in the one
// before. `whole_folder` makes them all again.
pub fn replacement(way: Rebuild, nested: [Text], mibs: Int) -> List<Action> {
  folder = nested[nested.size - 1]
  (data, other) = ("{folder}/data", "{folder}/other")
  match way {
    :whole_folder => [Action.remove(nested[0])] + empty_folders(nested) + [fill(folder, mibs)]
    :same_name => [:remove(data), fill(folder, mibs)]
    :new_name => [:remove(data), :write(other, 2 * mibs * mib)]
    :renamed_over => [:write(other, 2 * mibs * mib), :move(other, data)]
  }
}

// From now on every event is lost, and no inode number is used again. So whatever is replaced stays
// counted until the rescan ends.
pub fn lose_events() {
  Volume.reuses_inodes = false
  Volume.max_events = 0
}

// Every path that the sample and the fake's random actions can make, to two levels.
pub fn short_paths() -> List<Text> {
  names: List<Text> = ["a", "b", "c", "big"]
  names + names.flat_map(outer => names.map(inner => "{outer}/{inner}"))
}
