const top = FolderId { inode: 0 }
const a = FolderId { inode: 1 }
const b = FolderId { inode: 2 }
const inner = FolderId { inode: 3 }

// The folders are a, a/inner and b.
fn sample() -> Tree {
  var tree = Tree.new(top)
  _ = tree.set_folder(top, "a", a)
  _ = tree.set_folder(top, "b", b)
  _ = tree.set_folder(a, "inner", inner)
  tree
}

fn Tree.put(edit self, folder: FolderId, name: Str, inode: Inode, length: Int) {
  _ = @set_file(folder, name, FileFacts { inode, length, blocks: 8 })
}

// The apparent lengths of the top, a, b and inner.
fn Tree.lengths(self) -> Text {
  [top, a, b, inner].map(id => "{@total(id).apparent}").join(" ")
}

test "a file counts in every folder above it, as it grows, shrinks and vanishes" {
  var tree = sample()
  tree.put(inner, "f", 10, 100)
  expect tree.lengths() == "100 100 0 100"
  tree.put(inner, "f", 10, 30)
  expect tree.lengths() == "30 30 0 30"
  tree.remove_file(inner, "f")
  expect tree.lengths() == "0 0 0 0"
}

test "a file with several names counts once in each subtree that has one" {
  var tree = sample()
  for folder in [inner, a, b] { tree.put(folder, "f", 10, 100) }
  tree.put(b, "g", 10, 100)
  expect tree.lengths() == "100 100 100 100"
  tree.put(b, "f", 10, 500)
  expect tree.lengths() == "500 500 500 500"
  tree.remove_file(inner, "f")
  tree.remove_file(b, "f")
  expect tree.lengths() == "500 500 500 0"
}

// The apparent length of each folder whose total changes.
fn Tree.lengths_without(self, skipped: [FolderId]) -> Map<FolderId, ByteCount> {
  Map.of_pairs(@totals_without(Set.of(skipped)).map((id, total) => (id, total.apparent)))
}

test "a file is only left out of a folder if all its names there are skipped" {
  var tree = sample()
  tree.put(inner, "plain", 10, 1)
  for folder in [inner, b] { tree.put(folder, "shared", 11, 20) }
  for name in ["twice", "again"] { tree.put(inner, name, 12, 300) }
  for folder in [inner, a] { tree.put(folder, "near", 13, 4000) }
  expect tree.lengths() == "4321 4321 20 4321" and tree.lengths_without([]).is_empty()
  expect tree.lengths_without([inner]) == Map.of_pairs([(top, i128(4020)), (a, i128(4000))])
  expect tree.lengths_without([inner, b]) == Map.of_pairs([(top, i128(4000)), (a, i128(4000))])
  expect tree.lengths_without([b]) == Map.of_pairs([(top, i128(4321))])
  expect tree.lengths_without([a, b]) == Map.of_pairs([(top, i128(0))])
}

test "sparse files can be longer in all than an Int holds, and folders occupy space too" {
  var tree = sample()
  for inode in 10..14 { tree.put(a, "{inode}", inode, Int.max_value()) }
  tree.set_blocks(inner, 8)
  expect tree.total(top).apparent == i128(Int.max_value()) * 4
  expect tree.total(top).occupied() == 5 * 4096
}

test "a moved folder takes its files along, and one that's linked from outside it still counts once" {
  var tree = sample()
  tree.put(inner, "plain", 10, 1)
  for folder in [inner, b] { tree.put(folder, "linked", 11, 20) }
  expect tree.lengths() == "21 21 20 21"
  expect tree.set_folder(b, "new", inner) == :moved
  expect tree.lengths() == "21 0 21 21" and tree.child(a, "inner") is none
  expect tree.set_folder(inner, "loop", b) == :refused
}

test "a stray is counted until it's released, and isn't released once it has turned up" {
  var tree = sample()
  tree.put(inner, "f", 10, 100)
  tree.clear(a, "inner")
  expect tree.lengths() == "100 100 0 100" and tree.chain(inner) is none
  expect tree.set_folder(b, "found", inner) == :moved
  expect tree.release_all(tree.next_mark()) == [] and tree.lengths() == "100 0 100 100"

  mark = tree.next_mark()
  tree.clear(b, "found")
  tree.clear(top, "b")
  expect tree.release_all(mark) == []
  expect tree.release_all(tree.next_mark()) == [inner, b] and tree.total(top) == Usage {}
}

// Few names and files, so that changes often meet.
type Few = Int where 0 <= it <= 3

type Change =
  | put(folder: Few, name: Few, file: Few, length: u16)
  | remove(folder: Few, name: Few)
  | move(folder: Few, parent: Few)

// Works each total out from nothing. Folders are numbered as in `sample`.
type Model {
  parents: List<Int> = [0, 0, 0, 1],
  names: Map<(Int, Int), Int> = Map(),
  lengths: Map<Int, Int> = Map(),
}

fn Model.is_within(self, folder: Int, outer: Int) -> Bool {
  folder == outer or (folder != 0 and @is_within(@parents[folder], outer))
}

fn Model.total(self, outer: Int) -> Int {
  var files = Set<Int>()
  for (folder, _), file in @names {
    if @is_within(folder, outer) { files.add(file) }
  }

  files.keys().sum(file => @lengths[file])
}

test "every total equals a count from nothing" (changes: List<Change>) {
  var tree = sample(), model = Model {}
  for change in changes {
    match change {
      :put(folder, name, file, length) => {
        tree.put(FolderId { inode: folder }, "{name}", file, length)
        model.names[(folder, name)] = file
        model.lengths[file] = length
      }
      :remove(folder, name) => {
        tree.remove_file(FolderId { inode: folder }, "{name}")
        model.names.swap_remove((folder, name))
      }
      :move(folder, parent) => {
        before = tree.total(top)
        placement =
          tree.set_folder(FolderId { inode: parent }, "d{folder}", FolderId { inode: folder })
        expect (placement == :refused) == model.is_within(parent, folder)
        expect tree.total(top) == before
        if placement != :refused { model.parents[folder] = parent }
      }
    }

    expect tree.release_all(tree.next_mark()) == []
    for folder in 0..4 {
      expect tree.total(FolderId { inode: folder }).apparent == model.total(folder)
    }
  }
}
