// The text that an administrator reads.
import printf
import unicode
import ./tracker { Tracker }
import ./tree { Tree }
import ./usage { ByteCount }
import ./volume { FolderId }

pub type Units = readable | bytes

pub fn Units.of(is_exact: Bool) -> Units {
  if is_exact { :bytes } else { :readable }
}

pub fn Units.show(self, size: ByteCount) -> Text {
  if self is :bytes { return "{size}" }
  if Int.of(size) is some(small) { printf.format_size(small, :binary) } else { "{size >> 60} EiB" }
}

// Anyone can name a folder, so the name mustn't be able to forge a line or drive the terminal.
pub fn shown_path(path: Str) -> Text {
  if path.is_empty() { "." } else { printf.replace_control_chars(path) }
}

fn joined(path: Str, name: Str) -> Text {
  if path.is_empty() { name } else { "{path}/{name}" }
}

// Lists the folder and those to `depth` below it, each followed by its subfolders, largest first.
pub fn totals(tree: Tree, start: FolderId, start_path: Str, depth: Size, units: Units) -> Text {
  var rows: List<List<Text>> = [["OCCUPIED", "APPARENT", "FOLDER"]]
  var left: List<(FolderId, Text, Int)> = [(start, start_path, 0)]
  while left.pop() is some((folder, path, level)) {
    total = tree.total(folder)
    rows.push([units.show(total.occupied()), units.show(total.apparent), shown_path(path)])
    if level == depth { continue }

    var inner =
      tree.children(folder).filter_map((_, node) => if node is :folder(id) { id } else { none })
    inner.sort_by(id => (-tree.total(id).occupied(), tree.name(id)))
    for id in reverse inner { left.push((id, joined(path, tree.name(id)), level + 1)) }
  }

  unicode.format_table(rows, [:right, :right])
}

// Says which folders couldn't be read, or returns none if all could.
pub fn unreadable(tracker: Tracker) -> Text? {
  for folder, reason in tracker.unreadable {
    path = tracker.tree.path(tracker.tree.chain(folder) else continue)
    count = tracker.unreadable.size.with_noun("folder", "folders")
    return "the totals may be incomplete: couldn't read {count}, such as {shown_path(path)} ({reason})"
  }

  none
}

// Says how many folders have no watch, or returns none if all have one.
pub fn unwatched(tracker: Tracker) -> Text? {
  if tracker.unwatched.is_empty() { return none }
  count = tracker.unwatched.size.with_noun("folder", "folders")
  "the totals may lag: polling {count} with no watch (is fs.inotify.max_user_watches too low?)"
}
