// The names whose removal may not be that of the file that the tree has under them.
//
// An event doesn't say which file it's about. If a name's file was moved away, what's removed next
// is another, and the moved one mustn't be forgotten. Lost events may have hidden such a move.
import ./volume { FolderId }

type Doubt { is_about_all: Bool = false, names: Set<Text> = Set() }

pub type Doubts {
  until_visit: Map<FolderId, Doubt> = Map(),
  // Events from before a visit may still be waiting after it.
  until_read: Map<FolderId, Doubt> = Map(),
}

pub fn Doubts.new() -> Doubts { Doubts {} }

pub fn Doubts.add_name(edit self, folder: FolderId, name: Str) {
  @until_visit.get_or_insert(folder, Doubt {}).names.add(name)
}

pub fn Doubts.add_folder(edit self, folder: FolderId) {
  @until_visit.get_or_insert(folder, Doubt {}).is_about_all = true
}

pub fn Doubts.has(self, folder: FolderId, name: Str) -> Bool {
  covers(@until_visit, folder, name) or covers(@until_read, folder, name)
}

fn covers(doubts: Map<FolderId, Doubt>, folder: FolderId, name: Str) -> Bool {
  doubts.get(folder) is some(doubt) and (doubt.is_about_all or doubt.names.has(name))
}

// Call this when nothing is left to look at in the folder.
pub fn Doubts.end_visit(edit self, folder: FolderId) {
  ended = @until_visit.swap_remove(folder) else return
  edit doubt = @until_read.get_or_insert(folder, Doubt {})
  doubt.is_about_all = doubt.is_about_all or ended.is_about_all
  doubt.names.add_all(ended.names)
}

// Call this when every event that was waiting has been taken in.
pub fn Doubts.end_reading(edit self) { @until_read = Map() }
