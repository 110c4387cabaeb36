// What the watcher knows of the file system that it measures.
import system { FsError }
import ./usage { Usage }

// Identifies a file. The tree never leaves one file system, so it needs no device number. The
// number of a file that's gone is soon reused, so in the tree it may be a stand-in.
pub type Inode = Int

// Identifies a folder wherever it's moved. Inode numbers are reused at once, so the time of its
// creation is included. That's 0 if it can't be found out.
pub data FolderId { inode: Inode, born: Int = 0 }

// Anything that isn't a folder counts as a file. `links` includes any names outside the tree.
pub data FileFacts {
  inode: Inode,
  length: Int,
  blocks: Int,
  links: Int = 1,
  is_regular: Bool = true,
  // When it was last written, linked or renamed, by the clock that gives times of creation.
  changed: Int = 0,
}

pub fn FileFacts.usage(self) -> Usage { Usage.of_file(@length, @blocks) }

// The number that a folder's events carry. It stays the same when the folder moves.
pub type WatchId = Int

// The bytes of the whole disk that are in use, and those that ordinary users can still take.
pub data Space { used: Int, available: Int }

// The tree that's being measured. Others may change it between any two calls. A path is relative to
// the top, which is "". No symbolic link is followed.
pub port Volume {
  // Opens the folder for `list` and `look`, and returns its own blocks. It's `:elsewhere` unless
  // the path still leads to that very folder.
  enter(path: Str, folder: FolderId) -> entered(Int) | denied(Int) | elsewhere | failed(FsError)
  list() -> ok(List<Text>) | failed(FsError)

  // A mount point counts as `:nothing`.
  look(name: Str) -> file(FileFacts) | folder(FolderId) | nothing | failed(FsError)

  // When the regular file that `look` has just found was created. This costs several looks. It's
  // `:elsewhere` if the file has lost the name since.
  born(name: Str, inode: Inode) -> at(Int) | unknown | elsewhere
  leave()

  // Watches whichever folder is at the path now. One that's watched already keeps its number.
  watch(path: Str) -> ok(WatchId) | failed(FsError)
  unwatch(id: WatchId)

  // It's none if the disk can't say.
  space() -> Space?
}
