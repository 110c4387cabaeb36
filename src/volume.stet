// What the watcher knows of the file system that it measures.
import ./usage { Usage }

// Identifies a file. The tree never leaves one file system, so it needs no device number.
pub type Inode = Int

// Identifies a folder wherever it's moved. Inode numbers are reused at once, so the time of its
// creation is included. That's 0 if it can't be found out.
pub data FolderId { inode: Inode, born: Int = 0 }

// Anything that isn't a folder counts as a file. `links` includes any names outside the tree.
pub data FileFacts { inode: Inode, length: Int, blocks: Int, links: Int = 1 }

pub fn FileFacts.usage(self) -> Usage { Usage.of_file(@length, @blocks) }
