// A sparse file can be 8 EiB long, so the lengths of two of them needn't fit in an Int.
pub type ByteCount = i128

// The unit in which Linux counts occupied space, on every file system.
const block_bytes = 512

// What a file or a subtree uses. The space of folders themselves is kept apart from that of files,
// because a move can change it.
pub data Usage {
  apparent: ByteCount = 0,
  in_files: ByteCount = 0,
  in_folders: ByteCount = 0,
  files: Int = 0,
}

pub fn Usage.of_file(length: Int, blocks: Int) -> Usage {
  Usage { apparent: length, in_files: i128(blocks) * block_bytes, files: 1 }
}

pub fn Usage.of_folder(blocks: Int) -> Usage { Usage { in_folders: i128(blocks) * block_bytes } }

pub fn Usage.occupied(self) -> ByteCount { @in_files + @in_folders }

pub fn Usage.plus(self, other: Usage) -> Usage {
  Usage {
    apparent: @apparent + other.apparent,
    in_files: @in_files + other.in_files,
    in_folders: @in_folders + other.in_folders,
    files: @files + other.files,
  }
}

pub fn Usage.negated(self) -> Usage {
  Usage { apparent: -@apparent, in_files: -@in_files, in_folders: -@in_folders, files: -@files }
}

pub fn Usage.minus(self, other: Usage) -> Usage { @plus(other.negated()) }

// Lets a claim speak of all of a Usage's numbers at once.
pub type Measure = apparent | in_files | in_folders | files

pub spec fn Usage.amount(self, measure: Measure) -> Int {
  match measure {
    :apparent => Int(@apparent)
    :in_files => Int(@in_files)
    :in_folders => Int(@in_folders)
    :files => @files
  }
}
