// Which file each inode number means now.
//
// A new file can get the number of one that's gone but is still counted. The tree then knows it by
// a stand-in, which is a number that none of its other files has.
import ./volume { Inode }

pub type Inodes {
  stand_ins: Map<Inode, Inode> = Map(),  // by the number on the disk
  numbers: Map<Inode, Inode> = Map(),    // by the stand-in
  last: Inode = 0,
}

pub fn Inodes.new() -> Inodes { Inodes {} }

// What the tree calls the latest file with this number. It's none if the number is itself in use as
// a stand-in.
pub fn Inodes.latest(self, number: Inode) -> Inode? {
  if @stand_ins.get(number) is some(stand_in) { return stand_in }
  if @numbers.has(number) { none } else { number }
}

// Returns the stand-in for a new file with this number.
pub fn Inodes.renew(edit self, number: Inode, is_taken: fn(Inode) -> Bool) -> Inode {
  @last -= 1
  while is_taken(@last) { @last -= 1 }
  @stand_ins[number] = @last
  @numbers[@last] = number
  @last
}

// Call this when the tree forgets a file.
pub fn Inodes.forget(edit self, inode: Inode) {
  number = @numbers.swap_remove(inode) else return
  if @stand_ins.get(number) == inode { @stand_ins.swap_remove(number) }
}
