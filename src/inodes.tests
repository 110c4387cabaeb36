type Number = Int where -3 <= it <= 3
type Call = find(Number) | find_reused(Number) | forget(Number)

test "no two files are ever given one number, and each keeps its own" (calls: List<Call>) {
  var inodes = Inodes.new(), counted = Set<Inode>(), on_disk = Map<Number, Inode>()
  for call in calls {
    match call {
      :find(number) | :find_reused(number) => {
        var inode = inodes.latest(number)
        if on_disk.has(number) and call is :find(_) {
          expect inode == on_disk[number]
          continue
        }

        if inode is some(earlier) and counted.has(earlier) { inode = none }
        given = inode else inodes.renew(number, other => counted.has(other))
        expect counted.add(given)
        on_disk[number] = given
      }
      :forget(inode) => if counted.has(inode) {
        counted.swap_remove(inode)
        on_disk.retain((_, other) => other != inode)
        inodes.forget(inode)
      }
    }
  }

  for inode in counted { inodes.forget(inode) }
  expect inodes.stand_ins.is_empty() and inodes.numbers.is_empty()
}
