const busy = FolderId { inode: 1 }
const quiet = FolderId { inode: 2 }

test "all that's asked of a folder makes one job" {
  var agenda = Agenda.new()
  for name in ["a", "b", "a"] { agenda.look_at(busy, name) }
  agenda.list(busy)
  expect agenda.next() == (busy, Job { should_list: true, names: Set.of(["a", "b"]) })
  expect agenda.next() is none and agenda.is_empty()
}

test "changes come first, but never hold up a scan for good" {
  var agenda = Agenda.new(), visited = List<FolderId>()
  agenda.list(quiet)
  for _ in 0..turns_per_scan {
    agenda.look_at(busy, "log")
    if agenda.next() is some((folder, _)) { visited.push(folder) }
  }

  expect visited[0] == busy and visited.has(quiet)
}

test "a parked job waits, unless it's canceled" {
  var agenda = Agenda.new()
  for folder in [busy, quiet] { agenda.park(folder, Job { should_list: true }) }
  agenda.cancel(busy)
  expect agenda.is_empty()
  agenda.unpark_all()
  expect agenda.next() == (quiet, Job { should_list: true }) and agenda.next() is none
}
