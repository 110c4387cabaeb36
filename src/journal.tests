const folder = FolderId { inode: 1 }

test "changes are recorded from the first step, and forgotten when they're old" {
  var journal = Journal.new()
  journal.record(7, 1000)
  journal.advance(0)
  journal.record(7, 20)
  journal.advance(steps_kept)
  journal.record(7, 3)
  expect journal.total_since(0) == 23 and journal.total_since(1) == 3
  journal.advance(steps_kept + 1)
  expect journal.shares_since(0, _ => [folder]).map((homes, change) => (homes[0], change))
    == [(folder, 3)]
  expect journal.record_departure(7, 1023).since(0) == -1020
  journal.record(8, 1)
  journal.advance(3 * steps_kept)
  expect journal.files.is_empty()
}
