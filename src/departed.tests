import ./history { Entry }

const top = FolderId { inode: 0 }

fn folder(inode: Int) -> FolderId { FolderId { inode } }

fn changed(step: Step, change: ByteCount) -> History {
  History { entries: [Entry { step, change }] }
}

// Each folder is called "a", and is in the one that's numbered one less.
fn Departed.remove_nested(edit self, depth: Int) {
  for i in reverse 0..depth {
    @remove_folder(folder(i + 1), folder(i), "a", 0, (_, _, _) => none)
  }
}

test "removals at one path share an account, which is forgotten when the last of them is old" {
  var departed = Departed.new()
  for step in 1..=5 {
    departed.add_file(folder(2), changed(step, -10))
    departed.remove_nested(2)
  }

  expect departed.accounts.by_owner.size == 3 and departed.accounts.by_folder_since(2)[top] == -40
  departed.forget_before(5)
  expect departed.accounts.by_folder_since(0) == Map.of_pairs([(top, i128(-10))])
  departed.forget_before(6)
  expect departed.accounts.by_owner.is_empty()
}

test "a folder whose files came and went within a step leaves nothing" {
  var departed = Departed.new()
  departed.add_file(folder(1), changed(1, 0))
  departed.remove_nested(1)
  expect departed.accounts.by_owner.is_empty()
}

test "an account is inherited at any depth" {
  depth = 100_000
  var departed = Departed.new()
  departed.add_file(folder(depth), changed(0, -10))
  departed.remove_nested(depth)
  departed.reuse_name(top, "a", 0, (at, _, _) => Tenant {
    folder: folder(at.inode - 1),
    arrived: 0,
  })

  expect departed.accounts.by_folder_since(0)[folder(-depth)] == -10
}
