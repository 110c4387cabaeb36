fn causes_of(branches: [(Size, Int)]) -> List<(Int, i128)> {
  explain(branches.map(((parent, growth)) => Branch { parent, growth }))
    .map(cause => (Int(cause.branch), cause.growth))
}

test "the deepest folder is named, and not those above it" {
  expect causes_of([(0, 100), (0, 98), (1, 95)]) == [(2, 95)]
}

test "many small subfolders are named by their parent" {
  expect causes_of([(0, 100), (0, 100)] + List.filled(20, (Size(1), 5))) == [(1, 100)]
}

test "a folder is named for what its subfolders leave unexplained" {
  expect causes_of([(0, 100), (0, 100), (1, 60)]) == [(2, 60), (1, 40)]
}

test "if others have shrunk, only as many are named as it takes" {
  expect causes_of([(0, 100), (0, 300), (0, 500), (0, -700)]) == [(2, 500)]
}
