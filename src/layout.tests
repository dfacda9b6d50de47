import ./samples { published, today }

fn links(register: Register) -> List<Text> {
  var lines = List<Text>()
  for path, entry in of(register) {
    if entry is :link(target) { lines.push("{path} -> {target}") }
  }

  lines.sorted()
}

// Publishes a/x, a/s/y and a/s/z, and then moves all three, once for each list.
fn after_moves(moves: [[Str; 3]]) -> Register {
  var register = published(["a/x", "a/s/y", "a/s/z"])
  for locations in moves {
    for id, location in locations { register.relocate(id, location, today) }
  }

  register
}

test "a tree that never moved has no links, and lists each folder before what's in it" {
  entries = of(after_moves([]))
  expect entries.keys() == ["a", "a/x", "a/s", "a/s/y", "a/s/z"]
  expect entries.values() == [:folder, :dataset, :folder, :dataset, :dataset]
}

test "a folder that moved whole leaves one link, which follows it" {
  expect links(after_moves([["b/x", "b/s/y", "b/s/z"]])) == ["a -> b"]
  expect links(after_moves([["b/x", "b/s/y", "b/s/z"], ["c/x", "c/s/y", "c/s/z"]]))
    == ["a -> c", "b -> c"]
}

test "the link expands only as far as the contents scatter" {
  expect links(after_moves([["b/x", "b/s/y", "b/s/z"], ["c/x", "b/s/y", "b/s/z"]]))
    == ["a/s -> b/s", "a/x -> c/x", "b/x -> c/x"]
}

test "contents that come together again need only one link" {
  expect links(after_moves([["b/x", "a/s/y", "a/s/z"], ["b/x", "b/s/y", "b/s/z"]])) == ["a -> b"]
}

test "a folder with an earlier link in it keeps individual links, so that none is chained" {
  expect links(after_moves([["a/w", "a/s/y", "a/s/z"], ["b/w", "b/s/y", "b/s/z"]]))
    == ["a/s -> b/s", "a/w -> b/w", "a/x -> b/w"]
}

test "no link points to a folder above itself" {
  expect links(after_moves([["a/x", "a/y", "a/z"]])) == ["a/s/y -> a/y", "a/s/z -> a/z"]
}

test "a folder that moved into itself keeps links to the new subfolder" {
  expect links(after_moves([["a/old/x", "a/old/s/y", "a/old/s/z"]]))
    == ["a/s -> a/old/s", "a/x -> a/old/x"]
}
