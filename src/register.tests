import ./samples { published, today }

test "a retired path is refused to another dataset, and its own may come back" {
  var register = published(["a/x", "b/y"])
  register.relocate(0, "c/x", today)
  expect register.dataset_at("a/x")?.location == "c/x"
  expect register.publish("a/x", "new", today) fails :taken("a/x")
  expect register.relocate(1, "a/x", today) fails :taken("a/x")

  register.relocate(0, "a/x", today)
  expect register.dataset_at("c/x")?.location == "a/x"
}

test "a file's path never becomes a folder, nor a folder's a file" {
  var register = published(["a/x"])
  register.relocate(0, "b/x", today)
  expect register.publish("a", "new", today) fails :was_folder("a")
  expect register.relocate(0, "a/x/2024/x", today) fails :below_dataset("a/x/2024/x", "a/x")
  expect register.relocate(0, "../x", today) fails :invalid("../x")
}

test "the paths within a folder include retired ones" {
  var register = published(["a/x", "a/s/y", "ab/z"])
  register.relocate(0, "b/x", today)
  expect register.paths_within("a") == ["a/s/y", "a/x"]
  expect register.paths_within("a/x") == ["a/x"]
  expect register.paths_within("c").is_empty()
}

test "a register reads back whole, with its folders" {
  var register = published(["a/x", "a/s/y"])
  register.relocate(0, "b/x", today)
  register.withdraw(1, "gone")
  register.refer([1], [0])
  for plan in ["first", "second"] { register.record_plan(plan) }
  expect decode(register.encode()) == register
}

test "a register that breaks its rules isn't read" {
  saved = published(["a/x", "b/y"]).encode()
  expect decode(saved.replace(`"dataset":1`, `"dataset":0`)) fails json.Error { .. }
  expect decode(saved.replace(`"dataset":1`, `"dataset":2`)) fails json.Error { .. }
  expect decode(saved.replace("b/y", "../y")) fails Clash.invalid("../y")
  expect decode(saved.replace("b/y", "a/x/y")) fails Clash.below_dataset("a/x/y", "a/x")
}

// The first dataset's successor is the second, and the second's is the third.
fn with_chain() -> Register {
  var register = published(["a", "b", "c"])
  for id in 0..2 {
    register.withdraw(id, "gone")
    register.refer([id], [id + 1])
  }

  register
}

test "successors that are missing, unknown or in a circle aren't read" {
  saved = with_chain().encode()
  for successions in ["[[1]]", "[[1],[]]", "[[1],[3]]", "[[1],[0]]", "[[1],[1]]"] {
    expect decode(saved.replace("[[1],[2]]", successions)) fails json.Error { .. }
  }

  expect decode(saved.replace(`"notice":"gone",`, "")) fails json.Error { .. }
}

test "a register doesn't follow from one whose successors it forgets" {
  earlier = with_chain()
  var later = copy earlier
  later.refer([0], [2])
  expect later.follows_from(earlier) and not earlier.follows_from(later)
}
