import ./samples { published, today }

// Withdraws these datasets, with the heading "gone", and gives them any successors.
fn retire(edit register: Register, ids: [Size], successors: [Size]) {
  for id in ids { register.withdraw(id, "gone\n") }
  if not successors.is_empty() { register.refer(ids, successors) }
}

fn texts(register: Register) -> List<Text> { of(register).map(notice => notice?.text() else "") }

test "a list follows successors to any depth, and names each dataset once, where it is now" {
  var register = published(["old", "north", "south", "west", "all"])
  retire(edit register, [0], [1, 2, 3])
  expect texts(register) == ["gone\nSee: north\nSee: south\nSee: west\n", "", "", "", ""]

  retire(edit register, [1], [4])
  retire(edit register, [2], [4, 3])
  retire(edit register, [3], [])
  register.relocate(4, "z/all", today)
  expect texts(register) == [
    "gone\nAlso withdrawn: west\nSee: z/all\n",
    "gone\nSee: z/all\n",
    "gone\nAlso withdrawn: west\nSee: z/all\n",
    "gone\n",
    "",
  ]
}

test "a list is in the order of its locations' own bytes, however they're shown" {
  latin1 = system.decode_file_name([0xe9])
  var register = published(["old", "\u{ff21}", latin1, "é", "a/b", "a.b", "B"])
  retire(edit register, [0], [1, 2, 3, 4, 5, 6])
  expect texts(register)[0] == "gone\nSee: B\nSee: a.b\nSee: a/b\nSee: é\nSee: %E9\nSee: \u{ff21}\n"
}

test "a long chain of splits and merges is followed at once" {
  depth = 5000
  paths = List.filled_by(2 * depth + 2, id => Text("{id}"))
  var register = published(paths.map(path => path[..]))
  for id in 0..2 * depth {
    next = id / 2 * 2 + 2
    retire(edit register, [id], [next, next + 1])
  }

  expect lists(register).all(list => list == ["10000", "10001"])
}

test "only lines that name published files can be an earlier list" {
  register = published(["a/x", "100%", system.decode_file_name([0xe9])])
  expect is_list(each("", "See: a/x\n", "See: 100%\nAlso withdrawn: %E9\n"), register)
  expect not is_list(
    each("\n", "See: a/x", "See: a\n", "See: b\n", "a/x\n", "See: a/x\nAsk Ann.\n"),
    register,
  )
}
