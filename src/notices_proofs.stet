// Why following each succession once finds all that it leads to.
part of notices

spec fn are_ends(ends: Set<Size>, register: Register, succession: Size) -> Bool {
  require succession < register.successions.size

  not ends.is_empty()
    and (every id in ends {
      id < register.datasets.size and register.datasets[id].succession is none
    })
    and every id: Size { ends.has(id) == leads_to(register, succession, id) }
}

// A succession ends at its own successors that have none, and wherever the others' successions end.
proof fn joins_up(register: Register, succession: Size, reached: [Set<Size>], ends: Set<Size>) {
  require succession < reached.size == register.successions.size
  require every later in succession + 1..reached.size { are_ends(reached[later], register, later) }
  require every end: Size {
    ends.has(end) == any id in register.successions[succession] {
      if register.datasets[id].succession is some(next) {
        reached[next].has(end)
      } else {
        id == end
      }
    }
  }

  claim are_ends(ends, register, succession)

  first = register.successions[succession][0]
  prove if register.datasets[first].succession is some(next) {
    ends.has(reached[next].keys()[0])
  } else {
    ends.has(first)
  }

  // So the succession leads to each of these ends, and to no other.
  prove every end in ends { leads_to(register, succession, end) }
  prove every end: Size {
    if leads_to(register, succession, end) { ends.has(end) }
  }
}
