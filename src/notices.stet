// What a withdrawal notice says. Its heading is written once and kept in the register, and its list
// is worked out from where the dataset's successors are now.
part notices_proofs

import system
import time { Date }
import ./register { Register }
import ./tree_paths { in_byte_order }

// All the datasets of a replaced folder share one list, which may be long.
pub data Notice { heading: Text, list: Frozen<Text> }

pub fn Notice.text(self) -> Text { @heading + @list.value }

const served_label = "See: "
const withdrawn_label = "Also withdrawn: "

pub fn heading(location: Str, reason: Str, today: Date) -> Text {
  name = readable(location)
  "This dataset has been withdrawn.\n\nDataset: {name}\nWithdrawn: {today}\nReason: {reason}\n"
}

// Each dataset's notice, if it's withdrawn.
pub fn of(register: Register) -> List<Notice?> {
  claim has_headings(result, register) and has_lists(result, register, lists(register))

  with_lists(register, lists(register))
}

// Just the withdrawn datasets have notices, and each begins as it did when it was written.
pub spec fn has_headings(notices: [Notice?], register: Register) -> Bool {
  notices.size == register.datasets.size
    and every id, dataset in register.datasets { notices[id]?.heading == dataset.notice }
}

spec fn has_lists(notices: [Notice?], register: Register, listed: [List<Text>]) -> Bool {
  every id, dataset in register.datasets {
    if notices.get(id) is some(some(notice)) {
      if dataset.succession is some(own) {
        listed.get(own) is some(paths) and notice.list.value == list_text(register, paths)
      } else {
        notice.list.is_empty()
      }
    }
  }
}

// The same, but listing each dataset by the path that it had in `earlier`. That path works all
// through a change, while a new location only does once the dataset has arrived.
pub fn before_moves(register: Register, earlier: Register) -> List<Notice?> {
  claim has_headings(result, register)

  listed = follow(register).map(ids => {
    in_byte_order(ids.map(id => (earlier.datasets.get(id) else register.datasets[id]).location))
  })

  with_lists(register, listed)
}

// The new locations of the notices that both registers have, and whose text differs.
pub fn updated(was: Register, now: Register) -> List<Text> {
  present = of(now)
  var locations = List<Text>()
  for id, earlier in of(was) {
    if earlier is not none and earlier != present[id] { locations.push(now.datasets[id].location) }
  }

  in_byte_order(locations)
}

// For each succession, the locations of the datasets that it leads to.
pub fn lists(register: Register) -> List<List<Text>> {
  claim result.size == register.successions.size

  // A list has the present location of each dataset that its successors lead to, and nothing else.
  claim every succession, list in result {
    every id, dataset in register.datasets {
      list.has(dataset.location) == leads_to(register, succession, id)
    }
  }

  claim every list in result {
    every path in list { register.dataset_at(path)?.location == path }
  }

  // A reader is always sent somewhere, and never to a notice that only sends them on again.
  claim every list in result {
    not list.is_empty() and every path in list { register.dataset_at(path)?.succession is none }
  }

  follow(register).map(ids => in_byte_order(ids.map(id => register.datasets[id].location)))
}

// Whether following these successors, to any depth, ends at that dataset.
spec fn leads_to(register: Register, succession: Size, end: Size) -> Bool {
  require succession < register.successions.size
  decreases register.successions.size - succession

  any id in register.successions[succession] {
    if register.datasets[id].succession is some(next) {
      leads_to(register, next, end)
    } else {
      id == end
    }
  }
}

// It starts from the newest succession, since one only leads on to later ones. So each is followed
// once, however long a chain is.
fn follow(register: Register) -> List<Set<Size>> {
  claim result.size == register.successions.size
  claim every succession, ends in result { are_ends(ends, register, succession) }

  var reached = List.filled(register.successions.size, Set<Size>())
  for succession in reverse 0..register.successions.size {
    invariant reached.size == register.successions.size
    invariant every done in succession..reached.size { are_ends(reached[done], register, done) }

    var ends = Set<Size>(), onward = Set<Size>()
    successors = register.successions[succession]
    for done, id in successors {
      invariant every end: Size {
        ends.has(end) == (successors[..done].has(end) and register.datasets[end].succession is none)
      }

      invariant every next: Size {
        onward.has(next)
          == any seen in successors[..done] { register.datasets[seen].succession == next }
      }

      if register.datasets[id].succession is some(next) { onward.add(next) } else { ends.add(id) }
    }

    spec direct = ends
    for next in onward {
      invariant every end: Size {
        ends.has(end)
          == (direct.has(end)
            or any seen in onward { not _rest.has(seen) and reached[seen].has(end) })
      }

      ends.add_all(reached[next])
    }

    proof joins_up(register, succession, reached, ends)
    reached[succession] = ends
  }

  reached
}

fn with_lists(register: Register, listed: [List<Text>]) -> List<Notice?> {
  claim has_headings(result, register) and has_lists(result, register, listed)

  texts = listed.map(paths => Frozen.of(list_text(register, paths)))
  no_list = Frozen.of(Text(""))
  register.datasets.map(dataset => {
    list = if dataset.succession is some(own) { texts[own] } else { no_list }
    dataset.notice.map(text => Notice { heading: text, list })
  })
}

fn list_text(register: Register, paths: [Text]) -> Text {
  var text = ""
  for path in paths {
    label = if register.is_withdrawn(path) { withdrawn_label } else { served_label }
    text.add("{label}{readable(path)}\n")
  }

  text
}

// Whether `text` could be a list that was written earlier, as each line names a published file.
pub fn is_list(text: [u8], register: Register) -> Bool {
  lines = text.strip_suffix("\n") else return text.is_empty()
  lines.split('\n').all(line => {
    shown =
      (line.strip_prefix(served_label) else line.strip_prefix(withdrawn_label)) else return false
    register.paths.has(system.decode_file_name(shown))
      or (shown.percent_decode() is some(name)
        and register.paths.has(system.decode_file_name(name)))
  })
}

// A path that isn't UTF-8 is written as it is in a URL.
fn readable(path: Str) -> Text {
  system.raw_name_bytes(path).into_text()
    else path.split('/').map(name => system.raw_name_bytes(name).percent_encode()).join("/")
}
