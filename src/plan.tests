import system
import ./samples { after, published }

fn locations_after(plan_text: Str) -> List<Text> {
  after(published(["a/x", "a/s/y", "b/z"]), plan_text).datasets.map(dataset => dataset.location)
}

fn refusal(plan_text: Str) -> Text {
  _ = locations_after(plan_text) catch BadLine(e) { return "{e.line_number}: {e.reason}" }
  "accepted"
}

test "a plan has quotes, comments and blank lines, and may come from a Windows editor" {
  expect parse("\u{feff}# 2027\r\n\r\nmove 'a b' c#1  # why\r\nwithdraw d \"it's wrong\"") == [
    Step { line_number: 3, path: "a b", action: :move("c#1") },
    Step { line_number: 4, path: "d", action: :withdraw("it's wrong") },
  ]
}

test "a line that isn't a step is refused" {
  expect refusal(each("copy a c", "move a", "move a c d", "withdraw a", "withdraw a ' '"))
    .starts_with("1: expected move")
  expect refusal("\nmove 'a c") == "2: a quote is left open"
  expect refusal(each("move a/x c/", "move a ../c", "move '' c")).starts_with("1: can't use")
}

test "files and folders move, merge and split" {
  expect locations_after("move a/x c/w") == ["c/w", "a/s/y", "b/z"]
  expect locations_after("move a b") == ["b/x", "b/s/y", "b/z"]
  expect locations_after("move a/s c\nmove a d") == ["d/x", "c/y", "b/z"]
  expect locations_after("move a a/old") == ["a/old/x", "a/old/s/y", "b/z"]
}

test "a place that a dataset only passes through isn't published" {
  expect after(published(["a/x"]), "move a b\nmove b c").paths.keys() == ["a/x", "c/x"]
}

test "a step can't take another dataset's path, or start from a retired one" {
  expect refusal("move a/x c\nmove b/z a/x") == "2: a/x was published for another dataset"
  expect refusal("move a/x c\nmove b/z c") == "2: c was published for another dataset"
  expect refusal("move a/x b") == "1: b was published as a folder, so it can't be a file"
  expect refusal("move b c\nmove b d") == "2: b is retired: b/z is now at c/z"
  expect refusal("move c d") == "1: c isn't published"
}

test "a withdrawal gives a notice to each dataset that has none, and notices move" {
  now = after(published(["a/x", "a/y"]), "withdraw a/x first\nwithdraw a second\nmove a b")
  expect now.datasets.map(dataset => dataset.location) == ["b/x", "b/y"]
  expect now.datasets[0].notice
    == "This dataset has been withdrawn.\n\nDataset: a/x\nWithdrawn: 2027-01-07\nReason: first\n"
  expect now.datasets[1].notice is some(notice) and notice.ends_with("second\n")
  expect refusal("withdraw a why\nwithdraw a/x again") == "2: a/x is already withdrawn"
}

test "a reason that isn't UTF-8 is refused, and a name that isn't is written as in its URL" {
  e_acute = system.decode_file_name([0xe9])  // This is é in Windows-1252.
  expect refusal("withdraw a 'Donn{e_acute}es fausses'")
    == "1: the reason isn't UTF-8. Save the plan in that encoding"

  now = after(published(["a/caf{e_acute}"]), "withdraw a why")
  expect now.datasets[0].notice is some(notice) and notice.contains("Dataset: a/caf%E9\n")
}

// Pieces of text in several encodings. The last is a real character that's also used as an escape.
const pieces: List<List<u8>> = [
  [0x61],
  [0x25],
  [0xc3, 0xa9],
  [0xe9],
  [0xc3],
  [0xa9],
  [0xff],
  [0xf4, 0x8f, 0xbb, 0xa9],
]

type Word = List<u8> where 1 <= it.size <= 4

fn bytes_of(word: Word) -> List<u8> { word.flat_map(piece => pieces[Int(piece) % pieces.size]) }

test "a notice says just what the plan said, or the plan is refused" (name: Word, reason: Word) {
  (name_bytes, reason_bytes) = (bytes_of(name), bytes_of(reason))
  path = system.decode_file_name(name_bytes)
  plan_text = system.decode_file_name(concat(["withdraw ", name_bytes, " ", reason_bytes]))
  now = after(published([path]), plan_text) catch BadLine(_) {
    expect reason_bytes.utf8() is none
    return
  }

  lines = (now.datasets[0].notice else panic("it was withdrawn")).lines()
  expect lines[4].bytes == concat(["Reason: ", reason_bytes])
  expect lines[2].bytes.strip_prefix("Dataset: ") is some(shown)
    and if name_bytes.utf8() is none {
      shown.percent_decode() == name_bytes
    } else {
      shown == name_bytes
    }
}

// For each of a/x, a/s/y and b/z, the datasets that it's been given as successors.
fn successors_after(plan_text: Str) -> List<List<Size>> {
  now = after(published(["a/x", "a/s/y", "b/z"]), plan_text)
  now.datasets.map(dataset => if dataset.succession is some(own) {
    now.successions[own]
  } else {
    []
  })
}

test "replace and refer take one or more new paths" {
  expect parse("replace a 'Split up.' with b 'c d'\nrefer to to with") == [
    Step { line_number: 1, path: "a", action: :replace("Split up.", ["b", "c d"]) },
    Step { line_number: 2, path: "to", action: :refer(["with"]) },
  ]

  expect refusal(
    each(
      "replace a why with",
      "replace a with b",
      "replace a ' ' with b",
      "replace a why to b",
      "refer a to",
      "refer a b",
    )
  ).starts_with("1: expected move")
  expect refusal(each("replace a why with b b/", "refer a to ''")).starts_with("1: can't use")
}

test "replace withdraws as withdraw does, and one that was already withdrawn keeps what it had" {
  was = published(["a/x", "b/z"])
  expect after(was, "replace a why with b").datasets[0].notice
    == after(was, "withdraw a why").datasets[0].notice
  expect refusal("withdraw a why\nreplace a again with b") == "2: a is already withdrawn"

  expect successors_after("replace a why with b") == [[2], [2], []]
  expect successors_after("withdraw a/x why\nreplace a why with b") == [[], [2], []]
  expect successors_after("replace a/x why with a/s\nreplace a why with b") == [[1], [2], []]
}

test "refer gives new successors to all that it names, and only if they're all withdrawn" {
  expect successors_after("replace a/x why with a/s\nwithdraw a why\nrefer a to b")
    == [[2], [2], []]
  expect refusal("withdraw a/x why\nrefer a to b") == "2: a/s/y isn't withdrawn"
}

test "a new path stands for the datasets there that aren't withdrawn once the line is done" {
  expect successors_after("replace a/x why with a b/z b") == [[1, 2], [], []]
  expect successors_after("move b c\nreplace a/x why with c\nmove a/s c/s") == [[2], [], []]
  expect refusal("replace a why with b a/x") == "1: a/x is withdrawn, so it can't be a successor"
  expect refusal("withdraw a why\nrefer a/x to a")
    == "2: a is withdrawn, so it can't be a successor"
  expect refusal("move b c\nreplace a why with b") == "2: b is retired: b/z is now at c/z"
  expect refusal("replace a why with c\nmove b c") == "1: c isn't published"
}
