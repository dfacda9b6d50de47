test "a valid path can't leave the tree, and has only one spelling" {
  expect is_valid(each("a", "a/b.csv", "año 2024/.hidden", "...", "n".repeat(255)))
  expect not is_valid(each("", "/a", "a/", "a//b", "./a", "a/..", "../a", "a\nb", "a\0"))
  expect not is_valid("n".repeat(256))
  expect is_valid("n/".repeat(511) + "nn") and not is_valid("n/".repeat(512) + "n")
}

expect parent("a/b/c") == "a/b" and parent("a") == ""
expect holding_folders(["a/b/c", "a/d", "e"]) == ["", "a", "a/b"]
expect folders_above("a/b/c") == ["a", "a/b"] and folders_above("a").is_empty()
expect is_below("a/b", "a") and not is_below("ab/c", "a") and not is_below("a", "a")

expect link_text("a", "b/c") == "b/c"
expect link_text("a/x", "a/y") == "y"
expect link_text("a/b/x", "a/bc/x") == "../bc/x"

type Name = a | ab | b
type Names = List<Name> where 1 <= it.size <= 4

test "a link's text leads from its folder to its target" (link: Names, target: Names) {
  link_path = link.map(name => name.name).join("/")
  target_path = target.map(name => name.name).join("/")
  text = link_text(link_path, target_path)
  var reached = link[..link.size - 1].map(name => name.name)
  for step in text.split('/') {
    if step == ".." { expect reached.pop() is not none } else { reached.push(step) }
  }

  expect reached.join("/") == target_path
}
