import ./samples { after, published }

fn file(inode: Int) -> Found { :file(FileId { device: 1, inode }) }

// A tree with the datasets a/x and a/y, and with `extras` added or put in their place.
fn survey_with(extras: [(Text, Found)]) -> Survey {
  var tree = Map<Text, Found>()
  (tree["a"], tree["a/x"], tree["a/y"]) = (:folder, file(1), file(2))
  for (path, found) in extras { tree[path] = found }
  Survey { tree }
}

fn change_by(plan_text: Str, is_resumed: Bool = false) -> Change {
  was = published(["a/x", "a/y"])
  Change { was, now: after(was, plan_text), is_resumed }
}

fn obstacles(plan_text: Str, extras: [(Text, Found)]) -> List<Obstacle> {
  _ = of(change_by(plan_text), survey_with(extras)) catch Blocked(e) { return e.obstacles }
  []
}

test "a tree that's as it should be needs no work" {
  expect of(change_by(""), survey_with([("draft", file(9))])) == Work {}
}

test "a folder arrives whole, with its permissions, and then one link replaces the old one" {
  work = of(change_by("move a b/c"), survey_with([]))
  expect work.arrivals == ["b"]
  expect work.parts.keys() == ["b", "b/c", "b/c/x", "b/c/y"]
  expect work.parts.values() == [:folder(""), :folder("a"), :file("a/x"), :file("a/y")]
  expect work.links.keys() == ["a"] and work.links["a"] == "b/c"
}

test "a withdrawn file is archived once, and its notice takes its place" {
  var survey = survey_with([])
  work = of(change_by("withdraw a/x why"), survey)
  expect work.to_archive == ["a/x"] and work.arrivals == ["a/x"]
  expect work.parts["a/x"] is :notice(_)

  survey.archived[0] = FileId { device: 1, inode: 1 }
  expect of(change_by("withdraw a/x why", is_resumed: true), survey).to_archive.is_empty()
}

test "what isn't the program's own blocks the work, if it would be displaced" {
  stranger = each(file(9), :link("elsewhere"), :special)
  expect obstacles("move a b", [("a/draft", stranger)]) == [:in_the_way("a/draft")]
  expect obstacles("move a b", [("b", stranger)]) == [:in_the_way("b")]
  expect obstacles("move a/x b", [("b", stranger)]) == [:in_the_way("b")]
  expect obstacles("move a/x b", [("a/draft", stranger)]).is_empty()
}

test "the folder that it's run from only stops work that would displace it" {
  survey = Survey { ..survey_with([("a/s", :folder)]), working_folder: each("a", "a/s") }
  expect of(change_by("move a b"), survey) fails Underfoot { .. }
  expect of(change_by("move a/x b"), survey).arrivals == ["b"]
}

test "a missing dataset can only be withdrawn" {
  expect obstacles("move a/x b", [("a/x", :link("../b")), ("b", file(9))]) == [:missing("a/x")]
  expect obstacles("withdraw a/x lost", [("a/x", :link("../b"))]).is_empty()
}

test "a resumed change does only what's left" {
  change = change_by("move a/x b", is_resumed: true)
  work = of(change, survey_with([("b", file(1))]))
  expect work.arrivals.is_empty() and work.links.keys() == ["a/x"]
  expect of(change, survey_with([("b", file(1)), ("a/x", :link("../b"))])) == Work {}
}

// A file that was in the folder "old", or that joins them from the top or from another folder.
type Source = old_folder | top | other_folder
data Mover { source: Source, name: u8, is_renamed: Bool }
type Movers = List<Mover> where 1 <= it.size <= 6

test "a new folder is like the one that most of it came from, whatever its files are called" (
  movers: Movers,
) {
  var tree = Map<Text, Found>(), plan_text = ""
  (tree["old"], tree["other"], tree["index"]) = (:folder, :folder, file(0))
  for number, mover in movers {
    name: Text = "{mover.name}-{number}"
    path: Text = match mover.source {
      :old_folder => "old/{name}"
      :top => name
      :other_folder => "other/{name}"
    }

    tree[path] = file(number + 1)
    plan_text.add("move {path} new/{name}{if mover.is_renamed { ".csv" } else { "" }}\n")
  }

  was = published(tree.keys().filter(path => tree[path] != :folder).map(path => path[..]))
  now = after(was, plan_text + "move index new/5/index")
  parts = of(Change { was, now }, Survey { tree }).parts

  from_old = movers.count(mover => mover.source == :old_folder)
  from_other = movers.count(mover => mover.source == :other_folder)
  like = if from_other > from_old { "other" } else if from_old > 0 { "old" } else { "" }
  expect parts["new"] == :folder(like)

  // Nothing in this one came from a folder, so it's like the one above it.
  expect parts["new/5"] == :folder(like)
}

// Withdraws a/x, with a/y as its successor.
fn replaced(register: Register) -> Register {
  var now = copy register
  now.withdraw(0, "gone\n")
  now.refer([0], [1])
  now
}

fn notice_listing(list: Str) -> Notice { Notice { heading: "gone\n", list: Frozen.of(Text(list)) } }

test "a notice whose successors stay where they are is written once" {
  was = published(["a/x", "a/y"])
  work = of(Change { was, now: replaced(was) }, survey_with([]))
  expect work.parts["a/x"] == :notice(notice_listing("See: a/y\n")) and work.rewrites.is_empty()
}

test "a notice only lists a new location in the round after the dataset arrives there" {
  was = replaced(published(["a/x", "a/y"]))
  survey = survey_with([("a/x", :outdated_notice)])

  staying = of(Change { was, now: after(was, "move a/y z") }, survey)
  expect staying.arrivals == ["z"]
  expect staying.rewrites == Map.of_pairs([(Text("a/x"), notice_listing("See: z\n"))])

  moving = of(Change { was, now: after(was, "move a b") }, survey)
  expect moving.parts["b/x"] == :notice(notice_listing("See: a/y\n"))
  expect moving.rewrites == Map.of_pairs([(Text("b/x"), notice_listing("See: b/y\n"))])
}

test "a notice that's up to date is left alone" {
  was = replaced(published(["a/x", "a/y"]))
  expect of(Change { was, now: was }, survey_with([("a/x", :notice)])) == Work {}
}
