// Which file a refusal names, when there's another at one of a dataset's places.
import io
import server/scenarios {
  CommandResult, main_host, read_file, remove_file, run_command, write_file,
}
import ./tree_paths
import ./scenes {
  apply, by_hand, files_in, in_the_way, is_on_disk, kill_plan, listing, read_in_site, refusal,
  succeed, visit, with_site,
}

fn either(first: Str, second: Str) -> CommandResult {
  refusal(
    "can't tell whether {first} or {second} is the dataset. Keep the right one at {first}, and "
      + "move the other out of the site"
  )
}

// The site's files and links, and what each file holds.
fn snapshot() -> (List<Text>, List<Text?>) {
  (listing(""), files_in("").map(file => read_in_site(file)))
}

fn expect_refusal(arguments: Str, expected: CommandResult) {
  before = snapshot()
  result = run_command(arguments)
  stderr = result.stderr.trim_prefix("oldpaths: finishing a change that was interrupted\n")
  expect CommandResult { ..result, stderr } == expected
  expect snapshot() == before
}

// The plan is carried out in the tree, but is still pending. Each dataset holds its first path.
fn with_pending(plan_text: Str, scene: fn()) {
  with_site(["a/x", "a/y"], () => {
    was = read_file("site/oldpaths/register.json") else panic("no register")
    _ = apply(plan_text)
    now = read_file("site/oldpaths/register.json") else panic("no register")
    write_file("site/oldpaths/pending.json", now)
    write_file("site/oldpaths/register.json", was)
    scene()
  })
}

// Where a path that a refusal names is in the site.
fn in_site(path: Str) -> Text {
  if path.starts_with("oldpaths/") { path } else { "public/{path}" }
}

// It takes the place of a link, and doesn't follow it.
fn save_over(path: Str, text: Str) {
  main_host().run_function(() => {
    top = io.Folder.open_to_edit("site")
    top.make_folders(tree_paths.parent(in_site(path)))
    top.save("export", text)
    top.rename("export", in_site(path))
  })
}

test "a file that's saved over an old path's link after a crash is the one that's named"
    with scenarios {
  with_pending("move a/x b/x", () => {
    save_over("a/x", "tonight's export\n")
    expect_refusal("repair site", in_the_way("a/x"))

    remove_file("site/public/a/x")
    expect run_command("repair site").exit_code == 0
    expect visit("a/x") == "a/x"
    _ = succeed("audit site")
  })
}

test "a draft at the destination of an interrupted move is the one that's named" with scenarios {
  with_pending("move a/x b/x", () => {
    save_over("a/x", "a/x")
    save_over("b/x", "someone's draft\n")
    expect_refusal("repair site", in_the_way("b/x"))
  })
}

test "if neither file is what was published, both are named and neither is blamed" with scenarios {
  with_pending("move a/x b/x", () => {
    save_over("a/x", "tonight's export\n")
    save_over("b/x", "second edition")
    expect_refusal("repair site", either("a/x", "b/x"))

    by_hand(tree => tree.rename("b/x", "a/x"))
    expect run_command("repair site").exit_code == 0
    expect visit("a/x") == "second edition" and visit("b/x") == "second edition"
  })
}

test "a stray file where a dataset would be put away is named, and stops no other withdrawal"
    with scenarios {
  with_site(["k/k.csv", "k/m.csv"], () => {
    write_file("site/oldpaths/withdrawn/k/k.csv", "stray\n")
    write_file("plan", "withdraw k/k.csv x\n")
    for command in ["apply site plan --dry-run", "apply site plan"] {
      expect_refusal(command, in_the_way("oldpaths/withdrawn/k/k.csv"))
    }

    expect apply("withdraw k/m.csv x\n") == "archive k/m.csv\napplied: 0 moved, 1 withdrawn\n"
    expect succeed("audit site") == "tried 2 paths of 2 datasets, and all of them work\n"
  })
}

// Removes each file that's called a stranger's, as a user who believes the refusal would.
fn believe(result: CommandResult) -> List<Text> {
  blamed = result.stderr.lines().filter_map(line => {
    said = try line.strip_prefix("oldpaths: ")
    Text(try said.strip_suffix(" is in the way, and isn't what was published there"))
  })

  main_host().run_function(() => {
    for path in blamed { io.Folder.open_to_edit("site").remove(in_site(path)) }
  })

  blamed
}

// A link is expanded, so the dataset that moves is at a/x too for a while. Another is withdrawn.
const dataset_places: List<Text> = ["a/x", "b/x", "c/x", "w", "oldpaths/withdrawn/w"]

test "wherever a plan is killed and a stranger's file turns up, believing a refusal loses no data"
    with scenarios {
  set_time_limit(300s)
  with_site(["a/x", "a/y", "w"], () => {
    _ = apply("move a b")

    // New editions that haven't been accepted can't be told by their fingerprints.
    is_edited = each(false, true)
    data: List<Text> = if is_edited { ["edited x", "edited w"] } else { ["a/x", "w"] }
    for at, path in ["b/x", "w"] { write_file("site/public/{path}", data[at]) }

    write_file("plan", "move b/x c/x\nwithdraw w why")
    kill_plan(max_operations: 600)
    if read_in_site("oldpaths/pending.json") is none { return }

    place = each(dataset_places)
    if place == "a/x" and listing().has("a -> b") { return }  // That would be b/x.
    save_over(place, "stranger")
    result = run_command("repair site")
    kept = data.filter(text => is_on_disk(text))
    blamed = believe(result)
    expect kept.all(text => is_on_disk(text))
    expect blamed.all(path => path == place)
    if result.exit_code != 0 {
      expect result.exit_code == 1 and result.stderr.contains(" {place} ")
    }
  })
}

test "a dataset that was moved by hand to another of its places isn't called a stranger's file"
    with scenarios {
  with_site(["a/x", "a/y", "w"], () => {
    _ = apply("move a/x b/x\nwithdraw w why")
    write_file("plan", each("move b/x c/x", "withdraw b/x why", "move b/x c/x\nwithdraw c/x why"))
    (data, from, to) = each(
      ("a/x", "b/x", "a/x"),
      ("a/x", "b/x", "c/x"),
      ("a/x", "b/x", "oldpaths/withdrawn/b/x"),
      ("w", "oldpaths/withdrawn/w", "w"),
    )

    save_over(to, data)
    remove_file("site/{in_site(from)}")
    if each(false, true) { save_over(from, "stranger") }

    result = run_command(each("apply site plan", "repair site", "publish site"))
    _ = believe(result)
    expect is_on_disk(data) and not result.stderr.contains("another dataset")
  })
}
