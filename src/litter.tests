import file_details
import io
import system
import server/scenarios { CommandResult, main_host, run_command, write_file }
import ./contents
import ./model {
  Lines, Step, expect_rules_hold, link_on_way, links_on_disk, pick, site_state, with_history,
  write_plan,
}
import ./scenes {
  apply, apply_with_pause, by_hand, in_the_way, is_on_disk, kill_plan, listing, read_in_site,
  refusal, save_through_links, succeed, try_plan, visit, with_site,
}

test "only the three exact names count, at any depth" {
  (folder, name) = (each("", "a/", "a/b/"), each(".DS_Store", "Thumbs.db", "desktop.ini"))
  expect has_name(folder + name)
  expect not has_name(folder + each("old.{name}", "{name}~", "{name}/x", name.upper_ascii()))
  expect not has_name(each("", "thumbs.db", "._.DS_Store", ".htaccess"))
}

// Each file holds its own path.
fn drop(paths: [Str]) {
  for path in paths { write_file("site/public/{path}", path) }
}

// A published tree with litter at several depths, and datasets whose names only look like litter's.
fn with_office(scene: fn()) {
  with_site([], () => {
    drop([
      "desktop.ini", "health/.DS_Store", "health/flu.csv", "health/vets/Thumbs.db",
      "health/vets/herds.csv", "health/photos/Thumbs.db", "tax/.htaccess",
      "tax/desktop.ini/2019.csv", "tax/old.Thumbs.db", "tax/thumbs.db",
    ])

    expect succeed("publish site")
      == "publish health/flu.csv\npublish health/vets/herds.csv\npublish tax/.htaccess\n"
        + "publish tax/desktop.ini/2019.csv\npublish tax/old.Thumbs.db\npublish tax/thumbs.db\n"
        + "published 6 datasets\n"
    scene()
  })
}

test "publish and audit pass over litter, and leave it where it is" with scenarios {
  with_office(() => {
    expect succeed("audit site") == "tried 6 paths of 6 datasets, and all of them work\n"
    expect run_command("where site health/.DS_Store") == refusal("health/.DS_Store isn't published")
    expect listing().size == 10
  })
}

test "litter at a path that couldn't be published doesn't stop publish" with scenarios {
  with_site([], () => {
    drop(["two\nlines/.DS_Store"])
    expect succeed("publish site") == "published 0 datasets\n"
  })
}

test "the audit lists a link or a pipe that has one of the names" with scenarios {
  with_site(["x"], () => {
    by_hand(tree => {
      file_details.make_symlink_below(tree, "Thumbs.db", "x")
      file_details.make_pipe("site/public/desktop.ini", 0o644)
    })

    expect succeed("audit site")
      == "unregistered Thumbs.db\nunregistered desktop.ini\n"
        + "tried 1 path of 1 dataset, and all of them work\n"
  })
}

test "litter goes with the folder that's replaced, but not in a dry run or a refused plan"
    with scenarios {
  with_office(() => {
    before = listing()
    write_file("plan", "move health welfare\n")
    expect succeed("apply site plan --dry-run")
      == "link health -> welfare\ndry run: 2 moved, 0 withdrawn\n"
    expect listing() == before

    expect succeed("apply site plan") == "link health -> welfare\napplied: 2 moved, 0 withdrawn\n"
    others: List<Text> = [
      "desktop.ini", "health -> welfare", "welfare/flu.csv", "welfare/vets/herds.csv",
    ]
    expect listing().filter(line => not line.starts_with("tax/")) == others
    expect listing("oldpaths") == ["register.json"]

    drop(["tax/.DS_Store", "tax/draft.csv"])
    with_draft = listing()
    expect try_plan("move tax revenue\n") == in_the_way("tax/draft.csv")
    expect listing() == with_draft
    expect succeed("audit site")
      == "unregistered tax/draft.csv\ntried 8 paths of 6 datasets, and all of them work\n"
    expect run_command("where site health/.DS_Store") == refusal("health/.DS_Store isn't published")
  })
}

test "litter stays in a folder that datasets only leave or join" with scenarios {
  with_site(["a/x", "a/y", "b/z"], () => {
    drop(["a/.DS_Store", "b/.DS_Store"])
    _ = apply("move a/x b/x")
    expect listing() == ["a/.DS_Store", "a/x -> ../b/x", "a/y", "b/.DS_Store", "b/x", "b/z"]
  })
}

test "repair puts a link back in the place of a folder of litter" with scenarios {
  with_site(["a/x"], () => {
    _ = apply("move a b")
    by_hand(tree => tree.remove("a"))
    drop(["a/.DS_Store", "a/new/desktop.ini"])
    expect succeed("repair site") == "link a -> b\nthe links and notices match the register\n"
    expect listing("") == ["oldpaths/register.json", "public/a -> b", "public/b/x"]
  })
}

type Lookalike = link | pipe | folder

// Returns the path of what mustn't be lost.
fn add_lookalike(lookalike: Lookalike, folder: Str) -> Text {
  path: Text = "{folder}/Thumbs.db"
  main_host().run_function(() => {
    top = io.Folder.open_to_edit("site")
    top.make_folders(if lookalike == :folder { path } else { folder })
    match lookalike {
      :link => file_details.make_symlink_below(top, path, "x")
      :pipe => file_details.make_pipe(system.any_path("site/{path}"), 0o644)
      :folder => top.save("{path}/draft", "precious")
    }
  })

  if lookalike == :folder { "a/Thumbs.db/draft" } else { "a/Thumbs.db" }
}

test "a link, a pipe or a draft's folder with one of the names blocks a move, or is rescued"
    with scenarios {
  with_site(["a/x"], () => {
    lookalike = each(Lookalike.all)
    path = add_lookalike(lookalike, "public/a")
    expect try_plan("move a b") == in_the_way(path)

    _ = add_lookalike(lookalike, "oldpaths/exchange/links/a")
    expect run_command("repair site").stderr.ends_with("kept as oldpaths/rescued/1/{path}\n")
  })
}

// Runs the plan, and saves a file before each of its file operations in turn. Returns its result,
// and the tree as it was just before the file was saved.
fn apply_while_saving(path: Str, text: Str) -> (CommandResult, List<Text>?) {
  apply_with_pause(_ => {
    tree = listing()
    save_through_links(path, text)
    tree
  })
}

test "litter that turns up during a change is neither in the way nor rescued" with scenarios {
  with_site(["a/x"], () => {
    write_file("plan", "move a b")
    name = each(".DS_Store", "new/Thumbs.db")
    (result, seen) = apply_while_saving("a/{name}", "litter")
    expect result
      == CommandResult { exit_code: 0, stdout: "link a -> b\napplied: 1 moved, 0 withdrawn\n" }
    expect listing("oldpaths") == ["register.json"]

    // Once the link is there, it's saved in the new folder.
    if seen is some(tree) and tree.has("a -> b") {
      expect listing() == ["a -> b", "b/{name}", "b/x"]
    } else {
      expect listing() == ["a -> b", "b/x"]
    }
  })
}

test "after any fault, litter is still there if the plan wasn't applied, and is never rescued"
    with scenarios {
  with_site(["a/x"], () => {
    drop(["a/.DS_Store", "desktop.ini"])
    by_hand(tree => tree.sync_tree())
    write_file("plan", "move a b")
    result = simulate(() => run_command("apply site plan"))
    expect visit("a/x") == "a/x"

    expect run_command("repair site").exit_code == 0
    if result.exit_code != 0 and listing() == ["a/.DS_Store", "a/x", "desktop.ini"] {
      _ = succeed("apply site plan")
    }

    expect listing() == ["a -> b", "b/x", "desktop.ini"]
      and listing("oldpaths") == ["register.json"]
  })
}

// The datasets are a/x, and a/Thumbs.db, which holds "a/y".
fn with_namesake(scene: fn()) {
  with_site(["a/x", "a/y"], () => {
    _ = apply("move a/y a/Thumbs.db")
    scene()
  })
}

test "a dataset with one of the names is still moved, audited, revised and put away"
    with scenarios {
  with_namesake(() => {
    _ = apply("move a b")
    expect visit("a/Thumbs.db") == "a/y" and visit("b/Thumbs.db") == "a/y"

    write_file("site/public/b/Thumbs.db", "second edition")
    expect run_command("audit site").stdout.contains("broken b/Thumbs.db: has other contents")
    expect succeed("revise site b") == "revise b/Thumbs.db\nrevised 1 dataset\n"

    _ = apply("withdraw b/Thumbs.db why")
    expect read_in_site("oldpaths/withdrawn/b/Thumbs.db") == "second edition"
    _ = succeed("audit site")
  })
}

test "an earlier version's dataset with one of the names takes the place of litter in a merge"
    with scenarios {
  with_site([], () => {
    drop(["a/.DS_Store", "b/.DS_Store"])
    file = contents.fingerprint_of_bytes("a/.DS_Store")
    write_file(
      "site/oldpaths/register.json",
      `{"datasets":[{"location":"a/.DS_Store","sha256":"FILE"}],`.replace("FILE", file)
        + `"paths":{"a/.DS_Store":{"dataset":0,"since":"2027-03-01"}}}`,
    )

    expect apply("move a b") == "link a -> b\napplied: 1 moved, 0 withdrawn\n"
    expect visit("a/.DS_Store") == "a/.DS_Store" and listing("oldpaths") == ["register.json"]
  })
}

test "litter gives way to a dataset or a folder that a plan sends to its place" with scenarios {
  with_site(["x"], () => {
    drop(["Thumbs.db"])
    to = each("Thumbs.db", "Thumbs.db/x")
    _ = apply("move x {to}")
    expect visit(to) == "x" and listing("oldpaths") == ["register.json"]
  })
}

test "litter in the place of a link or a notice fails the audit until a change mends the path"
    with scenarios {
  with_namesake(() => {
    _ = apply(each("move a/Thumbs.db z", "withdraw a/Thumbs.db why"))
    (intact, served) = (listing(""), visit("a/Thumbs.db"))
    by_hand(tree => tree.remove("a/Thumbs.db"))
    drop(["a/Thumbs.db"])
    expect run_command("audit site").stdout.contains("broken a/Thumbs.db: ")

    expect not succeed(each("repair site", "publish site")).contains("publish a/")
    expect listing("") == intact and visit("a/Thumbs.db") == served
    _ = succeed("audit site")
  })
}

test "an edition of a dataset with one of the names that's saved during a change is never lost"
    with scenarios {
  with_namesake(() => {
    write_file("plan", each("move a b", "withdraw a/Thumbs.db why"))
    (_, seen) = apply_while_saving("a/Thumbs.db", "precious")
    if seen is not none { expect is_on_disk("precious") }
  })
}

test "wherever a dataset's move onto litter is killed, it can be finished" with scenarios {
  with_site(["x"], () => {
    drop(["Thumbs.db"])
    write_file("plan", "move x Thumbs.db")
    kill_plan()
    expect visit("x") == "x"
    expect run_command("apply site plan").exit_code == 0
    expect listing() == ["Thumbs.db", "x -> Thumbs.db"] and visit("x") == "x"
  })
}

test "an edition that's saved at either place of a dataset after a kill isn't taken for litter"
    with scenarios {
  with_namesake(() => {
    write_file("plan", "move a b")
    path = each("a/Thumbs.db", "b/Thumbs.db")
    kill_plan()
    if visit(path) is none { return }  // The dataset hasn't got there.

    save_through_links(path, "precious")
    expect run_command("repair site").exit_code == 0
    expect is_on_disk("precious") and visit("a/Thumbs.db") is some("a/y" | "precious")
  })
}

test "an edition that an earlier run swapped out of the tree isn't taken for litter"
    with scenarios {
  with_namesake(() => {
    _ = apply("move a b")
    folder = each("exchange", "exchange.set-aside-1")
    write_file("site/oldpaths/{folder}/links/a/Thumbs.db", "precious")
    write_file("site/oldpaths/{folder}/links/a/.DS_Store", "litter")
    expect run_command("repair site").exit_code == 0
    expect listing("oldpaths") == ["register.json", "rescued/1/a/Thumbs.db"]
  })
}

type History = List<Step> where it.size <= 5

// The start of a path in each of the tree's real folders, including the top.
fn folder_prefixes() -> List<Text> {
  main_host().run_function(() => {
    entries = io.Folder.open_to_read("site/public").walk(enter: _ => true)
    entries.filter(entry => entry.stat.kind == :folder).map(entry => entry.name + "/") + [""]
  })
}

// With a `draft`, one of the folders has that too.
test "litter in every folder changes nothing that's printed, and only goes where a link takes over" (
  history: History,
  lines: Lines,
  draft: u8?,
) with scenarios {
  with_history(history, datasets => {
    plan = write_plan(datasets, lines, history.size, is_fair: true)
    write_file("plan", plan.text)
    prefixes = folder_prefixes()
    drafts = if draft is some(folder) {
      List<Text>() + [pick(prefixes, folder) + "thumbs.db"]
    } else {
      []
    }

    drop(drafts.map(path => path[..]))
    (preview, audited) = (run_command("apply site plan --dry-run"), succeed("audit site"))

    dropped = prefixes.flat_map(at => [at + ".DS_Store", at + "desktop.ini", at + "new/Thumbs.db"])
    drop(dropped.map(path => path[..]))
    before = site_state()
    expect run_command("apply site plan --dry-run") == preview and succeed("audit site") == audited
    expect site_state() == before

    result = run_command("apply site plan")
    expect result
      == CommandResult { ..preview, stdout: preview.stdout.replace("dry run: ", "applied: ") }
    if result.exit_code != 0 {
      expect drafts is [path] and result == in_the_way(path) and site_state() == before
      return
    }

    links = links_on_disk()
    left = dropped.filter(path => link_on_way(links, path) is none)
    by_hand(
      tree => for path in drafts + left {
        expect tree.read(path) == path.bytes
        tree.remove(path)
      }
    )

    // So no other litter is in the tree or was rescued.
    expect_rules_hold(plan.outcome else panic("a fair plan is allowed"))
  })
}
