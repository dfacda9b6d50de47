import file_details
import io
import sim
import system
import server/scenarios { CommandResult, main_host, run_command, write_file }
import ./scenes {
  apply, by_hand, listing, refusal, save_through_links, succeed, try_plan, visit, with_site,
}

test "only the three exact names count, at any depth" {
  (folder, name) = (each("", "a/", "a/b/"), each(".DS_Store", "Thumbs.db", "desktop.ini"))
  expect has_name(folder + name)
  expect not has_name(folder + each("old.{name}", "{name}~", "{name}/x", name.upper_ascii()))
  expect not has_name(each("", "thumbs.db", "._.DS_Store", ".htaccess"))
}

// Each file holds its own path.
fn drop(paths: [Str]) {
  for path in paths { write_file("site/public/{path}", path) }
}

// The ticket's tree, once it's published.
fn with_office(scene: fn()) {
  with_site([], () => {
    drop([
      "desktop.ini", "health/.DS_Store", "health/flu.csv", "health/vets/Thumbs.db",
      "health/vets/herds.csv", "health/photos/Thumbs.db", "tax/.htaccess",
      "tax/desktop.ini/2019.csv", "tax/old.Thumbs.db", "tax/thumbs.db",
    ])

    expect succeed("publish site")
      == "publish health/flu.csv\npublish health/vets/herds.csv\npublish tax/.htaccess\n"
        + "publish tax/desktop.ini/2019.csv\npublish tax/old.Thumbs.db\npublish tax/thumbs.db\n"
        + "published 6 datasets\n"
    scene()
  })
}

test "publish and audit pass over litter, and leave it where it is" with scenarios {
  with_office(() => {
    expect succeed("audit site") == "tried 6 paths of 6 datasets, and all of them work\n"
    expect run_command("where site health/.DS_Store") == refusal("health/.DS_Store isn't published")
    expect listing().size == 10
  })
}

test "litter at a path that couldn't be published doesn't stop publish" with scenarios {
  with_site([], () => {
    drop(["two\nlines/.DS_Store"])
    expect succeed("publish site") == "published 0 datasets\n"
  })
}

test "the audit lists a link or a pipe that has one of the names" with scenarios {
  with_site(["x"], () => {
    by_hand(tree => {
      file_details.make_symlink_below(tree, "Thumbs.db", "x")
      file_details.make_pipe("site/public/desktop.ini", 0o644)
    })

    expect succeed("audit site")
      == "unregistered Thumbs.db\nunregistered desktop.ini\n"
        + "tried 1 path of 1 dataset, and all of them work\n"
  })
}

fn in_the_way(path: Str) -> CommandResult {
  refusal("{path} is in the way, and isn't what was published there")
}

test "litter goes with the folder that's replaced, but not in a dry run or a refused plan"
    with scenarios {
  with_office(() => {
    before = listing()
    write_file("plan", "move health welfare\n")
    expect succeed("apply site plan --dry-run")
      == "link health -> welfare\ndry run: 2 moved, 0 withdrawn\n"
    expect listing() == before

    expect succeed("apply site plan") == "link health -> welfare\napplied: 2 moved, 0 withdrawn\n"
    others: List<Text> = [
      "desktop.ini", "health -> welfare", "welfare/flu.csv", "welfare/vets/herds.csv",
    ]
    expect listing().filter(line => not line.starts_with("tax/")) == others
    expect listing("oldpaths") == ["register.json"]

    drop(["tax/.DS_Store", "tax/draft.csv"])
    with_draft = listing()
    expect try_plan("move tax revenue\n") == in_the_way("tax/draft.csv")
    expect listing() == with_draft
    expect succeed("audit site")
      == "unregistered tax/draft.csv\ntried 8 paths of 6 datasets, and all of them work\n"
    expect run_command("where site health/.DS_Store") == refusal("health/.DS_Store isn't published")
  })
}

test "litter stays in a folder that datasets only leave or join" with scenarios {
  with_site(["a/x", "a/y", "b/z"], () => {
    drop(["a/.DS_Store", "b/.DS_Store"])
    _ = apply("move a/x b/x")
    expect listing() == ["a/.DS_Store", "a/x -> ../b/x", "a/y", "b/.DS_Store", "b/x", "b/z"]
  })
}

test "repair puts a link back in the place of a folder of litter" with scenarios {
  with_site(["a/x"], () => {
    _ = apply("move a b")
    by_hand(tree => tree.remove("a"))
    drop(["a/.DS_Store", "a/new/desktop.ini"])
    expect succeed("repair site") == "link a -> b\nthe links and notices match the register\n"
    expect listing("") == ["oldpaths/register.json", "public/a -> b", "public/b/x"]
  })
}

type Lookalike = link | pipe | folder

// Returns the path of what mustn't be lost.
fn add_lookalike(lookalike: Lookalike, folder: Str) -> Text {
  path: Text = "{folder}/Thumbs.db"
  main_host().run_function(() => {
    top = io.Folder.open_to_edit("site")
    top.make_folders(if lookalike == :folder { path } else { folder })
    match lookalike {
      :link => file_details.make_symlink_below(top, path, "x")
      :pipe => file_details.make_pipe(system.any_path("site/{path}"), 0o644)
      :folder => top.save("{path}/draft", "precious")
    }
  })

  if lookalike == :folder { "a/Thumbs.db/draft" } else { "a/Thumbs.db" }
}

test "a link, a pipe or a draft's folder with one of the names blocks a move, or is rescued"
    with scenarios {
  with_site(["a/x"], () => {
    lookalike = each(Lookalike.all)
    path = add_lookalike(lookalike, "public/a")
    expect try_plan("move a b") == in_the_way(path)

    _ = add_lookalike(lookalike, "oldpaths/exchange/links/a")
    expect run_command("repair site").stderr.ends_with("kept as oldpaths/rescued/1/{path}\n")
  })
}

// Runs the plan, and saves a file before each of its file operations in turn. Returns its result,
// and the tree as it was just before the file was saved.
fn apply_while_saving(path: Str, text: Str) -> (CommandResult, List<Text>?) {
  operation = each(1..=400)
  (result, seen) = sim.pause_at_file_operation(
    operation,
    1m,
    () => run_command("apply site plan"),
    _ => {
      tree = listing()
      save_through_links(path, text)
      tree
    },
  )

  if operation == 400 { expect seen is none }  // So no operation was left out.
  (result, seen)
}

test "litter that turns up during a change is neither in the way nor rescued" with scenarios {
  with_site(["a/x"], () => {
    write_file("plan", "move a b")
    name = each(".DS_Store", "new/Thumbs.db")
    (result, seen) = apply_while_saving("a/{name}", "litter")
    expect result
      == CommandResult { exit_code: 0, stdout: "link a -> b\napplied: 1 moved, 0 withdrawn\n" }
    expect listing("oldpaths") == ["register.json"]

    // Once the link is there, it's saved in the new folder.
    if seen is some(tree) and tree.has("a -> b") {
      expect listing() == ["a -> b", "b/{name}", "b/x"]
    } else {
      expect listing() == ["a -> b", "b/x"]
    }
  })
}

test "after any fault, litter is still there if the plan wasn't applied, and is never rescued"
    with scenarios {
  with_site(["a/x"], () => {
    drop(["a/.DS_Store", "desktop.ini"])
    by_hand(tree => tree.sync_tree())
    write_file("plan", "move a b")
    result = simulate(() => run_command("apply site plan"))
    expect visit("a/x") == "a/x"

    expect run_command("repair site").exit_code == 0
    if result.exit_code != 0 and listing() == ["a/.DS_Store", "a/x", "desktop.ini"] {
      _ = succeed("apply site plan")
    }

    expect listing() == ["a -> b", "b/x", "desktop.ini"]
      and listing("oldpaths") == ["register.json"]
  })
}
