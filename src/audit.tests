import server/scenarios { CommandResult, run_command, write_file }
import ./scenes { apply, by_hand, succeed, with_site }

// The links are a -> b, v -> c/v and w -> c/v, and b/y is a notice.
fn with_history(scene: fn()) {
  with_site(["a/x", "a/y", "v"], () => {
    _ = apply("move a b\nwithdraw b/y why\nmove v w")
    _ = apply("move w c/v")
    scene()
  })
}

fn expect_broken(lines: [Text], notes: Str = "") {
  expect run_command("audit site") == CommandResult {
    exit_code: 1,
    stdout: notes + lines.map(line => "broken {line}\n").join(""),
    stderr: "oldpaths: {lines.size} of 7 paths failed the audit\n",
  }
}

fn relink(path: Str, text: Str) {
  by_hand(tree => {
    tree.remove(path)
    file_details.make_symlink_below(tree, path, text)
  })
}

test "a sound tree passes, and what's unregistered is pointed out" with scenarios {
  with_history(() => {
    write_file("site/public/b/draft", "")
    expect succeed("audit site")
      == "unregistered b/draft\ntried 7 paths of 3 datasets, and all of them work\n"
  })
}

test "a missing link breaks every path that went through it" with scenarios {
  with_history(() => {
    by_hand(tree => tree.remove("a"))
    expect_broken(["a/x: leads nowhere", "a/y: leads nowhere"])
  })
}

test "a link to another dataset, a chain and a loop are found" with scenarios {
  with_history(() => {
    relink("v", "b/x")
    expect_broken(["v: doesn't lead to its dataset"])
    relink("v", "w")
    expect_broken(["v: doesn't lead straight to its dataset"])
    relink("v", "v")
    expect run_command("audit site").stdout.starts_with("broken v: can't be read")
  })
}

test "a file at a retired path is found, even if it's a copy" with scenarios {
  with_history(() => {
    by_hand(tree => {
      tree.remove("v")
      tree.save("v", each("v", "unrelated"))
    })

    expect_broken(["v: doesn't lead to its dataset"])
  })
}

test "a folder that was moved by hand behind a link is found" with scenarios {
  with_history(() => {
    by_hand(tree => tree.rename("c", "d"))
    relink("c", "d")
    lines = ["v", "w", "c/v"].map(path => Text("{path}: doesn't lead straight to its dataset"))
    expect_broken(lines, notes: "unregistered d/v\n")
  })
}

test "a withdrawn file that's put back is found" with scenarios {
  with_history(() => {
    write_file("site/public/b/y", "a/y")
    expect_broken(["a/y", "b/y"].map(path => Text("{path}: doesn't show its withdrawal notice")))
  })
}

test "a dataset that's overwritten is found" with scenarios {
  with_history(() => {
    write_file("site/public/b/x", "new")
    expect_broken(["a/x", "b/x"].map(path => Text("{path}: {Fault.changed}")))
  })
}
