// Which file a refusal names, when there's another at one of a dataset's places.
import server/scenarios { CommandResult, read_file, remove_file, run_command, write_file }
import ./scenes { apply, by_hand, listing, read_in_site, refusal, succeed, visit, with_site }

fn stranger_at(path: Str) -> CommandResult {
  refusal("{path} is in the way, and isn't what was published there")
}

fn either(first: Str, second: Str) -> CommandResult {
  refusal(
    "can't tell whether {first} or {second} is the dataset. Keep the right one at {first}, and "
      + "move the other out of the site"
  )
}

fn every_file() -> List<(Text, Text?)> { listing("").map(file => (file, read_in_site(file))) }

fn expect_refusal(arguments: Str, expected: CommandResult) {
  before = every_file()
  result = run_command(arguments)
  stderr = result.stderr.trim_prefix("oldpaths: finishing a change that was interrupted\n")
  expect CommandResult { ..result, stderr } == expected
  expect every_file() == before
}

// The plan is carried out in the tree, but is still pending. Each dataset holds its first path.
fn with_pending(plan_text: Str, scene: fn()) {
  with_site(["a/x", "a/y"], () => {
    was = read_file("site/oldpaths/register.json") else panic("no register")
    _ = apply(plan_text)
    now = read_file("site/oldpaths/register.json") else panic("no register")
    write_file("site/oldpaths/pending.json", now)
    write_file("site/oldpaths/register.json", was)
    scene()
  })
}

// It takes the place of a link, and doesn't follow it.
fn save_over(path: Str, text: Str) {
  by_hand(tree => {
    tree.save("export", text)
    tree.rename("export", path)
  })
}

test "a file that's saved over an old path's link after a crash is the one that's named"
    with scenarios {
  with_pending("move a/x b/x", () => {
    save_over("a/x", "tonight's export\n")
    expect_refusal("repair site", stranger_at("a/x"))

    remove_file("site/public/a/x")
    expect run_command("repair site").exit_code == 0
    expect visit("a/x") == "a/x"
    _ = succeed("audit site")
  })
}

test "a draft at the destination of an interrupted move is the one that's named" with scenarios {
  with_pending("move a/x b/x", () => {
    save_over("a/x", "a/x")
    save_over("b/x", "someone's draft\n")
    expect_refusal("repair site", stranger_at("b/x"))
  })
}

test "if neither file is what was published, both are named and neither is blamed" with scenarios {
  with_pending("move a/x b/x", () => {
    save_over("a/x", "tonight's export\n")
    save_over("b/x", "second edition")
    expect_refusal("repair site", either("a/x", "b/x"))

    by_hand(tree => tree.rename("b/x", "a/x"))
    expect run_command("repair site").exit_code == 0
    expect visit("a/x") == "second edition" and visit("b/x") == "second edition"
  })
}

test "a stray file where a dataset would be put away is named, and stops no other withdrawal"
    with scenarios {
  with_site(["k/k.csv", "k/m.csv"], () => {
    write_file("site/oldpaths/withdrawn/k/k.csv", "stray\n")
    write_file("plan", "withdraw k/k.csv x\n")
    for command in ["apply site plan --dry-run", "apply site plan"] {
      expect_refusal(command, stranger_at("oldpaths/withdrawn/k/k.csv"))
    }

    expect apply("withdraw k/m.csv x\n") == "archive k/m.csv\napplied: 0 moved, 1 withdrawn\n"
    expect succeed("audit site") == "tried 2 paths of 2 datasets, and all of them work\n"
  })
}
