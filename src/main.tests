// These tests run the real main on a simulated machine.
import file_details
import io
import server/scenarios {
  CommandResult, main_host, read_file, remove_file, run_command, write_file,
}
import ./contents
import ./scenes {
  apply, by_hand, in_the_way, listing, publish, refusal, repeat_refusal, save_through_links,
  succeed, try_plan, visit, with_site,
}

test "publish registers each new file once" with scenarios {
  with_site(["a/x"], () => {
    write_file("site/public/b/y", "new")
    expect succeed("publish site") == "publish b/y\npublished 1 dataset\n"
    expect succeed("publish site") == "published 0 datasets\n"
    expect succeed("list site") == "a/x\t2027-03-01\tcurrent\ta/x\nb/y\t2027-03-01\tcurrent\tb/y\n"
    expect succeed("list site b") == "b/y\t2027-03-01\tcurrent\tb/y\n"
    expect run_command("list site c") == refusal("c isn't published")
  })
}

test "one name that can't be published stops them all" with scenarios {
  with_site([], () => {
    write_file("site/public/fine", "")
    write_file("site/public/two\nlines", "")
    expect run_command("publish site").stderr
      .starts_with("oldpaths: two\\x0alines can't be published")
    expect succeed("list site") == ""
  })
}

test "a register is never started over by accident" with scenarios {
  with_site(["a/x"], () => {
    expect run_command("init site") == refusal("site already has a register")

    write_file("site/oldpaths/register.json", "\{")
    expect run_command("publish site").stderr.contains("register.json is damaged")
    expect read_file("site/oldpaths/register.json") == "\{"

    remove_file("site/oldpaths/register.json")
    expect run_command("publish site")
      == refusal("site has no register. For a new site, run oldpaths init")
  })
}

test "a wrong command line and a missing site have their own exit codes" with scenarios {
  with_site([], () => {
    expect run_command("publish").exit_code == 2
    expect run_command("list elsewhere")
      == CommandResult { exit_code: 3, stderr: "oldpaths: elsewhere: no such file or folder\n" }
  })
}

test "one link for a folder that moves, more as it scatters, and one when it reunites"
    with scenarios {
  with_site(["a/x", "a/s/y"], () => {
    expect apply("move a b") == "link a -> b\napplied: 2 moved, 0 withdrawn\n"
    expect listing() == ["a -> b", "b/s/y", "b/x"]

    _ = apply("move b c/d")
    expect listing() == ["a -> c/d", "b -> c/d", "c/d/s/y", "c/d/x"]

    _ = apply("move c/d/x x")
    expect listing() == [
      "a/s -> ../c/d/s", "a/x -> ../x", "b/s -> ../c/d/s", "b/x -> ../x", "c/d/s/y",
      "c/d/x -> ../../x", "x",
    ]
    expect visit("a/s/y") == "a/s/y" and visit("b/x") == "a/x"

    _ = apply("move x a/x\nmove c/d/s a/s")
    expect listing() == ["a/s/y", "a/x", "b -> a", "c/d -> ../a", "x -> a/x"]
    expect listing("oldpaths") == ["register.json"]
  })
}

test "every path of a withdrawn dataset reaches its notice, and its file is put away"
    with scenarios {
  with_site(["a/x", "a/y"], () => {
    _ = apply("move a b")
    expect apply("withdraw b/x 'It named people.'")
      == "archive b/x\napplied: 0 moved, 1 withdrawn\n"
    expect listing() == ["a -> b", "b/x", "b/y"]
    expect read_file("site/oldpaths/withdrawn/b/x") == "a/x"

    _ = apply("move b c")
    expect visit(each("a/x", "b/x", "c/x")) is some(text) and text.ends_with("It named people.\n")
    expect succeed("list site a/x") == "a/x\t2027-03-01\twithdrawn\tc/x\n"
    expect listing("oldpaths") == ["register.json", "withdrawn/b/x"]
  })
}

test "a retired path is refused to a plan and to a new file, though its folder is free"
    with scenarios {
  with_site(["a/x", "y"], () => {
    _ = apply("move a b")
    expect try_plan("move y a/x")
      == refusal("line 1 of the plan: a/x was published for another dataset")

    _ = apply("move y a/y")
    expect listing() == ["a/x -> ../b/x", "a/y", "b/x", "y -> a/y"]

    by_hand(tree => tree.remove("y"))
    write_file("site/public/y", "unrelated")
    expect run_command("publish site") == refusal("y was published for another dataset")
  })
}

test "a dry run and a refused plan change nothing" with scenarios {
  with_site(["a/x", "b/y"], () => {
    write_file("site/public/b/draft", "")
    register = read_file("site/oldpaths/register.json")
    expect try_plan("move a c\nmove b d") == in_the_way("b/draft")
    expect try_plan("move a c\nmove e f") == refusal("line 2 of the plan: e isn't published")
    write_file("plan", "move a c")
    expect succeed("apply site plan --dry-run") == "link a -> c\ndry run: 1 moved, 0 withdrawn\n"

    expect listing() == ["a/x", "b/draft", "b/y"] and listing("oldpaths") == ["register.json"]
    expect read_file("site/oldpaths/register.json") == register
  })
}

test "a plan that's run twice in a row is applied once" with scenarios {
  with_site(["a/x"], () => {
    _ = apply("move a a/old")
    expect apply("move a a/old") == "this plan is already applied\n"
    expect listing() == ["a/old/x", "a/x -> old/x"]

    publish(["a/y"])
    expect try_plan("move a a/old") == repeat_refusal()
    expect apply("move a a/old  # again").ends_with("applied: 2 moved, 0 withdrawn\n")
  })
}

test "a plan is never applied again, under any name, until a comment makes it a new one"
    with scenarios {
  with_site(["reports/a.csv"], () => {
    year = "move reports reports/2026\n"
    expect apply(year)
      == "link reports/a.csv -> reports/2026/a.csv\napplied: 1 moved, 0 withdrawn\n"
    write_file("site/public/news.csv", "day,headline\n")
    expect succeed("publish site") == "publish news.csv\npublished 1 dataset\n"
    expect try_plan(year) == repeat_refusal()

    expect apply("move news.csv press/news.csv\n")
      == "link news.csv -> press/news.csv\napplied: 1 moved, 0 withdrawn\n"
    write_file("copy.plan", year)
    expect run_command("apply site copy.plan --dry-run") == repeat_refusal()

    expect apply("# Yes, once more.\n{year}")
      == "link reports/a.csv -> reports/2026/2026/a.csv\n"
        + "link reports/2026/a.csv -> reports/2026/2026/a.csv\n"
        + "applied: 1 moved, 0 withdrawn\n"
  })
}

test "a refused plan and a dry run don't count as applied" with scenarios {
  with_site([], () => {
    expect try_plan("move a b") == refusal("line 1 of the plan: a isn't published")
    publish(["a/x"])
    write_file("site/public/b", "draft")
    expect try_plan("move a b") == in_the_way("b")
    remove_file("site/public/b")
    _ = succeed("apply site plan --dry-run")
    publish(["c"])
    expect apply("move a b") == "link a -> b\napplied: 1 moved, 0 withdrawn\n"
  })
}

// A register of the one dataset a/x, as it was saved before it had a list of plans.
fn earlier_register(latest_plan: Str) -> Text {
  (file, plan) = (contents.fingerprint_of_bytes("a/x"), contents.fingerprint_of_bytes(latest_plan))
  `{"datasets":[{"location":"a/x","sha256":"FILE"}],`.replace("FILE", file)
    + `"paths":{"a/x":{"dataset":0,"since":"2027-03-01"}},"last_plan":"PLAN"}`.replace("PLAN", plan)
}

test "an earlier version's register opens, and the one plan that it records stays applied"
    with scenarios {
  with_site(["a/x"], () => {
    write_file("site/oldpaths/register.json", earlier_register("move a a/old"))
    expect apply("move a a/old") == "this plan is already applied\n"
    publish(["b"])
    expect try_plan("move a a/old") == repeat_refusal()
    expect apply("move b c") == "link b -> c\napplied: 1 moved, 0 withdrawn\n"
  })
}

test "an earlier version's interrupted change is finished, and neither plan is forgotten"
    with scenarios {
  with_site(["a/x"], () => {
    write_file("site/oldpaths/register.json", earlier_register("# first"))
    write_file("site/oldpaths/pending.json", earlier_register("# second"))
    expect run_command("repair site").exit_code == 0
    publish(["b"])
    expect try_plan(each("# first", "# second")) == repeat_refusal()
  })
}

test "repair restores links and notices that were removed or bent" with scenarios {
  with_site(["a/x", "a/y", "z"], () => {
    _ = apply("move a b\nmove z c/z\nwithdraw b/y why")
    intact = listing()
    by_hand(tree => {
      for path in ["a", "b/y", "z"] { tree.remove(path) }
      file_details.make_symlink_below(tree, "z", "b/x")
    })

    expect succeed("repair site")
      == "restore b/y\nlink a -> b\nlink z -> c/z\nthe links and notices match the register\n"
    expect listing() == intact and visit("z") == "z"
  })
}

test "a new edition passes the audit once it's accepted, and a notice can't be revised"
    with scenarios {
  with_site(["a/x", "a/y", "a/z"], () => {
    _ = apply("move a b\nwithdraw b/z why")
    write_file("site/public/b/x", "second edition")
    expect run_command("audit site").exit_code == 1
    expect run_command("revise site a/x") == refusal("a/x is retired: a/x is now at b/x")
    expect succeed("revise site b") == "revise b/x\nrevised 1 dataset\n"
    _ = succeed("audit site")
    expect visit("a/x") == "second edition"

    write_file("site/public/b/z", "back again")
    expect run_command("revise site b/z") == in_the_way("b/z")
  })
}

test "a pending change that would forget a path isn't finished" with scenarios {
  with_site(["a"], () => {
    stale = read_file("site/oldpaths/register.json") else panic("no register")
    _ = apply("move a b")
    write_file("site/oldpaths/pending.json", stale)
    expect run_command("audit site")
      == refusal("a change was interrupted. To finish it, run oldpaths repair")
    expect run_command("repair site")
      == refusal("site/oldpaths/pending.json doesn't follow from the register")
  })
}

test "a pending change that would undo a withdrawal, or reword its notice, isn't finished"
    with scenarios {
  with_site(["a"], () => {
    stale = read_file("site/oldpaths/register.json") else panic("no register")
    _ = apply("withdraw a why")
    saved = read_file("site/oldpaths/register.json") else panic("no register")
    write_file("site/oldpaths/pending.json", each(stale, saved.replace("why", "because")))
    expect run_command("repair site")
      == refusal("site/oldpaths/pending.json doesn't follow from the register")

    remove_file("site/oldpaths/pending.json")
    expect succeed("list site") == "a\t2027-03-01\twithdrawn\ta\n"
    expect visit("a") is some(text) and text.ends_with("Reason: why\n")
  })
}

test "a file that's saved through a folder's link is published where it really is" with scenarios {
  with_site(["a/x"], () => {
    _ = apply("move a b")
    save_through_links("a/new", "new")
    expect succeed("publish site") == "publish b/new\npublished 1 dataset\n"
    expect listing() == ["a -> b", "b/new", "b/x"]
    expect run_command("list site a/new") == refusal("a/new isn't published")
  })
}

test "publishing in a folder that took a link's place brings back the old paths in it"
    with scenarios {
  with_site(["a/x"], () => {
    _ = apply("move a b")
    by_hand(tree => tree.remove("a"))
    publish(["a/new"])
    expect listing() == ["a/new", "a/x -> ../b/x", "b/x"]
  })
}

fn mode_of(folder: Str) -> Int {
  main_host().run_function(() => {
    file_details.metadata_of(io.Folder.open_to_read("site/public").subfolder(folder)).mode
  })
}

test "a folder that moves keeps its permissions, whatever else the plan does in it" with scenarios {
  with_site(["hr/pay", "hr/posts", "index"], () => {
    by_hand(tree => file_details.set_metadata(tree, "hr", mode: 0o750))
    (line, folder) = each(
      ("move staff/pay staff/earnings", "staff"),
      ("move index staff/index", "staff"),
      ("move index staff/web/index", "staff/web"),
    )

    _ = apply("move hr staff\n{line}")
    expect mode_of(folder) == 0o750
  })
}

test "a dataset that's lost during an interrupted change is reported with advice that works"
    with scenarios {
  with_site(["a/x", "a/y"], () => {
    saved = read_file("site/oldpaths/register.json") else panic("no register")
    write_file("site/oldpaths/pending.json", saved)
    remove_file("site/public/a/x")
    expect try_plan("withdraw a/x lost").stderr.ends_with(
      "the dataset at a/x is missing. Put it back. If it's lost, put an empty file there, "
        + "run oldpaths repair, and then withdraw it\n"
    )
  })
}

// The register of a site where health/ has moved to welfare/, and tax/2019.csv is withdrawn.
const restored_register = `{"datasets":[{"location":"welfare/flu.csv",`
  + `"sha256":"507d2a14c5268baf682e5355ea407e3793db1a339e4b7823e2013fdc36354090"},`
  + `{"location":"welfare/herds.csv",`
  + `"sha256":"7fc48b6f874dc08537d1780d7d84c25392333e6473fdd79538aa9fc06a0d8ecb"},`
  + `{"location":"tax/2019.csv",`
  + `"sha256":"128349d53561386883658425a2b43383d5722c58999ab4ca0303bfbe73796ae0",`
  + `"notice":"This dataset has been withdrawn.\n\nDataset: tax/2019.csv\n`
  + `Withdrawn: 2026-05-04\nReason: It named taxpayers.\n"},`
  + `{"location":"tax/2020.csv",`
  + `"sha256":"410c345b9d8774f3b37524826fff6250b8224887cf289f577d2807c47bf68a9c"}],`
  + `"paths":{"health/flu.csv":{"dataset":0,"since":"2019-02-01"},`
  + `"health/herds.csv":{"dataset":1,"since":"2019-02-01"},`
  + `"tax/2019.csv":{"dataset":2,"since":"2020-03-02"},`
  + `"tax/2020.csv":{"dataset":3,"since":"2021-03-01"},`
  + `"welfare/flu.csv":{"dataset":0,"since":"2025-06-30"},`
  + `"welfare/herds.csv":{"dataset":1,"since":"2025-06-30"}},"plans":[]}`

// That site, as it's restored from a backup that has neither its link nor its notice.
fn with_restored_site(scene: fn()) {
  with_site([], () => {
    write_file("site/oldpaths/register.json", restored_register)
    write_file("site/public/welfare/flu.csv", "week,cases\n")
    write_file("site/public/welfare/herds.csv", "farm,cows\n")
    write_file("site/public/tax/2020.csv", "band,payers\n")
    scene()
  })
}

test "a site without its links and notices lists every path, and fails the audit" with scenarios {
  with_restored_site(() => {
    expect succeed("list site")
      == "health/flu.csv\t2019-02-01\tmoved\twelfare/flu.csv\n"
        + "health/herds.csv\t2019-02-01\tmoved\twelfare/herds.csv\n"
        + "tax/2019.csv\t2020-03-02\twithdrawn\ttax/2019.csv\n"
        + "tax/2020.csv\t2021-03-01\tcurrent\ttax/2020.csv\n"
        + "welfare/flu.csv\t2025-06-30\tcurrent\twelfare/flu.csv\n"
        + "welfare/herds.csv\t2025-06-30\tcurrent\twelfare/herds.csv\n"
    expect run_command("audit site") == CommandResult {
      exit_code: 1,
      stdout: "broken health/flu.csv: leads nowhere\nbroken health/herds.csv: leads nowhere\n"
        + "broken tax/2019.csv: leads nowhere\n",
      stderr: "oldpaths: 3 of 6 paths failed the audit\n",
    }
  })
}

test "once such a site is repaired, it takes editions and plans, and keeps its retired paths"
    with scenarios {
  with_restored_site(() => {
    expect succeed("repair site")
      == "restore tax/2019.csv\nlink health -> welfare\nthe links and notices match the register\n"

    write_file("site/public/welfare/flu.csv", "week,cases\n1,40\n")
    expect run_command("revise site health/flu.csv")
      == refusal("health/flu.csv is retired: health/flu.csv is now at welfare/flu.csv")
    expect succeed("revise site welfare") == "revise welfare/flu.csv\nrevised 1 dataset\n"

    expect try_plan("move tax/2020.csv health/flu.csv\n")
      == refusal("line 1 of the plan: health/flu.csv was published for another dataset")
    scatter = "move welfare/herds.csv farming/herds.csv\n"
    expect apply(scatter)
      == "link health/flu.csv -> welfare/flu.csv\nlink health/herds.csv -> farming/herds.csv\n"
        + "link welfare/herds.csv -> farming/herds.csv\napplied: 1 moved, 0 withdrawn\n"
    expect apply(scatter) == "this plan is already applied\n"
  })
}
