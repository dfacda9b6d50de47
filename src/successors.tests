// Splits, merges and corrections, through the real main on a simulated machine.
import server/scenarios { remove_file, run_command, write_file }
import ./scenes {
  apply, in_the_way, listing, publish, refusal, succeed, try_plan, visit, with_site,
}

const flu_heading = "This dataset has been withdrawn.\n\nDataset: health/flu.csv\n"
  + "Withdrawn: 2027-03-01\nReason: Now kept by region.\n"

const merge = """
  move health welfare
  replace welfare/regions/north.csv "Merged." with uk/all.csv
  replace welfare/regions/south.csv "Merged." with uk/all.csv
  withdraw welfare/regions/west.csv "It named patients."
  """

const correction = "refer welfare/regions/west.csv to uk/west.csv\nmove uk/all.csv uk/totals.csv"

fn with_flu_split(scene: fn()) {
  paths = [
    "health/flu.csv", "health/regions/north.csv", "health/regions/south.csv",
    "health/regions/west.csv", "uk/all.csv", "uk/west.csv",
  ]

  with_site(paths, () => {
    expect apply(`replace health/flu.csv "Now kept by region." with health/regions`)
      == "archive health/flu.csv\napplied: 0 moved, 1 withdrawn\n"
    scene()
  })
}

test "a notice keeps up with a split, a merge and a correction" with scenarios {
  with_flu_split(() => {
    expect visit("health/flu.csv")
      == flu_heading
        + "See: health/regions/north.csv\n"
        + "See: health/regions/south.csv\nSee: health/regions/west.csv\n"
    expect succeed("list site health/flu.csv")
      == "health/flu.csv\t2027-03-01\twithdrawn\thealth/flu.csv\n"

    itself = `replace health/regions "Merged." with britain/all.csv health/regions/north.csv`
    expect try_plan("move uk britain\n{itself}") == refusal(
      "line 2 of the plan: health/regions/north.csv is withdrawn, so it can't be a successor"
    )

    expect apply(merge)
      == "archive health/regions/north.csv\narchive health/regions/south.csv\n"
        + "archive health/regions/west.csv\nlink health -> welfare\nupdate welfare/flu.csv\n"
        + "applied: 4 moved, 3 withdrawn\n"
    expect visit("health/flu.csv")
      == flu_heading + "See: uk/all.csv\nAlso withdrawn: welfare/regions/west.csv\n"
    expect succeed("where site health/flu.csv")
      == "notice\twelfare/flu.csv\ndata\tuk/all.csv\nnotice\twelfare/regions/west.csv\n"

    expect apply(correction)
      == "link uk/all.csv -> uk/totals.csv\nupdate welfare/flu.csv\n"
        + "update welfare/regions/north.csv\nupdate welfare/regions/south.csv\n"
        + "update welfare/regions/west.csv\napplied: 1 moved, 0 withdrawn\n"
    expect visit("health/flu.csv") == flu_heading + "See: uk/totals.csv\nSee: uk/west.csv\n"
    expect succeed("audit site") == "tried 11 paths of 6 datasets, and all of them work\n"
    expect listing("oldpaths").all(file => not file.starts_with("rescued"))
  })
}

test "a dry run prints the updates, and makes none" with scenarios {
  with_flu_split(() => {
    before = visit("health/flu.csv")
    write_file("plan", "withdraw health/regions/west.csv why")
    expect succeed("apply site plan --dry-run")
      == "archive health/regions/west.csv\nupdate health/flu.csv\ndry run: 0 moved, 1 withdrawn\n"
    expect visit("health/flu.csv") == before
  })
}

test "a notice isn't updated by a new file, its own move, or successors that lead to the same data"
    with scenarios {
  with_site(["old", "new/a"], () => {
    _ = apply("replace old why with new")
    publish(["new/b"])
    expect apply("move old older") == "link old -> older\napplied: 1 moved, 0 withdrawn\n"
    expect apply("refer older to new/a") == "applied: 0 moved, 0 withdrawn\n"
    expect visit("old") is some(text) and text.ends_with("Reason: why\nSee: new/a\n")
  })
}

test "the audit fails a wrong list, and repair restores the present one" with scenarios {
  with_flu_split(() => {
    outdated = visit("health/flu.csv") else panic("no notice")
    _ = apply("move health/regions regions")
    present = visit("health/flu.csv")

    if each(some(outdated), some(flu_heading), none) is some(text) {
      write_file("site/public/health/flu.csv", text)
      expect run_command("audit site").stdout
        == "broken health/flu.csv: doesn't show its withdrawal notice\n"
    } else {
      remove_file("site/public/health/flu.csv")
    }

    expect run_command("audit site").exit_code == 1
    expect succeed("repair site")
      == "restore health/flu.csv\nthe links and notices match the register\n"
    expect visit("health/flu.csv") == present
    expect listing("oldpaths") == ["register.json", "withdrawn/health/flu.csv"]
  })
}

test "a notice that someone has added to isn't discarded" with scenarios {
  with_site(["listed", "plain", "new"], () => {
    _ = apply("replace listed why with new\nwithdraw plain why")
    (path, addition) =
      each(("listed", "Ask Ann.\n"), ("listed", "See: b\n"), ("plain", "See: new\n"))
    edited = (visit(path) else panic("no notice")) + addition
    write_file("site/public/{path}", edited)
    expect try_plan("move new newer") == in_the_way("{path}")
    expect visit(path) == edited
  })
}

test "a notice from an earlier version can be given successors" with scenarios {
  with_site(["new"], () => {
    write_file("site/public/old", "gone\n")
    write_file(
      "site/oldpaths/register.json",
      `{"datasets":[{"location":"old","sha256":"","notice":"gone\n"}],`
        + `"paths":{"old":{"dataset":0,"since":"2027-03-01"}},"plans":[]}`,
    )

    _ = succeed("publish site")
    expect apply("refer old to new") == "update old\napplied: 0 moved, 0 withdrawn\n"
    expect visit("old") == "gone\nSee: new\n"
    _ = succeed("audit site")
  })
}

test "where takes any path that a file ever had, and nothing else" with scenarios {
  with_site(["a/x", "a/y"], () => {
    _ = apply("move a b\nwithdraw b/y why")
    expect succeed("where site {each("a/x", "b/x")}") == "data\tb/x\n"
    expect succeed("where site a/y") == "notice\tb/y\n"

    write_file("site/public/b/draft", "")
    expect run_command("where site a") == refusal("a is a folder")
    expect run_command("where site b/draft") == refusal("b/draft isn't published")
    expect run_command("where site").exit_code == 2

    write_file("site/oldpaths/pending.json", "")
    expect run_command("where site a/x")
      == refusal("a change was interrupted. To finish it, run oldpaths repair")
  })
}
