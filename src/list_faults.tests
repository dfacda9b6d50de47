// Crashes and failing disks, at each step of a plan that changes notices' lists.
import server/scenarios { run_command, write_file }
import ./scenes {
  apply, apply_with_pause, is_working_notice, listing, read_in_site, save_through_links, succeed,
  visit, watch_plan, with_site,
}

// Two folders arrive, each with a notice that lists the other's data, so neither can simply go
// first. One takes the place of its own link, and its notice is new. The notice at t stays put.
fn with_plan_ready(scene: fn()) {
  with_site(["a/data", "a/old", "b/data", "b/old", "t"], () => {
    _ = apply("replace a/old why with b/data\nreplace t why with a/data b/old\nmove b c")
    write_file("plan", "move a e\nmove c b\nreplace b/old why with e/data")
    scene()
  })
}

fn heading(path: Str) -> Text {
  "This dataset has been withdrawn.\n\nDataset: {path}\nWithdrawn: 2027-03-01\nReason: why\n"
}

// It always has a list, and each path in that works.
fn shows_notice(path: Str, named: Str) -> Bool {
  visit(path) is some(text) and text != heading(named) and is_working_notice(text, heading(named))
}

fn expect_every_path_works() {
  expect visit("a/data") == "a/data" and visit("b/data") == "b/data" and visit("c/data") == "b/data"
  expect shows_notice("a/old", "a/old") and shows_notice("t", "t")
  expect visit("e/old") is none or shows_notice("e/old", "a/old")
  for path in ["b/old", "c/old"] { expect visit(path) == "b/old" or shows_notice(path, "b/old") }
}

fn expect_applied() {
  expect listing() == ["a -> e", "b/data", "b/old", "c -> b", "e/data", "e/old", "t"]
  expect listing("oldpaths")
    == ["register.json", "withdrawn/a/old", "withdrawn/c/old", "withdrawn/t"]
  expect visit("e/old") == heading("a/old") + "See: b/data\n"
  expect visit("b/old") == heading("b/old") + "See: e/data\n"
  expect visit("t") == heading("t") + "See: e/data\n"
}

test "every listed path works at every moment of a change" with scenarios {
  with_plan_ready(() => {
    watch_plan(() => expect_every_path_works())
    expect_applied()
  })
}

test "every listed path works after any fault, and no outdated notice is left or rescued"
    with scenarios {
  set_time_limit(300s)
  with_plan_ready(() => {
    result = simulate(() => run_command("apply site plan"))
    expect_every_path_works()

    expect run_command("repair site").exit_code == 0
    if result.exit_code != 0 and visit("e/data") is none { _ = succeed("apply site plan") }
    expect_applied()
  })
}

test "a notice that was left outside the tree several changes ago is still discarded"
    with scenarios {
  with_plan_ready(() => {
    outdated = visit("t") else panic("no notice")
    _ = succeed("apply site plan")
    write_file("site/oldpaths/exchange.set-aside-1/links/t", outdated)
    _ = succeed("repair site")
    expect_applied()
  })
}

test "a file that someone saves over a notice as it's rewritten is never lost" with scenarios {
  with_site(["old", "new"], () => {
    _ = apply("replace old why with new")
    write_file("plan", "move new newer")
    edited = heading("old") + "See: new\nAsk Ann.\n"
    (_, saved) = apply_with_pause(_ => save_through_links("old", edited))
    if saved is not none {
      expect visit("old") == edited or read_in_site("oldpaths/rescued/1/old") == edited
    }
  })
}
