// Crashes, power cuts and failing disks, at each step of a change.
import file_details
import io
import sim
import system
import server/scenarios { check_all_or_nothing, main_host, read_file, run_command, write_file }
import ./contents
import ./main
import ./scenes {
  apply, by_hand, files_in, kill_plan, listing, refusal, repeat_refusal, succeed, try_plan, visit,
  watch_plan, with_site,
}

// The plan expands two links, collapses a folder, moves a file back, and withdraws one as it moves.
fn with_plan_ready(scene: fn()) {
  with_site(["a/x", "a/s/y", "d/z", "w"], () => {
    _ = apply("move a b\nmove w v")
    write_file("plan", "move b/x c/x\nwithdraw c/x why\nmove d c/d\nmove v w")
    scene()
  })
}

const listing_before: List<Text> = ["a -> b", "b/s/y", "b/x", "d/z", "v", "w -> v"]

const listing_after: List<Text> = [
  "a/s -> ../b/s", "a/x -> ../c/x", "b/s/y", "b/x -> ../c/x", "c/d/z", "c/x", "d -> c/d", "v -> w",
  "w",
]

fn expect_old_paths_work() {
  for (path, dataset) in [
    ("a/s/y", "a/s/y"),
    ("b/s/y", "a/s/y"),
    ("d/z", "d/z"),
    ("v", "w"),
    ("w", "w"),
  ] {
    expect visit(path) == dataset
  }

  for path in ["a/x", "b/x"] {
    expect visit(path) is some(text) and (text == "a/x" or text.ends_with("Reason: why\n"))
  }
}

fn expect_applied() {
  expect listing() == listing_after
  expect listing("oldpaths") == ["register.json", "withdrawn/b/x"]
  expect read_file("site/oldpaths/withdrawn/b/x") == "a/x"
  expect_old_paths_work()
}

test "old paths work after any fault, and the plan is applied whole or not at all" with scenarios {
  with_plan_ready(() => {
    result = simulate(() => run_command("apply site plan"))
    expect_old_paths_work()

    expect run_command("repair site").exit_code == 0
    if result.exit_code != 0 and listing() == listing_before { _ = succeed("apply site plan") }
    expect_applied()
  })
}

// One simulation has too few runs for every fault, so each of these leaves a kind to the others.
fn check_plan_is_all_or_nothing(except: sim.FaultKind) {
  with_plan_ready(() => {
    check_all_or_nothing("apply site plan", reads: ["repair site", "list site"], except: [except])
  })
}

test "a plan that's run again after a fault is finished, even if that run fails too"
    with scenarios {
  set_time_limit(300s)
  check_plan_is_all_or_nothing(except: :torn_power_loss)
}

test "a plan that's run again after any disk error is finished" with scenarios {
  set_time_limit(300s)
  check_plan_is_all_or_nothing(except: :power_loss)
}

test "a plan that's run again after a power cut is finished, even if writes were torn"
    with scenarios {
  set_time_limit(300s)
  check_plan_is_all_or_nothing(except: :error)
}

test "old paths work at every moment of a reorganization" with scenarios {
  with_plan_ready(() => {
    watch_plan(() => expect_old_paths_work())
    expect_applied()
  })
}

test "a disk that couldn't finish a plan refuses it before anything changes" with scenarios {
  with_site(["a/x", "b/y"], () => {
    problem = each("swapping", "denied", "different disk")
    match problem {
      "swapping" => main_host().edit_disk(disk => disk.supports_swaps = false)
      "denied" => by_hand(tree => file_details.set_metadata(tree, "b", mode: 0o555))
      else => main_host().edit_disk(disk => disk.mount("site/public/b"))
    }

    result = try_plan("move a/x b/x")
    expect result.exit_code == 3 and result.stderr.contains(problem)
    expect listing() == ["a/x", "b/y"]
    expect succeed("list site a") == "a/x\t2027-03-01\tcurrent\ta/x\n"
  })
}

test "an archive on another disk refuses a withdrawal before anything changes" with scenarios {
  with_site(["x"], () => {
    write_file("site/oldpaths/withdrawn/earlier", "")
    main_host().edit_disk(disk => disk.mount("site/oldpaths/withdrawn"))
    expect try_plan("withdraw x why").stderr.contains("different disk")
    expect succeed("list site") == "x\t2027-03-01\tcurrent\tx\n"
  })
}

fn expect_init_can_be_repeated(has_tree: Bool, replay: Str = "") {
  scenarios.run(main.main, autostart: false, () => {
    if has_tree { write_file("site/public/a", "a") }
    first = simulate(replay: replay, () => run_command("init site"))
    if first.exit_code != 0 {
      again = run_command("init site")
      expect again.exit_code == 0 or again == refusal("site already has a register")
    }

    if not has_tree { write_file("site/public/a", "a") }
    _ = succeed("publish site")
    main_host().power_loss()
    expect succeed("list site") == "a\t2027-03-01\tcurrent\ta\n" and visit("a") == "a"
    expect listing("oldpaths") == ["register.json"]
  })
}

test "a site that's started under any fault can be started again, and then lasts" with scenarios {
  expect_init_can_be_repeated(has_tree: each(false, true))
}

test "a register that init says is there survives a power cut" with scenarios {
  expect_init_can_be_repeated(
    has_tree: false,
    replay: "error(Disk.sync_yielding, 5, failed(other)), late_power_loss(after_failed_sync, 1)",
  )
}

test "publish is all or nothing" with scenarios {
  with_site(["a/x"], () => {
    _ = apply("move a b")
    by_hand(tree => tree.remove("a"))
    write_file("site/public/a/new", "new")
    write_file("site/public/c/d/new", "new too")
    check_all_or_nothing("publish site", reads: ["repair site", "list site"])
  })
}

test "revise is all or nothing" with scenarios {
  with_site(["a/x", "a/y"], () => {
    _ = apply("move a b")
    write_file("site/public/b/x", "new")
    write_file("site/public/b/y", "new too")
    check_all_or_nothing("revise site b", reads: ["repair site", "audit site"])
  })
}

test "what publish or revise has accepted survives a power cut, though it was never synced"
    with scenarios {
  with_site(["a/x"], () => {
    (path, command) = each(("b/c/new", "publish site"), ("a/x", "revise site a"))
    by_hand(tree => {
      tree.make_folders("b/c", durable: false)
      tree.save(path, "unsynced", durable: false)
    })

    result = simulate(only: [:power_loss], () => run_command(command))
    main_host().power_loss()
    expect run_command("repair site").exit_code == 0

    // The file may be lost, but only if the register hasn't accepted it.
    saved = read_file("site/oldpaths/register.json") else panic("no register")
    is_accepted = saved.contains(contents.fingerprint_of_bytes("unsynced"))
    if result.exit_code == 0 { expect is_accepted }
    if is_accepted { expect visit(path) == "unsynced" }
  })
}

// Removes every name that a file has in the tree, as someone who wants it gone would.
fn erase(contents: Str) {
  files = files_in("public").filter(file => visit(file) == contents)
  by_hand(tree => for file in files { tree.remove(file) })
}

// Does what a refusal says has to come before a withdrawal.
fn follow_advice(advice: Str) {
  if not advice.contains("put an empty file there, run oldpaths repair") { return }
  path = (advice.cut_text("the dataset at ").1 else panic("it names a path")).cut(' ').0
  main_host().run_function(() => { _ = io.open_to_write(system.any_path("site/public/{path}")) })
  expect run_command("repair site").exit_code == 0
}

test "wherever a change is killed, a dataset that's then lost can be withdrawn as advised"
    with scenarios {
  with_site(["a/x", "a/y"], () => {
    write_file("plan", each("move a b", "move a/x b/x"))
    kill_plan()
    erase("a/x")
    refused = run_command("repair site")
    expect refused.exit_code == 1
    follow_advice(refused.stderr)

    location = succeed("list site a/x").trim().cut_last('\t').1 else panic("it has columns")
    _ = apply("withdraw {location} lost")
    _ = succeed("audit site")
  })
}

test "wherever a plan is killed, and whichever command comes next, it's carried out once"
    with scenarios {
  with_site(["a/x", "b"], () => {
    write_file("plan", "move a a/old")
    write_file("other", "move b c")
    next = each("publish site", "apply site other", "revise site b", "repair site")
    kill_plan()
    write_file("site/public/news", "new")
    expect run_command(next).exit_code == 0
    _ = succeed("publish site")

    was_applied = visit("a/old/x") == "a/x"
    again = run_command("apply site plan")
    if was_applied { expect again == repeat_refusal() } else { expect again.exit_code == 0 }
    expect succeed("list site a/x") == "a/x\t2027-03-01\tmoved\ta/old/x\n"
  })
}
