// Helpers for the tests that run commands on a simulated machine, whose site is the folder "site".
import file_details
import io
import sim
import system
import server/scenarios { CommandResult, main_host, run_command, write_file }
import ./main

pub fn with_site(paths: [Str], scene: fn()) {
  scenarios.run(main.main, autostart: false, () => {
    _ = succeed("init site")
    publish(paths)
    scene()
  })
}

// Runs a command that has to succeed, and returns what it printed.
pub fn succeed(arguments: Str) -> Text {
  result = run_command(arguments)
  expect result.stderr == "" and result.exit_code == 0
  result.stdout
}

// Each file holds its own first path, so a test can tell which dataset it has reached.
pub fn publish(paths: [Str]) {
  for path in paths { write_file("site/public/{path}", path) }
  _ = succeed("publish site")
}

pub fn refusal(message: Str) -> CommandResult {
  CommandResult { exit_code: 1, stderr: "oldpaths: {message}\n" }
}

pub fn in_the_way(path: Str) -> CommandResult {
  refusal("{path} is in the way, and isn't what was published there")
}

pub fn repeat_refusal() -> CommandResult {
  refusal(
    "this plan was already applied. To apply it again, change a comment, which makes it a new plan"
  )
}

pub fn try_plan(plan_text: Str) -> CommandResult {
  write_file("plan", plan_text)
  run_command("apply site plan")
}

pub fn apply(plan_text: Str) -> Text {
  write_file("plan", plan_text)
  succeed("apply site plan")
}

// Applies the plan that's saved in "plan", and pauses it for `intrude`, which is given the paused
// run. The test is repeated with the pause before each file operation in turn, and then with none,
// when the second result is none too.
pub fn apply_with_pause<T>(
  intrude: concurrent fn(Int) -> T,
  max_operations: Int = 400,
) -> (CommandResult, T?) {
  operation = each(1..=max_operations)
  (result, intruded) =
    sim.pause_at_file_operation(operation, 1m, () => run_command("apply site plan"), intrude)
  if operation == max_operations { expect intruded is none }  // So no operation was left out.
  (result, intruded)
}

// Kills that plan before each of its file operations in turn.
pub fn kill_plan(max_operations: Int = 400) {
  _ = apply_with_pause(run => sim.kill(run), max_operations)
}

// Makes a check before each file operation of that plan, which has to succeed.
pub fn watch_plan(check: concurrent fn()) {
  (result, _) = apply_with_pause(_ => check(), max_operations: 900)
  expect result.stderr == "" and result.exit_code == 0
}

// What a visitor to the site gets, as the system follows the links.
pub fn visit(path: Str) -> Text? { read_in_site("public/{path}") }

// Whether `text` is this heading and then a list, if any, of paths that a visitor can get.
pub fn is_working_notice(text: Str, heading: Str) -> Bool {
  list = text.strip_prefix(heading) else return false
  list.lines().all(line => {
    line.cut_text(": ") is ("See" | "Also withdrawn", some(path)) and visit(path) is not none
  })
}

// `read_file` follows no link, and sees only one name of a file that has several.
pub fn read_in_site(path: Str) -> Text? {
  main_host().run_function(() => {
    file = system.any_path("site/{path}")
    if io.stat(file) is none { none } else { io.read_text(file) }
  })
}

// Saves a file as a member of staff would. `write_file` doesn't follow links.
pub fn save_through_links(path: Str, text: Str) {
  main_host().run_function(() => {
    file: Text = "site/public/{path}"
    io.make_folders(system.any_path(file.cut_last('/').0))
    io.save(system.any_path(file), text)
  })
}

// Anything but a folder. `link_text` is what it holds, if it's a link.
pub data DiskEntry { path: Text, link_text: Text? }

// What's below a folder of the site, at any depth.
pub fn entries_in(folder: Str) -> List<DiskEntry> {
  main_host().run_function(() => {
    tree = io.Folder.open_to_read(system.any_path("site/{folder}"))
    tree.walk(enter: _ => true).filter(entry => entry.stat.kind != :folder).map(entry => {
      path = entry.name
      if entry.stat.kind != :link { return DiskEntry { path, link_text: none } }
      DiskEntry { path, link_text: file_details.link_target_in(tree, path).utf8_lossy() }
    })
  })
}

// The paths of those that aren't links.
pub fn files_in(folder: Str) -> List<Text> {
  entries_in(folder).filter(entry => entry.link_text is none).map(entry => entry.path)
}

// A line for each of them, to compare whole trees by. A link's is as in "a -> b".
pub fn listing(folder: Str = "public") -> List<Text> {
  entries_in(folder).map(entry => {
    if entry.link_text is some(text) { Text("{entry.path} -> {text}") } else { entry.path }
  })
}

// Whether any file of the site holds this.
pub fn is_on_disk(text: Str) -> Bool { files_in("").any(file => read_in_site(file) == text) }

// Changes the tree behind the program's back.
pub fn by_hand(change: fn(io.Folder) fails io.Error) {
  main_host().run_function(() => change(io.Folder.open_to_edit("site/public")))
}
