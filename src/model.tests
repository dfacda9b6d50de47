// Years of generated reorganizations, checked after each against a plain model of the spec.
import server/scenarios { CommandResult, read_file, run_command, write_file }
import ./scenes {
  by_hand, entries_in, files_in, listing, repeat_refusal, save_through_links, succeed, visit,
  with_site,
}

// With few names, moves often meet each other's old paths.
pub type Name = a | b | c
pub type Place = List<Name> where 1 <= it.size <= 3

// A number picks one of the files and folders that exist at that line, or of those that ever did.
// `refer` picks a withdrawn dataset, or a folder that has one.
pub type Line =
  | move(u8, Place)
  | move_back(u8, u8)
  | move_old(u8, Place)
  | withdraw(u8)
  | replace(u8, Successors)
  | refer(u8, Successors)

pub type Successors = List<u8> where 1 <= it.size <= 2
pub type Lines = List<Line> where 1 <= it.size <= 4

// Most long plans have a line that's refused, so `fair_plan` leaves those lines out.
// A new file goes in any folder that ever existed. If there's a link on the way, `publish` follows
// it, and `publish_over_link` removes it first. `repeat` runs a plan that was applied before.
pub type Step =
  | plan(Lines)
  | fair_plan(Lines)
  | publish(u8, Place)
  | publish_over_link(u8, Place)
  | revise(u8)
  | repeat(u8)

type History = List<Step> where it.size <= 12

pub data Dataset {
  paths: List<Text>,
  location: Text,
  contents: Text,
  withdrawal: Withdrawal? = none,
}

pub data Withdrawal { reason: Text, named: Text, archived_at: Text, successors: List<Int> = [] }

// `outcome` is none if the plan has to be refused.
pub data Plan { text: Text, outcome: List<Dataset>? }

// The text of each plan that was applied, and how many datasets there were at the latest.
data Applied { plans: List<Text> = [], datasets: Int = 0 }

fn is_inside(path: Str, folder: Str) -> Bool { path.starts_with(folder + "/") }
fn is_within(path: Str, place: Str) -> Bool { path == place or is_inside(path, place) }

// These paths, and the folders above them.
fn places(paths: [Text]) -> List<Text> {
  var found = List<Text>()
  for path in paths {
    names = path.split('/').list()
    for count in 1..=names.size { found.push_unique(names[..count].join("/")) }
  }

  found
}

pub fn pick(choices: [Text], number: u8) -> Text { choices[Int(number) % choices.size] }

fn current_places(datasets: [Dataset]) -> List<Text> {
  places(datasets.map(dataset => dataset.location))
}

pub fn all_places(datasets: [Dataset]) -> List<Text> {
  places(datasets.flat_map(dataset => dataset.paths))
}

fn path_of(place: Place) -> Text { place.map(name => name.name).join("/") }

fn has_second_meaning(datasets: [Dataset]) -> Bool {
  paths = datasets.flat_map(dataset => dataset.paths)
  paths.any(path => paths.count(other => is_within(other, path)) > 1)
}

fn move(datasets: [Dataset], from: Str, to: Str) -> Plan {
  var moved = copy datasets
  for edit dataset in moved {
    if not is_within(dataset.location, from) { continue }
    dataset.location = to + dataset.location[from.size..]
    dataset.paths.push_unique(dataset.location)
  }

  is_allowed = current_places(datasets).has(from) and not has_second_meaning(moved)
  Plan { text: "move {from} {to}\n", outcome: if is_allowed { moved } else { none } }
}

// A file is archived at the place that it had `before` the plan.
fn withdraw(datasets: [Dataset], before: [Dataset], place: Str, reason: Str) -> Plan {
  var changed = copy datasets
  for id, edit dataset in changed {
    if is_within(dataset.location, place) and dataset.withdrawal is none {
      dataset.withdrawal = Withdrawal {
        reason,
        named: dataset.location,
        archived_at: before[id].location,
      }
    }
  }

  Plan {
    text: "withdraw {place} {reason}\n",
    outcome: if changed != datasets { changed } else { none },
  }
}

// Gives the datasets that `is_chosen` picks the successors at `new_places`, or refuses with none.
fn with_successors(
  datasets: [Dataset],
  new_places: [Text],
  is_chosen: fn(Int) -> Bool,
) -> List<Dataset>? {
  var successors = List<Int>(), changed = copy datasets
  for place in new_places {
    served = ids_of(datasets)
      .filter(id => is_within(datasets[id].location, place) and datasets[id].withdrawal is none)
    if served.is_empty() { return none }
    successors.extend(served)
  }

  for id, edit dataset in changed {
    if not is_chosen(id) { continue }
    dataset.withdrawal = Withdrawal { ..try dataset.withdrawal, successors }
  }

  changed
}

fn ids_of(datasets: [Dataset]) -> List<Int> { List.filled_by(datasets.size, id => id) }

fn replace_with(
  datasets: [Dataset],
  before: [Dataset],
  place: Str,
  reason: Str,
  new_places: [Text],
) -> Plan {
  outcome = if withdraw(datasets, before, place, reason).outcome is some(changed) {
    with_successors(changed, new_places, id => changed[id] != datasets[id])
  } else {
    none
  }

  Plan { text: "replace {place} {reason} with {new_places.join(" ")}\n", outcome }
}

fn refer(datasets: [Dataset], number: u8, new_places: [Text]) -> Plan {
  withdrawn = datasets.filter(dataset => dataset.withdrawal is not none)
  place = pick(current_places(if withdrawn.is_empty() { datasets } else { withdrawn }), number)
  Plan {
    text: "refer {place} to {new_places.join(" ")}\n",
    outcome: with_successors(datasets, new_places, id => is_within(datasets[id].location, place)),
  }
}

// The datasets in a notice's list, in its order.
fn listed(datasets: [Dataset], dataset: Dataset) -> List<Dataset> {
  var found = List<Dataset>()
  for id in dataset.withdrawal?.successors else [] {
    further = listed(datasets, datasets[id])
    for end in if further.is_empty() { List<Dataset>() + [datasets[id]] } else { further } {
      found.push_unique(end)
    }
  }

  found.sorted_by(end => end.location)
}

pub fn Withdrawal.heading(self) -> Text {
  "This dataset has been withdrawn.\n\nDataset: {@named}\nWithdrawn: 2027-03-01\nReason: {@reason}\n"
}

// What a visitor gets from any of a dataset's paths.
pub fn served_for(datasets: [Dataset], dataset: Dataset) -> Text {
  withdrawal = dataset.withdrawal else return dataset.contents
  lines = listed(datasets, dataset).map(end => {
    Text("{if end.withdrawal is none { "See" } else { "Also withdrawn" }}: {end.location}\n")
  })

  withdrawal.heading() + lines.join("")
}

fn expected_updates(before: [Dataset], after: [Dataset]) -> List<Text> {
  ids_of(before)
    .filter(id => before[id].withdrawal is not none)
    .filter(id => served_for(before, before[id]) != served_for(after, after[id]))
    .map(id => Text("update {after[id].location}"))
    .sorted()
}

fn expected_where(datasets: [Dataset], dataset: Dataset) -> Text {
  var text = ""
  for found in List<Dataset>() + [dataset] + listed(datasets, dataset) {
    text.add("{if found.withdrawal is none { "data" } else { "notice" }}\t{found.location}\n")
  }

  text
}

// `number` makes each plan's text and reasons its own.
pub fn write_plan(datasets: [Dataset], lines: Lines, number: Int, is_fair: Bool) -> Plan {
  var text = "# {number}\n", draft = copy datasets
  for index, line in lines {
    (current, ever) = (current_places(draft), all_places(draft))
    reason: Text = "why-{number}-{index}"
    step = match line {
      :move(from, to) => move(draft, pick(current, from), path_of(to))
      :move_back(from, to) => move(draft, pick(current, from), pick(ever, to))
      :move_old(from, to) => move(draft, pick(ever, from), path_of(to))
      :withdraw(place) => withdraw(draft, datasets, pick(current, place), reason)
      :replace(place, new) => replace_with(
        draft,
        datasets,
        pick(current, place),
        reason,
        new.map(at => pick(current, at)),
      )
      :refer(place, new) => refer(draft, place, new.map(at => pick(current, at)))
    }

    if step.outcome is none and is_fair { continue }
    text.add(step.text)
    draft = step.outcome else return Plan { text, outcome: none }
  }

  // A place that a dataset only passed through isn't published.
  for id, edit dataset in draft {
    dataset.paths = datasets[id].paths
    dataset.paths.push_unique(dataset.location)
  }

  Plan { text, outcome: draft }
}

pub fn site_state() -> (List<Text>, Text?) {
  (listing(""), read_file("site/oldpaths/register.json"))
}

fn carry_out(edit datasets: List<Dataset>, edit applied: Applied, plan: Plan) {
  exit_code = if plan.outcome is none { 1 } else { 0 }
  before = site_state()
  write_file("plan", plan.text)
  preview = run_command("apply site plan --dry-run")
  expect preview.exit_code == exit_code and site_state() == before

  result = run_command("apply site plan")
  expect result.exit_code == exit_code and result.stderr == preview.stderr
  expect result.stdout == preview.stdout.replace("dry run: ", "applied: ")
  if plan.outcome is some(outcome) {
    updates = result.stdout.lines().filter(line => line.starts_with("update "))
    expect updates.map(line => Text(line)) == expected_updates(datasets, outcome)
    datasets = outcome
    applied = Applied { plans: applied.plans + [plan.text], datasets: datasets.size }
  } else {
    expect site_state() == before
  }
}

fn repeat(datasets: [Dataset], applied: Applied, number: u8) {
  if applied.plans.is_empty() { return }
  text = pick(applied.plans, number)
  expected = if applied.plans.last() == text and applied.datasets == datasets.size {
    CommandResult { exit_code: 0, stdout: "this plan is already applied\n" }
  } else {
    repeat_refusal()
  }

  before = site_state()
  write_file("plan", text)
  expect run_command("apply site plan --dry-run") == expected
  expect run_command("apply site plan") == expected
  expect site_state() == before
}

// Each file holds its own first path, until it's revised.
fn new_dataset(path: Str) -> Dataset { Dataset { paths: [path], location: path, contents: path } }

// `place` in the top, or in a folder that was ever published.
fn below(datasets: [Dataset], folder: u8, place: Place) -> Text {
  paths = datasets.flat_map(dataset => dataset.paths)
  folders = all_places(datasets).filter(known => not paths.has(known)).map(known => known + "/")
  pick(folders + [""], folder) + path_of(place)
}

pub fn link_on_way(links: Map<Text, Text>, path: Str) -> Text? {
  links.keys().first_where(link => is_within(path, link))
}

fn publish_through_links(edit datasets: List<Dataset>, path: Str) {
  links = links_on_disk()
  real_path: Text = if link_on_way(links, path) is some(link) {
    links[link] + path[link.size..]
  } else {
    path
  }

  added = datasets + [new_dataset(real_path)]
  if has_second_meaning(added) { return }  // Something is there, so the file can't be made.

  save_through_links(path, real_path)
  expect succeed("publish site").starts_with("publish {real_path}\n")
  datasets = added
}

fn publish_over_link(edit datasets: List<Dataset>, path: Str) {
  link = link_on_way(links_on_disk(), path) else return publish_through_links(edit datasets, path)
  by_hand(tree => tree.remove(link))
  write_file("site/public/{path}", path)
  added = datasets + [new_dataset(path)]
  if has_second_meaning(added) {
    before = site_state()
    expect run_command("publish site").exit_code == 1 and site_state() == before
    by_hand(tree => tree.remove_tree(link))
    _ = succeed("repair site")
  } else {
    expect succeed("publish site").starts_with("publish {path}\n")
    datasets = added
  }
}

fn revise(edit datasets: List<Dataset>, place: Str, number: Int) {
  for edit dataset in datasets {
    if not is_within(dataset.location, place) or dataset.withdrawal is not none { continue }
    dataset.contents = "edition {number} of {dataset.paths[0]}"
    write_file("site/public/{dataset.location}", dataset.contents)
  }

  _ = succeed("revise site {place}")
}

fn take_step(edit datasets: List<Dataset>, edit applied: Applied, number: Int, step: Step) {
  match step {
    :plan(lines) =>
      carry_out(edit datasets, edit applied, write_plan(datasets, lines, number, is_fair: false))
    :fair_plan(lines) =>
      carry_out(edit datasets, edit applied, write_plan(datasets, lines, number, is_fair: true))
    :publish(folder, place) => publish_through_links(edit datasets, below(datasets, folder, place))
    :publish_over_link(folder, place) =>
      publish_over_link(edit datasets, below(datasets, folder, place))
    :revise(place) => revise(edit datasets, pick(current_places(datasets), place), number)
    :repeat(plan) => repeat(datasets, applied, plan)
  }
}

// Whether all that was ever in `folder` is now in `target`, under the same names.
fn has_moved_whole(datasets: [Dataset], folder: Str, target: Str) -> Bool {
  datasets.all(dataset => {
    dataset.paths
      .filter(path => is_inside(path, folder))
      .all(path => dataset.location == target + path[folder.size..])
  })
}

// The tree's links, each with its target as a path from the top.
pub fn links_on_disk() -> Map<Text, Text> {
  var links = Map<Text, Text>()
  for entry in entries_in("public") {
    text = entry.link_text else continue
    var names = entry.path.split('/').list()
    for name in [".."] + text.split('/').list() {
      if name == ".." { expect names.pop() is not none } else { names.push(name) }
    }

    links[entry.path] = names.join("/")
  }

  links
}

pub fn expect_rules_hold(datasets: [Dataset]) {
  links = links_on_disk()
  locations = datasets.map(dataset => dataset.location)
  paths = datasets.flat_map(dataset => dataset.paths)
  expect files_in("public").sorted() == locations.sorted()
  expect links.keys().all(link => places(paths).has(link))

  for dataset in datasets {
    if dataset.withdrawal is some(withdrawal) {
      expect read_file("site/oldpaths/withdrawn/{withdrawal.archived_at}") == dataset.contents
      expect succeed("where site {dataset.paths[0]}") == expected_where(datasets, dataset)
    }

    for path in dataset.paths {
      expect visit(path) == served_for(datasets, dataset)

      // One link is enough to get there.
      link = link_on_way(links, path) else continue
      expect links[link] + path[link.size..] == dataset.location
    }
  }

  for folder in places(paths).filter(place => not paths.has(place)) {
    targets = places(locations).filter(target => not is_within(folder, target))
    if targets.any(target => has_moved_whole(datasets, folder, target)) {
      expect links.keys().any(link => is_within(folder, link))
    }
  }

  expect not listing("oldpaths").any(file => file.starts_with("rescued/"))
  expect succeed("list site") == expected_list(datasets)
  _ = succeed("audit site")
}

fn expected_list(datasets: [Dataset]) -> Text {
  var lines = List<Text>()
  for dataset in datasets {
    for path in dataset.paths {
      place = if path == dataset.location { "current" } else { "moved" }
      status = if dataset.withdrawal is none { place } else { "withdrawn" }
      lines.push("{path}\t2027-03-01\t{status}\t{dataset.location}\n")
    }
  }

  lines.sorted().join("")
}

// Runs `scene` on a site that has been through `history`. The rules are checked after each step.
pub fn with_history(history: [Step], scene: fn([Dataset])) {
  first_paths = ["a/a/a", "a/a/b", "a/b/c", "a/x", "b/y"]
  with_site(first_paths, () => {
    var datasets = first_paths.map(path => new_dataset(path)), applied = Applied {}
    for number, step in history {
      take_step(edit datasets, edit applied, number, step)
      expect_rules_hold(datasets)
    }

    scene(datasets)
  })
}

test "every path keeps its meaning through any history" (history: History) with scenarios {
  with_history(history, _ => {})
}

// A line to a plan, and none that's refused, so that successors are replaced in their turn.
type Successions = List<Line> where 6 <= it.size <= 14

test "every notice's list keeps up through a run of plans" (lines: Successions) with scenarios {
  with_history(lines.map(line => Step.fair_plan([line])), _ => {})
}
