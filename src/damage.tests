// Generated trees that someone has damaged by hand, at drawn places.
import file_details
import io
import server/scenarios { run_command, write_file }
import ./model {
  Dataset, Lines, Plan, Step, all_places, link_on_way, links_on_disk, pick, served_for, site_state,
  with_history, write_plan,
}
import ./scenes { by_hand, entries_in, files_in, read_in_site, visit }
import ./tree_paths { link_text }

type History = List<Step> where it.size <= 5

// Each of these is done to a file, a link or a folder. A number picks a published place.
type Harm =
  | remove
  | replace_with_file
  | replace_with_folder
  | replace_with_copy(u8)
  | replace_with_hard_link(u8)
  | replace_with_link(u8)
  | move_behind_link
  | change_last_byte
  | add_draft

data Damage { place: u8, harm: Harm }
type Damages = List<Damage> where 1 <= it.size <= 3

fn damage(tree: io.Folder, datasets: [Dataset], number: Int, drawn: Damage) {
  entries = tree.walk(enter: _ => true)
  files = entries.filter(entry => entry.stat.kind == :file).map(entry => entry.name)
  if files.is_empty() { return }

  path = pick(entries.map(entry => entry.name), drawn.place)
  (aside, stranger): (Text, Text) = ("{path}-{number}", "stranger {number}")
  match drawn.harm {
    :remove => tree.remove_tree(path)
    :replace_with_file => tree.save(aside, stranger)
    :replace_with_folder => tree.make_folders(aside)
    :replace_with_copy(file) => tree.save(aside, tree.read(pick(files, file)))
    :replace_with_hard_link(file) => file_details.make_hard_link_in(tree, pick(files, file), aside)
    :replace_with_link(target) => file_details.make_symlink_below(
      tree,
      aside,
      link_text(path, pick(all_places(datasets), target)),
    )
    :move_behind_link => {
      tree.rename(path, aside)
      return file_details.make_symlink_below(tree, path, link_text(path, aside))
    }
    :change_last_byte => {
      file = pick(files, drawn.place)
      contents = tree.read(file)
      return tree.save(file, concat([contents[..contents.size - 1], "~"]))
    }
    :add_draft => return tree.save(aside, stranger)
  }

  if tree.stat(aside) is not none {
    tree.remove_tree(path)
    tree.rename(aside, path)
  }
}

fn do_damage(datasets: [Dataset], damages: Damages) {
  by_hand(tree => for number, drawn in damages { damage(tree, datasets, number, drawn) })
}

// What a regular file holds, if there's one at `path` and it's behind no link.
fn file_at(path: Str) -> Text? {
  if files_in("public").has(path) { visit(path) } else { none }
}

// The paths that don't show their dataset's `contents`, at its location and through one link at
// most.
fn broken_paths(datasets: [Dataset], contents: [Text?]) -> List<Text> {
  (links, on_disk) = (links_on_disk(), files_in("public"))
  var broken = List<Text>()
  for id, dataset in datasets {
    for path in dataset.paths {
      reached: Text = if link_on_way(links, path) is some(link) {
        links[link] + path[link.size..]
      } else {
        path
      }

      works = reached == dataset.location and on_disk.has(reached) and visit(path) == contents[id]
      if not works { broken.push(path) }
    }
  }

  broken.sorted()
}

test "the audit names exactly the paths that damage has broken" (history: History, damages: Damages)
    with scenarios {
  with_history(history, datasets => {
    contents = datasets.map(dataset => visit(dataset.location))
    do_damage(datasets, damages)
    broken = broken_paths(datasets, contents)

    result = run_command("audit site")
    named =
      result.stdout.lines().filter_map(line => Text((try line.strip_prefix("broken ")).cut(':').0))
    expect named.sorted() == broken
    expect result.exit_code == if broken.is_empty() { 0 } else { 1 }
  })
}

// All that's in the tree except for folders, and for links at published places, which can be
// mended.
fn unmendable(datasets: [Dataset]) -> List<(Text, Text?)> {
  published = all_places(datasets)
  entries_in("public")
    .filter(entry => entry.link_text is none or not published.has(entry.path))
    .map(entry => (entry.path, file_at(entry.path)))
}

// What every file of the site holds, apart from the register and notices.
fn data_on_disk() -> Set<Text> {
  files = files_in("").filter(file => file != "oldpaths/register.json")
  Set.of(files.filter_map(file => read_in_site(file)).filter(text => not is_notice(text)))
}

fn is_notice(text: Str) -> Bool { text.starts_with("This dataset has been withdrawn.") }

// With no `lines`, the change is a repair.
test "a change to a damaged tree destroys no file, and mends every path or changes nothing" (
  history: History,
  damages: Damages,
  lines: Lines?,
) with scenarios {
  with_history(history, datasets => {
    plan = if lines is some(drawn) {
      write_plan(datasets, drawn, history.size, is_fair: true)
    } else {
      Plan { text: "", outcome: datasets }
    }

    outcome = plan.outcome else panic("a fair plan is allowed")
    intact = unmendable(datasets)
    do_damage(datasets, damages)
    (before, kept) = (site_state(), data_on_disk())
    editions = datasets.map(dataset => file_at(dataset.location))

    write_file("plan", plan.text)
    result = run_command(if lines is none { "repair site" } else { "apply site plan" })
    expect data_on_disk() == kept
    if result.exit_code != 0 {
      expect result.exit_code == 1 and site_state() == before
      expect unmendable(datasets) != intact
      complaints = ["is in the way", "is missing", "can't tell whether"]
      expect result.stderr.lines().all(line => complaints.any(words => line.contains(words)))
      return
    }

    contents = List.filled_by(outcome.size, id => {
      if outcome[id].withdrawal is none {
        editions[id]
      } else {
        some(served_for(outcome, outcome[id]))
      }
    })

    expect broken_paths(outcome, contents).is_empty()
  })
}
