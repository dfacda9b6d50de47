// Generated trees that someone has damaged by hand, at drawn places.
import file_details
import io
import server/scenarios { run_command }
import ./model { Dataset, Step, all_places, link_on_way, links_on_disk, pick, with_history }
import ./scenes { by_hand, listing, visit }
import ./tree_paths { link_text }

type History = List<Step> where it.size <= 5

// Each of these is done to a file, a link or a folder. A number picks a published place.
type Harm =
  | remove
  | replace_with_file
  | replace_with_folder
  | replace_with_copy(u8)
  | replace_with_hard_link(u8)
  | replace_with_link(u8)
  | move_behind_link
  | change_last_byte
  | add_draft

data Damage { place: u8, harm: Harm }
type Damages = List<Damage> where 1 <= it.size <= 3

fn damage(tree: io.Folder, datasets: [Dataset], number: Int, drawn: Damage) {
  entries = tree.walk(enter: _ => true)
  files = entries.filter(entry => entry.stat.kind == :file).map(entry => entry.name)
  if files.is_empty() { return }

  path = pick(entries.map(entry => entry.name), drawn.place)
  (aside, stranger): (Text, Text) = ("{path}-{number}", "stranger {number}")
  match drawn.harm {
    :remove => tree.remove_tree(path)
    :replace_with_file => tree.save(aside, stranger)
    :replace_with_folder => tree.make_folders(aside)
    :replace_with_copy(file) => tree.save(aside, tree.read(pick(files, file)))
    :replace_with_hard_link(file) => file_details.make_hard_link_in(tree, pick(files, file), aside)
    :replace_with_link(target) => file_details.make_symlink_below(
      tree,
      aside,
      link_text(path, pick(all_places(datasets), target)),
    )
    :move_behind_link => {
      tree.rename(path, aside)
      return file_details.make_symlink_below(tree, path, link_text(path, aside))
    }
    :change_last_byte => {
      file = pick(files, drawn.place)
      contents = tree.read(file)
      return tree.save(file, concat([contents[..contents.size - 1], "~"]))
    }
    :add_draft => return tree.save(aside, stranger)
  }

  if tree.stat(aside) is not none {
    tree.remove_tree(path)
    tree.rename(aside, path)
  }
}

fn do_damage(datasets: [Dataset], damages: Damages) {
  by_hand(tree => for number, drawn in damages { damage(tree, datasets, number, drawn) })
}

// The paths that don't show their dataset's `contents`, at its location and through one link at
// most.
fn broken_paths(datasets: [Dataset], contents: [Text?]) -> List<Text> {
  (links, on_disk) = (links_on_disk(), listing())
  var broken = List<Text>()
  for id, dataset in datasets {
    for path in dataset.paths {
      reached: Text = if link_on_way(links, path) is some(link) {
        links[link] + path[link.size..]
      } else {
        path
      }

      works = reached == dataset.location and on_disk.has(reached) and visit(path) == contents[id]
      if not works { broken.push(path) }
    }
  }

  broken.sorted()
}

test "the audit names exactly the paths that damage has broken" (history: History, damages: Damages)
    with scenarios {
  with_history(history, datasets => {
    contents = datasets.map(dataset => visit(dataset.location))
    do_damage(datasets, damages)
    broken = broken_paths(datasets, contents)

    result = run_command("audit site")
    named =
      result.stdout.lines().filter_map(line => Text((try line.strip_prefix("broken ")).cut(':').0))
    expect named.sorted() == broken
    expect result.exit_code == if broken.is_empty() { 0 } else { 1 }
  })
}
