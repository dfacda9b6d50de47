// Years of generated reorganizations, checked after each against a plain model of the spec.
import server/scenarios
import ./scenes { listing, publish, succeed, try_plan, visit, with_site }

// With few names, moves often meet each other's old paths.
type Name = a | b | c
type Place = List<Name> where 1 <= it.size <= 3

// A number picks one of the files and folders that exist at the time.
type Step = move(u8, Place) | move_back(u8, u8) | withdraw(u8) | publish
type History = List<Step> where it.size <= 12

// `paths` starts with the first one, which is also what the file holds.
data Dataset { paths: List<Text>, location: Text, is_withdrawn: Bool = false }

fn is_inside(path: Str, folder: Str) -> Bool { path.starts_with(folder + "/") }
fn is_within(path: Str, place: Str) -> Bool { path == place or is_inside(path, place) }

// These paths, and the folders above them.
fn places(paths: [Text]) -> List<Text> {
  var found = List<Text>()
  for path in paths {
    names = path.split('/').list()
    for count in 1..=names.size { found.push_unique(names[..count].join("/")) }
  }

  found
}

fn pick(choices: [Text], number: u8) -> Text { choices[Int(number) % choices.size] }

// Returns false, and changes nothing, if a path would get a second meaning.
fn move(edit datasets: List<Dataset>, from: Str, to: Str) -> Bool {
  var moved = copy datasets
  for edit dataset in moved {
    if not is_within(dataset.location, from) { continue }
    dataset.location = to + dataset.location[from.size..]
    dataset.paths.push_unique(dataset.location)
  }

  paths = moved.flat_map(dataset => dataset.paths)
  if paths.any(path => paths.count(other => is_within(other, path)) > 1) { return false }
  datasets = moved
  true
}

fn withdraw(edit datasets: List<Dataset>, place: Str) -> Bool {
  var has_changed = false
  for edit dataset in datasets {
    if is_within(dataset.location, place) and not dataset.is_withdrawn {
      (dataset.is_withdrawn, has_changed) = (true, true)
    }
  }

  has_changed
}

fn take_step(edit datasets: List<Dataset>, number: Int, step: Step) {
  current = places(datasets.map(dataset => dataset.location))
  (from, to) = match step {
    :publish => {
      path: Text = "new{number}/a"
      publish([path])
      return datasets.push(Dataset { paths: [path], location: path })
    }
    :withdraw(choice) => {
      place = pick(current, choice)
      return expect_outcome("withdraw {place} why # {number}", withdraw(edit datasets, place))
    }
    :move(choice, place) => (pick(current, choice), place.map(name => name.name).join("/"))
    :move_back(choice, old_place) =>
      (pick(current, choice), pick(places(datasets.flat_map(dataset => dataset.paths)), old_place))
  }

  expect_outcome("move {from} {to} # {number}", move(edit datasets, from, to))
}

fn expect_outcome(plan: Str, is_allowed: Bool) {
  expect try_plan(plan).exit_code == if is_allowed { 0 } else { 1 }
}

// Whether all that was ever in `folder` is now in `target`, under the same names.
fn has_moved_whole(datasets: [Dataset], folder: Str, target: Str) -> Bool {
  datasets.all(dataset => {
    dataset.paths
      .filter(path => is_inside(path, folder))
      .all(path => dataset.location == target + path[folder.size..])
  })
}

// The tree's links, each with its target as a path from the top.
fn links_on_disk() -> Map<Text, Text> {
  var links = Map<Text, Text>()
  for line in listing() {
    (link, some(text)) = line.cut_text(" -> ") else continue
    var names = link.split('/').list()
    for name in [".."] + text.split('/').list() {
      if name == ".." { expect names.pop() is not none } else { names.push(name) }
    }

    links[link] = names.join("/")
  }

  links
}

fn expect_rules_hold(datasets: [Dataset]) {
  links = links_on_disk()
  locations = datasets.map(dataset => dataset.location)
  paths = datasets.flat_map(dataset => dataset.paths)
  expect listing().filter(line => not line.contains(" -> ")).sorted() == locations.sorted()
  expect links.keys().all(link => places(paths).has(link))

  for dataset in datasets {
    for path in dataset.paths {
      if dataset.is_withdrawn {
        expect visit(path) is some(text) and text.starts_with("This dataset has been withdrawn.")
      } else {
        expect visit(path) == dataset.paths[0]
      }

      // One link is enough to get there.
      link = links.keys().first_where(link => is_within(path, link)) else continue
      expect links[link] + path[link.size..] == dataset.location
    }
  }

  for folder in places(paths).filter(place => not paths.has(place)) {
    targets = places(locations).filter(target => not is_within(folder, target))
    if targets.any(target => has_moved_whole(datasets, folder, target)) {
      expect links.keys().any(link => is_within(folder, link))
    }
  }

  _ = succeed("audit site")
}

test "every path keeps its meaning through any history" (history: History) with scenarios {
  first_paths = ["a/a/a", "a/a/b", "a/b/c", "a/x", "b/y"]
  with_site(first_paths, () => {
    var datasets = first_paths.map(path => Dataset { paths: [path], location: path })
    for number, step in history {
      take_step(edit datasets, number, step)
      expect_rules_hold(datasets)
    }
  })
}
