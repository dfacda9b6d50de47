// The register of every path that was ever published, and of the dataset that each belongs to.
import json { Json }
import time { Date }
import ./tree_paths { folders_above, is_covered, is_inside, is_within, parent }

// A dataset is one file. Once it's withdrawn, its notice stands at its location, and moves as the
// file would have. `notice` is the text without its list, and `succession` is a position in the
// register's `successions`.
pub data Dataset { location: Text, sha256: Text, notice: Text? = none, succession: Size? = none }

// `dataset` is a position in the register's `datasets`.
pub data Publication { dataset: Size, since: Date }

pub type Register {
  pub readonly datasets: List<Dataset> = [],
  pub readonly paths: Map<Text, Publication> = Map(),

  // The successors that each line of a plan has named, oldest first. They're kept here and not in
  // each dataset, since one line can give a large folder to every dataset of another.
  pub readonly successions: List<List<Size>> = [],

  // The fingerprint of each plan that was applied.
  pub readonly plans: Set<Text> = Set(),

  // That of the latest, unless a dataset has been published since.
  pub readonly last_plan: Text? = none,

  // Every folder that ever held a published path, with the full paths of what was directly in it.
  // It's an index of `paths`, and isn't saved.
  pub readonly folders: Map<Text, List<Text>> = Map(),
}
  // Every path belongs to a dataset.
  claim every _, publication in @paths { publication.dataset < @datasets.size }
  // A dataset is always at one of its own paths, so never at one that another has had.
  claim every id, dataset in @datasets { @paths.get(dataset.location)?.dataset == id }
  // A file's path is never a folder's.
  claim are_apart(@folders, @paths)
  // The index has every path, and lists each entry in its own folder.
  claim is_tree(@folders)
  claim every path, _ in @paths { not path.is_empty() and is_listed(@folders, path) }
  // Only a withdrawn dataset has successors, and following them never leads in a circle.
  claim are_successions_sound(@datasets, @successions)
  // No path is ever forgotten, or given to another dataset.
  claim every method {
    every path, publication in old @paths { @paths.get(path) == publication }
  }
  // No plan is ever forgotten.
  claim every method {
    every plan in old @plans { @plans.has(plan) }
  }
  // A withdrawal is final.
  claim every method {
    every id, dataset in old @datasets {
      if dataset.notice is not none { @datasets.get(id)?.notice == dataset.notice }
    }
  }

// A successor wasn't withdrawn when it was named, so any succession of its own is a later one.
spec fn are_successions_sound(datasets: [Dataset], successions: [List<Size>]) -> Bool {
  (every dataset in datasets {
    if dataset.succession is some(own) { own < successions.size and dataset.notice is not none }
  })
    and every succession, successors in successions {
      not successors.is_empty() and every id in successors {
        id < datasets.size and if datasets[id].succession is some(next) { succession < next }
      }
    }
}

spec fn are_apart(folders: Map<Text, List<Text>>, paths: Map<Text, Publication>) -> Bool {
  every folder, _ in folders { folder.is_empty() or not paths.has(folder) }
}

spec fn is_tree(folders: Map<Text, List<Text>>) -> Bool {
  every folder, children in folders {
    (folder.is_empty() or is_listed(folders, folder))
      and every child in children { not child.is_empty() and parent(child) == folder }
  }
}

spec fn is_listed(folders: Map<Text, List<Text>>, path: Str) -> Bool {
  folders.get(parent(path)) is some(children) and children.has(path)
}

// From any folder above a listed path, the index leads on toward it.
proof fn index_leads_down(folders: Map<Text, List<Text>>, folder: Str, path: Str) {
  require is_tree(folders), is_listed(folders, path), not path.is_empty()
  require folder.is_empty() or is_inside(path, folder)
  claim folders.get(folder) is some(children) and any child in children { is_within(path, child) }
  decreases path.size

  if parent(path) != folder { index_leads_down(folders, folder, parent(path)) }
}

// No published path is inside another, so a file never has to be a folder too.
pub proof fn is_never_nested(register: Register, path: Str, other: Str) {
  require register.paths.has(path), register.paths.has(other)
  claim not is_inside(path, other)

  if is_inside(path, other) { index_leads_down(register.folders, other, path) }
}

// A register without its index. The claims are tested as it's read.
type Saved {
  datasets: List<Dataset> = [],
  paths: Map<Text, Publication> = Map(),
  successions: List<List<Size>> = [],
  plans: Set<Text> = Set(),
  last_plan: Text? = none,
}
  claim every _, publication in @paths { publication.dataset < @datasets.size }
  claim every id, dataset in @datasets { @paths.get(dataset.location)?.dataset == id }
  claim are_successions_sound(@datasets, @successions)

Saved is Json { is_saved = true }

// Why a path can't be given to a dataset.
pub type Clash =
  | invalid(path: Text)
  | taken(path: Text)
  | was_folder(path: Text)
  | below_dataset(path: Text, dataset_path: Text)

pub Clash is Shown {
  fn text(self) -> Text {
    match self {
      :invalid(path) => "{path} can't be published: {tree_paths.path_rule}"
      :taken(path) => "{path} was published for another dataset"
      :was_folder(path) => "{path} was published as a folder, so it can't be a file"
      :below_dataset(path, above) => "{path} can't be used, since {above} was published as a file"
    }
  }
}

// Why there's no dataset at a path.
pub type Absent = unpublished(path: Text) | retired(path: Text, example: Text, location: Text)

pub Absent is Shown {
  fn text(self) -> Text {
    match self {
      :unpublished(path) => "{path} isn't published"
      :retired(path, example, location) => "{path} is retired: {example} is now at {location}"
    }
  }
}

pub fn Register.new() -> Register { Register {} }

// Whether this register can take an earlier one's place.
pub fn Register.follows_from(self, earlier: Register) -> Bool {
  // Both a recovery and the claims about commits rely on this, so it has claims of its own.
  claim if result {
    every path, publication in earlier.paths { @paths.get(path)?.dataset == publication.dataset }
  }

  claim if result {
    every id, dataset in earlier.datasets {
      if dataset.notice is some(notice) { @datasets.get(id)?.notice == notice }
    }
  }

  claim if result {
    every plan in earlier.plans { @plans.has(plan) }
  }

  claim if result {
    every succession, successors in earlier.successions {
      @successions.get(succession) == successors
    }
  }

  @keeps_paths_of(earlier)
    and @keeps_notices_of(earlier)
    and @keeps_successions_of(earlier)
    and @plans.has_all(earlier.plans)
}

fn Register.keeps_paths_of(self, earlier: Register) -> Bool {
  every path, publication in earlier.paths { @paths.get(path) == publication }
}

fn Register.keeps_notices_of(self, earlier: Register) -> Bool {
  every id, dataset in earlier.datasets {
    dataset.notice is none or @datasets.get(id)?.notice == dataset.notice
  }
}

fn Register.keeps_successions_of(self, earlier: Register) -> Bool {
  every succession, successors in earlier.successions { @successions.get(succession) == successors }
}

// Whether `path` was ever published, as a file or as a folder.
pub fn Register.knows(self, path: Str) -> Bool { @paths.has(path) or @folders.has(path) }

// The dataset that `path` was published for.
pub fn Register.dataset_at(self, path: Str) -> read Dataset? {
  @datasets[(try @paths.get(path)).dataset]
}

pub fn Register.is_withdrawn(self, path: Str) -> Bool { @dataset_at(path)?.notice is not none }

// Whether `path` is where a dataset's own file is now.
pub fn Register.serves(self, path: Str) -> Bool {
  @dataset_at(path)?.location == path and not @is_withdrawn(path)
}

fn Register.location_of(self, path: Str) -> Str {
  require @paths.has(path)

  @datasets[@paths[path].dataset].location
}

// Every published path that's `path` or is below it, leaving out folders.
pub fn Register.paths_within(self, path: Str) -> List<Text> {
  claim every published in result { @paths.has(published) and is_covered(published, path) }
  claim every published, _ in @paths {
    if is_covered(published, path) { result.has(published) }
  }

  var found = List<Text>(), waiting: List<Text> = [path]
  while waiting.pop() is some(next) {
    invariant every place in waiting { is_covered(place, path) }
    invariant every published, _ in @paths {
      if is_covered(published, path) {
        found.has(published) or any place in waiting { is_covered(published, place) }
      }
    }

    prove every published, _ in @paths {
      if next.is_empty() or is_inside(published, next) {
        @folders.get(next) is some(children)
          and any child in children { is_within(published, child) }
      }
    } by {
      index_leads_down(@folders, next, published)
    }

    if @folders.get(next) is some(children) {
      waiting.extend(children)
    } else if @paths.has(next) {
      found.push(next)
    }
  }

  found.sorted()
}

// The datasets that are now at `path` or below it. It fails on a retired path, since whoever names
// one has an older tree in mind.
pub fn Register.datasets_within(self, path: Str) -> List<Size> {
  claim if succeeds {
    every id in result {
      id < @datasets.size and is_covered(@datasets[id].location, path)
    }
  }

  claim if succeeds {
    every id, dataset in @datasets {
      if is_covered(dataset.location, path) { result.has(id) }
    }
  }

  claim succeeds == any dataset in @datasets { is_covered(dataset.location, path) }

  paths = @paths_within(path)
  first = paths.first() else fail Absent.unpublished(path)
  locations = paths.filter(published => @location_of(published) == published)
  if locations.is_empty() { fail Absent.retired(path, first, @location_of(first)) }
  locations.map(location => @paths[location].dataset)
}

// Adds a dataset, at a path that has never been published.
pub fn Register.publish(edit self, path: Str, sha256: Str, today: Date) {
  claim if (old @paths).has(path) { fails }
  claim if succeeds {
    @datasets == old @datasets + [Dataset { location: path, sha256 }]
  }

  claim if fails { identical(self, old self) }

  if @paths.has(path) { fail Clash.taken(path) }
  add_to_folders(edit @folders, @paths, path)
  @paths[path] = Publication { dataset: @datasets.size, since: today }
  @datasets.push(Dataset { location: path, sha256 })
  @last_plan = none
}

// Moves a dataset to a new path, or back to one of its own.
pub fn Register.relocate(edit self, id: Size, path: Str, today: Date) {
  require id < @datasets.size
  claim if (old @paths).get(path) is some(earlier) { succeeds == (earlier.dataset == id) }
  claim if succeeds {
    @datasets == (old @datasets).with_item_at(id, Dataset { ..(old @datasets)[id], location: path })
  }

  claim if fails { identical(self, old self) }

  if @paths.get(path) is some(earlier) {
    if earlier.dataset != id { fail Clash.taken(path) }
  } else {
    add_to_folders(edit @folders, @paths, path)
    @paths[path] = Publication { dataset: id, since: today }
  }

  @datasets[id].location = path
}

// Records a new edition of the same dataset.
pub fn Register.revise(edit self, id: Size, sha256: Str) {
  require id < @datasets.size

  @datasets[id].sha256 = sha256
}

// A dataset that's already withdrawn keeps its first notice.
pub fn Register.withdraw(edit self, id: Size, notice: Str) {
  require id < @datasets.size
  claim @datasets[id].notice is not none
  claim every other, dataset in old @datasets { other == id or @datasets[other] == dataset }

  if @datasets[id].notice is none { @datasets[id].notice = notice }
}

// Gives withdrawn datasets these successors, in place of any that they had.
pub fn Register.refer(edit self, ids: [Size], successors: [Size]) {
  require every id in ids { id < @datasets.size and @datasets[id].notice is not none }
  require every id in successors { id < @datasets.size and @datasets[id].notice is none }
  require not successors.is_empty()
  claim @successions == old @successions + [copy successors]
  claim @datasets.size == old @datasets.size and every id, dataset in old @datasets {
    @datasets[id]
      == if ids.has(id) {
        Dataset { ..dataset, succession: old @successions.size }
      } else {
        dataset
      }
  }

  succession = @successions.size
  @successions.push(copy successors)
  for done, id in ids {
    invariant @datasets.size == old @datasets.size and every other, dataset in old @datasets {
      @datasets[other]
        == if ids[..done].has(other) { Dataset { ..dataset, succession } } else { dataset }
    }

    @datasets[id].succession = succession
  }
}

// Takes over the successors of a draft whose datasets are otherwise the same.
pub fn Register.copy_successors(edit self, draft: Register) {
  proved require draft.datasets.size == @datasets.size
    and every id, dataset in draft.datasets { dataset.is_like(@datasets[id]) }

  claim @datasets == draft.datasets and @successions == draft.successions

  @datasets = draft.datasets
  @successions = draft.successions
}

pub spec fn Register.has_successor(self, id: Size, successor: Size) -> Bool {
  @datasets.get(id)?.succession is some(own) and @successions[own].has(successor)
}

// Whether they only differ in their successors.
pub spec fn Dataset.is_like(self, other: Dataset) -> Bool {
  @location == other.location and @sha256 == other.sha256 and @notice == other.notice
}

pub fn Register.record_plan(edit self, sha256: Str) {
  @plans.add(sha256)
  @last_plan = sha256
}

pub fn Register.remember_plans_of(edit self, earlier: Register) { @plans.add_all(earlier.plans) }

// Indexes a new path. It fails, and changes nothing, if a file there couldn't stand beside the
// paths that are already published.
fn add_to_folders(edit folders: Map<Text, List<Text>>, paths: Map<Text, Publication>, path: Str) {
  proved require is_tree(folders) and are_apart(folders, paths)
  claim is_tree(folders) and are_apart(folders, paths)
  claim every known: Text {
    if is_listed(old folders, known) { is_listed(folders, known) }
  }

  claim if succeeds {
    not path.is_empty() and is_listed(folders, path) and not folders.has(path)
  }

  claim if fails { identical(folders, old folders) }

  if not tree_paths.is_valid(path) { fail Clash.invalid(path) }
  if folders.has(path) { fail Clash.was_folder(path) }
  if folders_above(path).first_where(folder => paths.has(folder)) is some(above) {
    fail Clash.below_dataset(path, above)
  }

  var child = path
  while not child.is_empty() {
    invariant child == path
      or (is_listed(folders, path) and (child.is_empty() or is_inside(path, child)))
    invariant are_apart(folders, paths) and not folders.has(path)
    invariant every known: Text {
      if is_listed(old folders, known) { is_listed(folders, known) }
    }

    invariant every folder, _ in folders {
      folder.is_empty() or folder == child or is_listed(folders, folder)
    }

    invariant every folder, children in folders {
      every listed in children { not listed.is_empty() and parent(listed) == folder }
    }

    folder = parent(child)
    is_known = folders.has(folder)
    folders.get_or_insert(folder, []).push(child)
    if is_known { break }
    child = folder
  }
}

pub fn Register.encode(self) -> Text {
  saved = Saved {
    datasets: @datasets,
    paths: @paths,
    successions: @successions,
    plans: @plans,
    last_plan: @last_plan,
  }

  json.encode(saved) + "\n"
}

// Fails on a register that breaks any of the rules above, as one that was edited by hand may.
pub fn decode(saved: [u8]) -> Register {
  Saved { datasets, paths, successions, plans, last_plan } = json.decode_saved<Saved>(saved)
  var folders = Map<Text, List<Text>>()
  for path, _ in paths { add_to_folders(edit folders, paths, path) }
  var register = Register { datasets, paths, successions, plans, folders }

  // An earlier version recorded only this one.
  if last_plan is some(plan) { register.record_plan(plan) }
  register
}
