// Works out how to bring the tree from how it is to how the register says that it should be.
//
// The work is done in two rounds, so that no published path stops working on the way:
//
// 1. Files, notices and folders arrive at their new places. A file arrives as a hard link, so it's
//    still at its old place too. A new folder arrives whole, with every path that was ever
//    published in it, so it can take the place of a link. A notice arrives with a list of the
//    paths that its successors had before the change, since two new folders may list each other's.
// 2. Links take the place of what's now spare, and notices get their new lists. Each points to
//    something that arrived earlier.
//
// Within a round the order doesn't matter, and a later run can pick up from any point.
part work_proofs

import ./change { Change }
import ./layout
import ./litter
import ./notices { Notice }
import ./obstacles { Blocked, Obstacle }
import ./origins
import ./register { Register, is_never_nested }
import ./survey { FileId, Found, Survey }
import ./tree_paths { folders_above, is_below, is_covered, is_inside, is_within, parent }
import ./working_folder { Underfoot }

// `like` is the folder whose permissions a new one takes.
pub type Part = folder(like: Text) | file(from: Text) | notice(Notice)

pub data Work {
  to_archive: List<Text> = [],          // the files of withdrawn datasets
  arrivals: List<Text> = [],            // the paths that the first round fills
  parts: Map<Text, Part> = Map(),       // those and all that's in them, with each folder first
  links: Map<Text, Text> = Map(),       // the second round's paths and their targets
  rewrites: Map<Text, Notice> = Map(),  // the notices that the second round brings up to date
}

// Where a dataset's own file is in the tree.
data Original { path: Text, file: FileId }

data Planner {
  change: read Change,
  survey: read Survey,
  originals: List<Original?>,
  first_notices: List<Notice?>,  // as they are in the first round
}

pub fn of(change: Change, survey: Survey) -> Work {
  // It makes each of the layout's links that isn't there already, and no other.
  claim if succeeds {
    every path, target in result.links { layout.of(change.now).get(path) == :link(target) }
  }

  claim if succeeds {
    every path, entry in layout.of(change.now) {
      if entry is :link(target) {
        result.links.get(path) == target or has_entry(survey, path, entry, change.now)
      }
    }
  }

  // Each dataset arrives at its location, unless a file is there already. If it's withdrawn, that
  // has to be its notice.
  claim if succeeds {
    every dataset in change.now.datasets {
      result.parts.has(dataset.location)
        or has_entry(survey, dataset.location, :dataset, change.now)
    }
  }

  // Each notice ends up with its present list, and nothing else is rewritten.
  claim if succeeds {
    ends_with_right_lists(result.parts, result.rewrites, change.now, survey)
  }

  // Whatever is staged goes into the tree, by itself or in its folder.
  claim if succeeds { result.delivers_parts() }

  // A withdrawn file is put away.
  claim if succeeds {
    every id in 0..change.now.datasets.size { result.puts_away(id, change, survey) }
  }

  // A published path only ever gets its own dataset's file or notice.
  claim if succeeds {
    every path, part in result.parts { belongs_at(part, path, change) }
  }

  // It never displaces a file that isn't at a published path, or a folder with one in it, unless
  // that file is litter.
  claim if succeeds {
    every path, found in survey.tree {
      if found is :file(_) | :special and not change.now.paths.has(path) {
        not result.displaces(path) or (found is :file(_) and litter.is_named(path))
      }
    }
  }

  // It never displaces the folder that it's run from, which couldn't be carried out.
  claim if succeeds and survey.working_folder is some(folder) { not result.displaces(folder) }

  originals = List.filled_by(change.now.datasets.size, id => find_original(change, survey, id))
  first_notices = notices.before_moves(change.now, change.was)
  planner = Planner { change, survey, originals, first_notices }

  var missing = List<Obstacle>(), work = Work {}
  for id, dataset in change.now.datasets {
    invariant every done in 0..id { work.puts_away(done, change, survey) }

    if dataset.notice is none and originals[id] is none {
      path = change.first_location(id)
      missing.push(if change.is_resumed { :missing_midway(path) } else { :missing(path) })
    }

    if change.withdraws(id) and not survey.archived.has(id) and originals[id] is some(original) {
      work.to_archive.push(original.path)
    }
  }

  if not missing.is_empty() { fail Blocked { obstacles: missing } }

  entries = layout.of(change.now)
  for path, entry in entries {
    // The work has only the layout's links, and each one so far that the tree lacks.
    invariant every link, target in work.links { entries.get(link) == :link(target) }
    invariant every link, done in entries {
      if not _rest.has(link) and done is :link(target) {
        work.links.get(link) == target or has_entry(survey, link, done, change.now)
      }
    }

    invariant every place, part in work.parts { belongs_at(part, place, change) }
    invariant work.delivers_parts()
    invariant every place, done in entries {
      _rest.has(place) or is_seen_to(place, done, change.now, survey, work)
    }

    if planner.is_in_place(path, entry) { continue }
    if entry is :link(target) {
      work.links[path] = target
    } else if survey.is_folder(parent(path)) {
      planner.add_arrival(edit work, path)
    }
  }

  prove every dataset in change.now.datasets {
    work.parts.has(dataset.location) or has_entry(survey, dataset.location, :dataset, change.now)
  } by {
    arrives(dataset.location, dataset.location, entries, change.now, survey, work)
  }

  work.rewrites = planner.rewrites(work.parts)
  obstacles = planner.in_the_way(work)
  if not obstacles.is_empty() { fail Blocked { obstacles } }
  if survey.working_folder is some(folder) and is_within_any(folder, work.displaced()) {
    fail Underfoot { folder }
  }

  work
}

spec fn has_entry(survey: Survey, path: Str, entry: layout.Entry, register: Register) -> Bool {
  match entry {
    :folder => survey.tree.get(path) == :folder
    :dataset => if register.dataset_at(path)?.notice is none {
      survey.tree.get(path) is some(:file(_))
    } else {
      survey.tree.get(path) is some(:notice | :outdated_notice)
    }
    :link(target) =>
      survey.tree.get(path) is some(:link(text)) and text == tree_paths.link_text(path, target)
  }
}

spec fn ends_with_right_lists(
  parts: Map<Text, Part>,
  rewrites: Map<Text, Notice>,
  register: Register,
  survey: Survey,
) -> Bool {
  wanted = notices.of(register)
  (every id, dataset in register.datasets {
    if wanted[id] is some(notice) {
      rewrites.has(dataset.location)
        or parts.get(dataset.location) == :notice(notice)
        or (not parts.has(dataset.location) and survey.tree.get(dataset.location) == :notice)
    }
  })
    and every path, notice in rewrites {
      register.paths.get(path) is some(publication) and wanted[publication.dataset] == notice
    }
}

spec fn Work.delivers_parts(self) -> Bool {
  every path, _ in @parts {
    any arrival in @arrivals { is_covered(path, arrival) }
  }
}

spec fn Work.puts_away(self, id: Size, change: Change, survey: Survey) -> Bool {
  if change.was.datasets.get(id) is some(was)
      and was.notice is none
      and change.now.datasets.get(id)?.notice is not none
      and survey.tree.get(was.location) is some(:file(_)) {
    @to_archive.has(was.location) or survey.archived.has(id)
  }
}

spec fn belongs_at(part: Part, path: Str, change: Change) -> Bool {
  match part {
    :folder(_) => not change.now.paths.has(path)
    :file(from) => change.now.paths.get(path) is some(publication)
      and is_source(from, publication.dataset, change)
      and change.now.datasets[publication.dataset].notice is none
    :notice(notice) => change.now.dataset_at(path)?.notice == notice.heading
  }
}

// Whether the file at `path` can be taken for that dataset's own.
spec fn is_source(path: Str, id: Size, change: Change) -> Bool {
  change.was.datasets.get(id)?.location == path
    or (change.now.datasets.get(id)?.location == path
      and (change.is_resumed or id >= change.was.datasets.size))
}

spec fn Work.displaces(self, path: Str) -> Bool {
  (any arrival in @arrivals { is_within(path, arrival) })
    or (any link, _ in @links { is_within(path, link) })
    or any rewritten, _ in @rewrites { is_within(path, rewritten) }
}

fn file_at(survey: Survey, path: Str) -> Original? {
  if survey.tree.get(path) is some(:file(file)) { Original { path, file } } else { none }
}

// A file at the new location is only trusted if an earlier run may have put it there.
fn find_original(change: Change, survey: Survey, id: Size) -> Original? {
  claim if result is some(original) { is_source(original.path, id, change) }

  dataset = change.now.datasets[id]
  first = file_at(survey, change.first_location(id))
  if dataset.notice is not none {
    return if change.withdraws(id) { first } else { none }
  }

  if first is none and change.is_resumed { file_at(survey, dataset.location) } else { first }
}

fn Planner.is_in_place(self, path: Str, entry: layout.Entry) -> Bool {
  found = @survey.tree.get(path) else return false
  match entry {
    :folder => found == :folder
    :link(target) => found == :link(tree_paths.link_text(path, target))
    :dataset => {
      id = @change.now.paths[path].dataset
      if @change.now.datasets[id].notice is not none { return found is :notice | :outdated_notice }
      found is :file(file) and @originals[id]?.file == file
    }
  }
}

fn Planner.add_arrival(self, edit work: Work, arrival: Str) {
  proved require every id, found in @originals {
    if found is some(original) { is_source(original.path, id, @change) }
  }

  proved require notices.has_headings(@first_notices, @change.now)
  proved require every path, part in work.parts { belongs_at(part, path, @change) }
  claim every path, part in work.parts { belongs_at(part, path, @change) }
  claim identical(work.links, old work.links) and identical(work.to_archive, old work.to_archive)
  claim if (old work).delivers_parts() { work.delivers_parts() }
  claim every path, _ in @change.now.paths {
    if is_within(path, arrival) or (old work).parts.has(path) { work.parts.has(path) }
  }

  work.arrivals.push(arrival)
  paths = @change.now.paths_within(arrival)
  came_from = origins.of(@change, @survey, arrival, paths)
  for path in paths {
    prove every other, _ in @change.now.paths { not is_inside(path, other) } by {
      is_never_nested(@change.now, path, other)
    }

    id = @change.now.paths[path].dataset
    for folder in folders_above(path) {
      if is_below(arrival, folder) or work.parts.has(folder) { continue }
      like = if came_from.get(folder) is some(origin) {
        origin
      } else if work.parts.get(parent(folder)) is some(:folder(above)) {
        above
      } else {
        parent(folder)
      }

      work.parts[folder] = :folder(like)
    }

    work.parts[path] = if @first_notices[id] is some(notice) {
      :notice(notice)
    } else {
      :file(@originals[id]?.path else panic("a missing dataset blocks the work"))
    }
  }
}

// The notices whose lists won't be right once these parts have arrived.
fn Planner.rewrites(self, parts: Map<Text, Part>) -> Map<Text, Notice> {
  claim ends_with_right_lists(parts, result, @change.now, @survey)

  var rewrites = Map<Text, Notice>()
  for id, wanted in notices.of(@change.now) {
    notice = wanted else continue
    location = @change.now.datasets[id].location
    is_right = if parts.get(location) is some(part) {
      part == :notice(notice)
    } else {
      @survey.tree.get(location) == :notice
    }

    if not is_right { rewrites[location] = notice }
  }

  rewrites
}

// Whatever the work would displace, and that would be a loss.
fn Planner.in_the_way(self, work: Work) -> List<Obstacle> {
  // Litter is never in the way, though a dataset's own file with such a name may be.
  claim every obstacle in result {
    if obstacle is :in_the_way(path)
        and @survey.tree.get(path) is some(:file(_))
        and litter.is_named(path) {
      any dataset in @change.was.datasets { dataset.location == path and dataset.notice is none }
    }
  }

  displaced = work.displaced()
  @survey.tree.filter_map((path, found) => {
    is_lost = not @is_spare(path, found) and is_within_any(path, displaced)
    if is_lost { Obstacle.in_the_way(path) } else { none }
  })
}

fn Planner.is_spare(self, path: Str, found: Found) -> Bool {
  match found {
    :folder => true  // What's in it is judged by itself.
    :notice | :outdated_notice => true
    :special => false
    :link(_) => @change.was.knows(path)
    :file(file) => {
      if litter.gives_way(path, @change) { return true }
      id = @change.now.paths.get(path)?.dataset else return false
      (@survey.archived.get(id) else @originals[id]?.file) == file
    }
  }
}

// The folders on the disk whose entries the work changes, including those that it empties.
pub fn Work.changed_folders(self, survey: Survey) -> List<Text> {
  displaced = @displaced()
  var folders = Set<Text>()
  for path in displaced { folders.add(parent(path)) }
  for path, found in survey.tree {
    if found == :folder and is_within_any(path, displaced) { folders.add(path) }
  }

  folders.keys().filter(folder => survey.is_folder(folder))
}

// The files, links and folders on the disk that the work swaps out of the tree.
pub fn Work.replaced(self, survey: Survey) -> List<Text> {
  @displaced().keys().filter(path => survey.tree.has(path))
}

fn Work.displaced(self) -> Set<Text> { Set.of(@arrivals + @links.keys() + @rewrites.keys()) }

fn is_within_any(path: Str, tops: Set<Text>) -> Bool {
  claim every top in tops {
    if is_within(path, top) { result }
  }

  tops.has(path) or folders_above(path).any(folder => tops.has(folder))
}
