// What the published tree should look like. That depends only on the register, and not on the moves
// that led to it, which is why links never pile up into chains.
part layout_proofs

import ./register { Register, is_never_nested }
import ./tree_paths { folders_above, is_below, is_inside, is_within }

// `dataset` is a file or its notice. A link's target is a path from the top of the tree.
pub type Entry = folder | dataset | link(target: Text)

// Every entry of the tree, with each folder before what's in it.
pub fn of(register: Register) -> Map<Text, Entry> {
  // It's a tree, so nothing is behind a link or inside a file.
  claim every place, _ in result { has_folders_above(result, place) }

  // Each dataset is at its location, and every other path gets there by one link.
  claim every dataset in register.datasets { result.get(dataset.location) == :dataset }
  claim every path, _ in register.paths { reaches(result, path, location_of(register, path)) }

  // A link's target is a real folder or file of that tree, so no link leads to or through another.
  claim every _, entry in result {
    if entry is :link(target) { result.get(target) is some(:folder | :dataset) }
  }

  // A folder that moved whole has one link, at its own place or above it.
  claim every folder: Text, target: Text {
    if has_moved_whole(register, folder, target) { has_link_for(result, folder) }
  }

  moved = folders_moved_whole(register)
  var entries = Map<Text, Entry>()
  for path, _ in register.paths {
    invariant is_right_so_far(entries, register, moved)
    invariant every done, _ in register.paths { _rest.has(done) or has_end(entries, done) }

    add_entries(edit entries, register, moved, path)
  }

  prove every path, _ in register.paths { reaches(entries, path, location_of(register, path)) } by {
    path_reaches(entries, register, moved, path)
  }

  prove every dataset in register.datasets { entries.get(dataset.location) == :dataset } by {
    location_is_real(entries, register, moved, dataset.location)
  }

  prove every link, entry in entries {
    if entry is :link(target) { entries.get(target) is some(:folder | :dataset) }
  } by {
    target_is_real(entries, register, moved, link)
  }

  prove every folder, _ in moved { has_link_for(entries, folder) } by {
    folder_is_linked(entries, register, moved, folder)
  }

  entries
}

pub spec fn has_folders_above(entries: Map<Text, Entry>, path: Str) -> Bool {
  every folder: Text {
    if is_inside(path, folder) { entries.get(folder) == :folder }
  }
}

spec fn reaches(entries: Map<Text, Entry>, path: Str, location: Str) -> Bool {
  path == location or any link, entry in entries {
    entry is :link(target) and is_within(path, link) and target + path[link.size..] == location
  }
}

spec fn has_link_for(entries: Map<Text, Entry>, folder: Str) -> Bool {
  any link, entry in entries { entry is :link(_) and is_within(folder, link) }
}

// Whether all that was ever in `folder` is now in `target`, which isn't above it, under the same
// names.
spec fn has_moved_whole(register: Register, folder: Str, target: Str) -> Bool {
  holds_a_path(register, folder)
    and not is_within(folder, target)
    and every path, _ in register.paths {
      if is_inside(path, folder) { target + path[folder.size..] == location_of(register, path) }
    }
}

spec fn location_of(register: Register, path: Str) -> Text {
  require register.paths.has(path)

  register.datasets[register.paths[path].dataset].location
}

spec fn holds_a_path(register: Register, folder: Str) -> Bool {
  any path, _ in register.paths { is_inside(path, folder) }
}

fn add_entries(
  edit entries: Map<Text, Entry>,
  register: Register,
  moved: Map<Text, Text>,
  path: Str,
) {
  proved require register.paths.has(path) and is_sound(moved, register)
  proved require is_right_so_far(entries, register, moved)
  claim is_right_so_far(entries, register, moved) and has_end(entries, path)
  claim every place, entry in old entries { entries.get(place) == entry }

  proof stands_apart(register, path)
  folders = folders_above(path)
  for depth, folder in folders {
    invariant is_right_so_far(entries, register, moved)
    invariant every place, entry in old entries { entries.get(place) == entry }
    invariant every above in folders[..depth] { entries.get(above) == :folder }

    prove every above: Text {
      if is_inside(folder, above) { folders[..depth].has(above) }
    }

    prove has_folders_above(entries, folder)
    if moved.get(folder) is some(target) {
      entries[folder] = :link(target)
      return
    }

    entries[folder] = :folder
  }

  location = register.datasets[register.paths[path].dataset].location
  entries[path] = if path == location { :dataset } else { :link(location) }
}

// The folder that's to `location` what `folder` is to `path`. For a/b/x in a, now at c/b/x, it's c.
pub fn counterpart(folder: Str, path: Str, location: Str) -> Str? {
  require is_below(path, folder)
  claim every target: Text {
    (result == target) == (target + path[folder.size..] == location)
  }

  location.strip_suffix(path[folder.size..])
}

// The folders that one link can stand for, each with its target.
fn folders_moved_whole(register: Register) -> Map<Text, Text> {
  // A folder's link never sends a published path anywhere but to its own dataset.
  claim every path, publication in register.paths {
    is_forwarded(result, path, register.datasets[publication.dataset].location)
  }

  claim has_only_old_folders(result, register)
  claim has_all_that_moved(result, register)

  var moved = likely_targets(register)
  for path, publication in register.paths {
    drop_misleading(edit moved, path, register.datasets[publication.dataset].location)
  }

  moved
}

// Whether each link that stands for a folder above `path` turns `path` into `location`.
spec fn is_forwarded(links: Map<Text, Text>, path: Str, location: Str) -> Bool {
  every folder, target in links {
    if path.starts_with(folder + "/") { target + path[folder.size..] == location }
  }
}

// For each folder, where one of its paths says that it went.
fn likely_targets(register: Register) -> Map<Text, Text> {
  claim has_only_old_folders(result, register)
  claim has_all_that_moved(result, register)

  var targets = Map<Text, Text>()
  for path, publication in register.paths {
    invariant every folder: Text, target: Text {
      if has_moved_whole(register, folder, target)
          and any done, _ in register.paths { not _rest.has(done) and is_inside(done, folder) } {
        targets.get(folder) == target
      }
    }

    location = register.datasets[publication.dataset].location
    if location == path { continue }
    spec before = targets
    folders = folders_above(path)
    for depth, folder in folders {
      invariant every whole: Text, to: Text {
        if has_moved_whole(register, whole, to)
            and (before.get(whole) == to or folders[..depth].has(whole)) {
          targets.get(whole) == to
        }
      }

      prove every to: Text {
        if has_moved_whole(register, folder, to) { counterpart(folder, path, location) == to }
      }

      target = counterpart(folder, path, location) else continue

      // A link to a folder above itself would make an endless tree for anyone who mirrors it.
      if not is_below(folder, target) { targets[folder] = target }
    }
  }

  targets
}

fn drop_misleading(edit links: Map<Text, Text>, path: Str, location: Str) {
  claim is_forwarded(links, path, location)
  claim every folder, target in links { (old links).get(folder) == target }
  claim every folder, target in old links {
    links.get(folder) == target
      or (is_inside(path, folder) and target + path[folder.size..] != location)
  }

  for at, byte in path.bytes {
    invariant every folder, target in links {
      if folder.size < at and path.starts_with(folder + "/") {
        target + path[folder.size..] == location
      }
    }

    if byte == '/' and links.get(path[..at]) is some(target) and target + path[at..] != location {
      _ = links.swap_remove(path[..at])
    }
  }
}
