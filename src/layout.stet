// What the published tree should look like. That depends only on the register, and not on the moves
// that led to it, which is why links never pile up into chains.
import ./register { Register }
import ./tree_paths { folders_above, is_below, parent }

// `dataset` is a file or its notice. A link's target is a path from the top of the tree.
pub type Entry = folder | dataset | link(target: Text)

// Every entry of the tree, with each folder before what's in it.
pub fn of(register: Register) -> Map<Text, Entry> {
  moved = folders_moved_whole(register)
  var entries = Map<Text, Entry>()
  for path, publication in register.paths {
    location = register.datasets[publication.dataset].location
    add_entries(edit entries, moved, path, location)
  }

  entries
}

fn add_entries(edit entries: Map<Text, Entry>, moved: Map<Text, Text>, path: Str, location: Str) {
  for folder in folders_above(path) {
    if moved.get(folder) is some(target) {
      entries[folder] = :link(target)
      return
    }

    entries[folder] = :folder
  }

  entries[path] = if path == location { :dataset } else { :link(location) }
}

// The folder that's to `location` what `folder` is to `path`. For a/b/x in a, now at c/b/x, it's c.
pub fn counterpart(folder: Str, path: Str, location: Str) -> Str? {
  require is_below(path, folder)

  location.strip_suffix(path[folder.size..])
}

// The folders that one link can stand for, each with its target.
fn folders_moved_whole(register: Register) -> Map<Text, Text> {
  // A folder's link never sends a published path anywhere but to its own dataset.
  claim every path, publication in register.paths {
    is_forwarded(result, path, register.datasets[publication.dataset].location)
  }

  var moved = likely_targets(register)
  for path, publication in register.paths {
    drop_misleading(edit moved, path, register.datasets[publication.dataset].location)
  }

  moved
}

// Whether each link that stands for a folder above `path` turns `path` into `location`.
spec fn is_forwarded(links: Map<Text, Text>, path: Str, location: Str) -> Bool {
  every folder, target in links {
    if path.starts_with(folder + "/") { target + path[folder.size..] == location }
  }
}

// For each folder, where one of its paths says that it went.
fn likely_targets(register: Register) -> Map<Text, Text> {
  var targets = Map<Text, Text>()
  for path, publication in register.paths {
    location = register.datasets[publication.dataset].location
    if location == path { continue }
    for folder in folders_above(path) {
      target = counterpart(folder, path, location) else continue

      // A link to a folder above itself would make an endless tree for anyone who mirrors it.
      if not is_below(folder, target) { targets[folder] = target }
    }
  }

  targets
}

fn drop_misleading(edit links: Map<Text, Text>, path: Str, location: Str) {
  claim is_forwarded(links, path, location)
  claim every folder, target in links { (old links).get(folder) == target }

  for at, byte in path.bytes {
    invariant every folder, target in links {
      if folder.size < at and path.starts_with(folder + "/") {
        target + path[folder.size..] == location
      }
    }

    if byte == '/' and links.get(path[..at]) is some(target) and target + path[at..] != location {
      _ = links.swap_remove(path[..at])
    }
  }
}
