// Paths below the top of the published tree, such as health/2024/flu.csv. The top itself is "".
import system

const max_name_bytes = 255  // This limit is Linux's.

// Linux allows 4,095 bytes in a path or a link. A published path has to stay within that for ever,
// behind the site's own path, and as a link that climbs out of it and down another.
const max_path_bytes = 1024

pub const path_rule = "a path has at most {max_path_bytes} bytes and no control character, and "
  + "no name in it is empty, . or .., or over {max_name_bytes} bytes"

// The claims use these, and not the functions below, so that a slip in one can't be in both.
pub spec fn is_inside(path: [u8], folder: [u8]) -> Bool { path.starts_with(folder + "/") }

pub spec fn is_within(path: [u8], place: [u8]) -> Bool { path == place or is_inside(path, place) }

// Whether naming `place` names `path`. The top covers everything.
pub spec fn is_covered(path: [u8], place: [u8]) -> Bool {
  place.is_empty() or is_within(path, place)
}

pub fn is_valid(path: Str) -> Bool {
  claim if result { not path.is_empty() }

  system.raw_name_bytes(path).size <= max_path_bytes
    and path.bytes.all(byte => byte >= ' ' and byte != 0x7f)
    and path.split('/').all(name => is_valid_name(name))
}

fn is_valid_name(name: Str) -> Bool {
  name is not "" | "." | ".." and system.raw_name_bytes(name).size <= max_name_bytes
}

pub fn parent(path: Str) -> Str {
  claim path.is_empty() or result.size < path.size
  claim result.is_empty() or is_inside(path, result)
  claim every at in result.size + 1..path.size { path[at] != '/' }

  (folder, name) = path.cut_last('/')
  if name is none { "" } else { folder }
}

// The folders that lead to `path`, outermost first, and without the top.
pub fn folders_above(path: Str) -> List<Str> {
  claim every folder in result { is_inside(path, folder) }
  claim every folder: Text {
    if is_inside(path, folder) { result.has(folder) }
  }

  claim every j in 0..result.size {
    every i in 0..j { result[i].size < result[j].size }
  }

  var folders = List<Str>()
  for at, byte in path.bytes {
    if byte == '/' { folders.push(path[..at]) }
  }

  folders
}

// The top, and every folder that leads to one of `paths`.
pub fn holding_folders(paths: [Text]) -> List<Text> {
  var folders = Set<Text>.of([""])
  for path in paths {
    for folder in folders_above(path) { folders.add(folder) }
  }

  folders.keys()
}

// Text's own order differs for a name that isn't UTF-8.
pub fn in_byte_order(paths: [Text]) -> List<Text> {
  paths.sorted_by(path => system.raw_name_bytes(path))
}

pub fn is_below(path: Str, folder: Str) -> Bool {
  claim result == is_inside(path, folder)

  path.starts_with(folder) and path.get(folder.size) == '/'
}

// What a symbolic link at `link` has to hold to reach `target`. It's relative, so that the tree
// still works when it's mirrored or mounted elsewhere.
pub fn link_text(link: Str, target: Str) -> Text {
  folders = folders_above(link)
  climbs = folders.count(folder => not is_below(target, folder))
  common = folders.last_where(folder => is_below(target, folder))
  "../".repeat(climbs) + if common is some(folder) { target[folder.size + 1..] } else { target }
}
