// Why the layout keeps its rules. `moved` has the folders that moved whole, each with its target.
part of layout

// Each folder in `moved` has really gone elsewhere, and its link misdirects no path.
spec fn is_sound(moved: Map<Text, Text>, register: Register) -> Bool {
  has_only_old_folders(moved, register)
    and every path, _ in register.paths { is_forwarded(moved, path, location_of(register, path)) }
}

spec fn has_only_old_folders(moved: Map<Text, Text>, register: Register) -> Bool {
  every folder, target in moved { target != folder and holds_a_path(register, folder) }
}

spec fn has_all_that_moved(moved: Map<Text, Text>, register: Register) -> Bool {
  every folder: Text, target: Text {
    if has_moved_whole(register, folder, target) { moved.get(folder) == target }
  }
}

// The entries so far are a tree, and each is the only one that can be at its place.
spec fn is_right_so_far(
  entries: Map<Text, Entry>,
  register: Register,
  moved: Map<Text, Text>,
) -> Bool {
  every place, entry in entries {
    has_folders_above(entries, place) and match entry {
      :folder => not moved.has(place) and not register.paths.has(place)
      :dataset => leads_to(register, place, place)
      :link(target) =>
        moved.get(place) == target or (leads_to(register, place, target) and target != place)
    }
  }
}

spec fn leads_to(register: Register, path: Str, location: Str) -> Bool {
  register.paths.has(path) and location_of(register, path) == location
}

// Whether someone who follows `path` comes to a link or a dataset.
spec fn has_end(entries: Map<Text, Entry>, path: Str) -> Bool {
  any place, entry in entries { is_within(path, place) and entry != :folder }
}

spec fn is_finished(entries: Map<Text, Entry>, register: Register, moved: Map<Text, Text>) -> Bool {
  is_sound(moved, register)
    and is_right_so_far(entries, register, moved)
    and every path, _ in register.paths { has_end(entries, path) }
}

proof fn stands_apart(register: Register, path: Str) {
  require register.paths.has(path)
  claim every other, _ in register.paths {
    not is_inside(path, other) and not is_inside(other, path)
  } by {
    is_never_nested(register, path, other)
  }
}

proof fn path_reaches(
  entries: Map<Text, Entry>,
  register: Register,
  moved: Map<Text, Text>,
  path: Str,
) {
  require is_finished(entries, register, moved), register.paths.has(path)
  claim reaches(entries, path, location_of(register, path))

  stands_apart(register, path)
  prove has_end(entries, path)
}

proof fn location_is_real(
  entries: Map<Text, Entry>,
  register: Register,
  moved: Map<Text, Text>,
  location: Str,
) {
  require is_finished(entries, register, moved), leads_to(register, location, location)
  claim entries.get(location) == :dataset

  stands_apart(register, location)

  // A link above a location would have to point to itself.
  prove every folder, _ in moved { not is_within(location, folder) }
}

// A file's link points to a location, and a folder's link to a folder above one.
proof fn target_is_real(
  entries: Map<Text, Entry>,
  register: Register,
  moved: Map<Text, Text>,
  link: Str,
) {
  require is_finished(entries, register, moved)
  claim if entries.get(link) is some(:link(target)) {
    entries.get(target) is some(:folder | :dataset)
  }

  prove every dataset in register.datasets { entries.get(dataset.location) == :dataset } by {
    location_is_real(entries, register, moved, dataset.location)
  }

  if moved.get(link) is some(target) {
    prove every path, _ in register.paths {
      if is_inside(path, link) { entries.get(target) == :folder }
    } by {
      prove is_inside(location_of(register, path), target)
    }
  }
}

// A path in the folder ends at a link, which can't be further in, since the folder isn't a real
// one.
proof fn folder_is_linked(
  entries: Map<Text, Entry>,
  register: Register,
  moved: Map<Text, Text>,
  folder: Str,
) {
  require is_finished(entries, register, moved), moved.has(folder)
  claim has_link_for(entries, folder)

  prove every path, _ in register.paths {
    if is_inside(path, folder) { has_link_for(entries, folder) }
  } by {
    stands_apart(register, path)
    prove has_end(entries, path)
    prove every place, entry in entries {
      if is_within(path, place) and entry != :folder {
        entry is :link(_) and is_within(folder, place)
      }
    }
  }
}
