// Why the work leaves no dataset out.
part of work

// A folder or a dataset that's missing from a real folder arrives with every path in it.
spec fn is_seen_to(
  place: Str,
  entry: layout.Entry,
  register: Register,
  survey: Survey,
  work: Work,
) -> Bool {
  if entry is not :link(_)
      and not has_entry(survey, place, entry, register)
      and survey.is_folder(parent(place)) {
    every path, _ in register.paths {
      if is_within(path, place) { work.parts.has(path) }
    }
  }
}

// If `place` is missing, then `path` arrives with it, or with a missing folder above it.
proof fn arrives(
  path: Str,
  place: Str,
  entries: Map<Text, layout.Entry>,
  register: Register,
  survey: Survey,
  work: Work,
) {
  require register.paths.has(path),
    is_within(path, place),
    entries.get(place) is some(:folder | :dataset)
  require every at, entry in entries {
    layout.has_folders_above(entries, at) and is_seen_to(at, entry, register, survey, work)
  }

  claim work.parts.has(path) or has_entry(survey, place, entries[place], register)
  decreases place.size

  if not survey.is_folder(parent(place)) {
    arrives(path, parent(place), entries, register, survey, work)
  }
}
