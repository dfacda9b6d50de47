// Litter is a regular file that a desktop drops in a folder that someone opens.

const names: List<Text> = [".DS_Store", "Thumbs.db", "desktop.ini"]

// The claims use this, and not the function below, so that a slip in one can't be in both.
pub spec fn is_named(path: [u8]) -> Bool {
  ends_in(path, ".DS_Store") or ends_in(path, "Thumbs.db") or ends_in(path, "desktop.ini")
}

spec fn ends_in(path: [u8], name: [u8]) -> Bool { path == name or path.ends_with("/" + name) }

// A dataset can have such a name too, from a plan or from an earlier version.
pub fn has_name(path: Str) -> Bool {
  claim result == is_named(path)

  (first, last) = path.cut_last('/')
  names.has(last else first)
}
