// Litter is a regular file that a desktop drops in a folder that someone opens.

const names: List<Text> = [".DS_Store", "Thumbs.db", "desktop.ini"]

// A dataset can have such a name too, from a plan or from an earlier version.
pub fn has_name(path: Str) -> Bool {
  (first, last) = path.cut_last('/')
  names.has(last else first)
}
