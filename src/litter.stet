// Litter is a regular file that a desktop drops in a folder that someone opens.
//
// A dataset can have one of its names too, from a plan or from an earlier version. So there are
// three judgments here, and the more that a mistake would cost, the more paths are spared:
//
// - `publish` only leaves the file where it is, so the name is enough.
// - The work swaps it out of the tree, so it mustn't be a dataset's own file.
// - Clearing leftovers deletes it, so it mustn't be from where an edition could have been saved.
import io
import ./change { Change, SwappedBy }

const names: List<Text> = [".DS_Store", "Thumbs.db", "desktop.ini"]

// The claims use this, and not the function below, so that a slip in one can't be in both.
pub spec fn is_named(path: [u8]) -> Bool {
  ends_in(path, ".DS_Store") or ends_in(path, "Thumbs.db") or ends_in(path, "desktop.ini")
}

spec fn ends_in(path: [u8], name: [u8]) -> Bool { path == name or path.ends_with("/" + name) }

pub fn has_name(path: Str) -> Bool {
  claim result == is_named(path)

  (first, last) = path.cut_last('/')
  names.has(last else first)
}

// Whether `publish` passes over the regular file at `path` as litter.
pub fn is_passed_over(path: Str) -> Bool { has_name(path) }

// Whether the regular file at `path` is litter that this change may swap out of the tree.
pub fn gives_way(path: Str, change: Change) -> Bool {
  has_name(path) and not change.was.serves(path)
}

// Whether something that was swapped out of the tree is litter that may be deleted.
pub fn can_be_deleted(entry: io.Entry, swapped_by: SwappedBy) -> Bool {
  // A draft is never taken for litter, and nor is the file of a dataset that was just swapped out.
  claim if result { entry.stat.kind == :file and is_named(entry.name) }
  claim if result and swapped_by is :this_run(change) {
    every dataset in change.was.datasets {
      dataset.notice is not none or dataset.location != entry.name
    }
  }

  claim if result and swapped_by is :earlier_run(register) { not register.paths.has(entry.name) }

  if entry.stat.kind != :file or not has_name(entry.name) { return false }
  match swapped_by {
    :this_run(change) => not change.may_serve(entry.name)

    // Any published path may have been its dataset's location then.
    :earlier_run(register) => not register.paths.has(entry.name)
  }
}
