// Clears away what a change has left outside the tree.
import file_details
import io
import ./contents
import ./folders
import ./places
import ./register { Register }
import ./tree_paths

// Returns the paths of the files that it rescued, which were someone else's or the only copy.
pub fn clear(top: io.Folder, register: Register) -> List<Text> {
  top.remove(places.new_folder, durable: false)
  top.remove_tree(places.staging)
  var rescued = List<Text>()
  if not top.exists(places.exchange) { return rescued }

  for round in top.list_names(places.exchange) {
    swapped_out = top.subfolder("{places.exchange}/{round}")
    var refuge: Text? = none

    // In reverse, what's in a folder comes before the folder.
    for entry in reverse swapped_out.walk(enter: _ => true) {
      if is_disposable(swapped_out, entry, register) {
        swapped_out.remove(entry.name, durable: false)
      } else {
        folder = refuge else unused_refuge(top)
        rescued.push(rescue(top, swapped_out, entry.name, folder))
        refuge = folder
      }
    }

    top.remove("{places.exchange}/{round}", durable: false)
  }

  top.remove(places.exchange)
  rescued
}

// Removing a folder fails unless it's empty.
fn is_disposable(folder: io.Folder, entry: io.Entry, register: Register) -> Bool {
  if entry.stat.kind == :folder { return true }
  if not register.knows(entry.name) { return false }
  if entry.stat.kind == :link { return true }
  has_other_name = file_details.metadata_in(folder, entry.name) is some(file) and file.links > 1
  has_other_name or contents.is_notice(folder, entry, register)
}

// Each round's files are kept together, and apart from any that had the same paths before.
fn unused_refuge(top: io.Folder) -> Text {
  var number = 1
  while top.exists("{places.rescued}/{number}") { number += 1 }
  "{places.rescued}/{number}"
}

fn rescue(top: io.Folder, from: io.Folder, path: Str, refuge: Str) -> Text {
  kept = "{refuge}/{path}"
  folders.make_lasting(top, tree_paths.parent(kept))
  from.rename_new(path, kept, into: top)
  kept
}
