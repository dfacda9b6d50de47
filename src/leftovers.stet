// Clears away what a change has left outside the tree.
import file_details
import io
import ./change { SwappedBy }
import ./folders
import ./litter
import ./notice_files
import ./output { Output }
import ./places
import ./register { Register }
import ./tree_paths
import ./working_folder { Underfoot }

// `swapped_by` is the run that filled the exchange folder. What's set aside is always from an
// earlier one.
pub fn clear(top: io.Folder, swapped_by: SwappedBy) {
  top.remove(places.new_folder, durable: false)

  retry_set_aside(top, places.staging, folder => top.remove_tree(folder))
  top.remove_tree(places.staging) catch io.Error { reason: :denied, .. } {
    set_aside(top, places.staging)
  }

  retry_set_aside(top, places.exchange, folder => {
    clear_swapped_out(top, folder, :earlier_run(swapped_by.register()))
  })

  clear_swapped_out(top, places.exchange, swapped_by) catch io.Error { reason: :denied, .. } {
    set_aside(top, places.exchange)
  }
}

// A colleague's run may have staged or swapped out a folder that only they can write. That mustn't
// hold up everyone else, so it's set aside, and each later change tries it again.
fn set_aside(top: io.Folder, place: Str) {
  if is_underfoot(top, place) { fail Underfoot { folder: place } }
  kept = unused(top, place + places.set_aside)
  top.rename_new(place, kept)
  Output.warn("you may not clear away all that a run left, so it's set aside as {kept}")
}

fn retry_set_aside(top: io.Folder, place: Str, remove: fn(Str) fails io.Error) {
  for name in top.list_names(places.records) {
    folder: Text = "{places.records}/{name}"
    if folder.starts_with(place + places.set_aside) {
      remove(folder) catch io.Error { reason: :denied, .. } {}
    }
  }
}

fn is_underfoot(top: io.Folder, place: Str) -> Bool {
  inside = top.walk(place, enter: _ => true, on_failure: (_, e) => {
    if e.reason is not :denied { fail e }
  })

  own = top.list(places.records).filter(entry => "{places.records}/{entry.name}" == place)
  working_folder.among(own + inside) is not none
}

// It rescues the files that were someone else's or the only copy. Each round's are kept together,
// and apart from any that had the same paths before.
fn clear_swapped_out(top: io.Folder, exchange: Str, swapped_by: SwappedBy) {
  if not top.exists(exchange) { return }

  register = swapped_by.register()
  for round in top.list_names(exchange) {
    swapped_out = top.subfolder("{exchange}/{round}")
    var refuge: Text? = none

    // In reverse, what's in a folder comes before the folder.
    for entry in reverse swapped_out.walk(enter: _ => true) {
      if litter.can_be_deleted(entry, swapped_by) or is_disposable(swapped_out, entry, register) {
        swapped_out.remove(entry.name, durable: false)
      } else {
        folder = refuge else unused(top, "{places.rescued}/")
        rescue(top, swapped_out, entry.name, folder)
        refuge = folder
      }
    }

    top.remove("{exchange}/{round}", durable: false)
  }

  top.remove(exchange)
}

// Removing a folder fails unless it's empty.
fn is_disposable(folder: io.Folder, entry: io.Entry, register: Register) -> Bool {
  if entry.stat.kind == :folder { return true }
  if not register.knows(entry.name) { return false }
  if entry.stat.kind == :link { return true }
  has_other_name = file_details.metadata_in(folder, entry.name) is some(file) and file.links > 1
  has_other_name or notice_files.is_notice(folder, entry, register)
}

// `prefix` and the first number that makes a free path of it.
fn unused(top: io.Folder, prefix: Str) -> Text {
  var number = 1
  while top.exists("{prefix}{number}") { number += 1 }
  "{prefix}{number}"
}

fn rescue(top: io.Folder, from: io.Folder, path: Str, refuge: Str) {
  // Otherwise each try by someone who may not would leave another empty refuge.
  folders.check_can_write(from, tree_paths.parent(path))
  folders.check_sticky(from, [path])

  kept = "{refuge}/{path}"
  folders.make_lasting(top, tree_paths.parent(kept))
  from.rename_new(path, kept, into: top)
  Output.warn("a file was saved in the tree during a change, and is kept as {kept}")
}
