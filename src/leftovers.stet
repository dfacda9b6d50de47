// Clears away what a change has left outside the tree.
import file_details
import io
import ./change { Change }
import ./folders
import ./litter
import ./notice_files
import ./output { Output }
import ./places
import ./register { Register }
import ./tree_paths
import ./working_folder { Underfoot }

// `made` is the change that this run has just made, if any.
pub fn clear(top: io.Folder, register: Register, made: read Change? = none) {
  top.remove(places.new_folder, durable: false)
  clear_or_set_aside(top, places.staging, folder => top.remove_tree(folder))
  clear_or_set_aside(top, places.exchange, folder => {
    clear_swapped_out(top, folder, register, if folder == places.exchange { made } else { none })
  })
}

// A colleague's run may have staged or swapped out a folder that only they can write. That mustn't
// hold up everyone else, so it's set aside, and each later change tries it again.
fn clear_or_set_aside(top: io.Folder, place: Str, remove: fn(Str) fails io.Error) {
  aside = place + places.set_aside
  for name in top.list_names(places.records) {
    folder: Text = "{places.records}/{name}"
    if folder.starts_with(aside) {
      remove(folder) catch io.Error { reason: :denied, .. } {}
    }
  }

  remove(place) catch io.Error { reason: :denied, .. } {
    if is_underfoot(top, place) { fail Underfoot { folder: place } }
    kept = unused(top, aside)
    top.rename_new(place, kept)
    Output.warn("oldpaths: you may not clear away all that a run left, so it's set aside as {kept}")
  }
}

fn is_underfoot(top: io.Folder, place: Str) -> Bool {
  inside = top.walk(place, enter: _ => true, on_failure: (_, e) => {
    if e.reason is not :denied { fail e }
  })

  own = top.list(places.records).filter(entry => "{places.records}/{entry.name}" == place)
  working_folder.among(own + inside) is not none
}

// It rescues the files that were someone else's or the only copy. Each round's are kept together,
// and apart from any that had the same paths before.
fn clear_swapped_out(top: io.Folder, exchange: Str, register: Register, made: read Change?) {
  if not top.exists(exchange) { return }

  for round in top.list_names(exchange) {
    swapped_out = top.subfolder("{exchange}/{round}")
    var refuge: Text? = none

    // In reverse, what's in a folder comes before the folder.
    for entry in reverse swapped_out.walk(enter: _ => true) {
      if is_litter(entry, register, made) or is_disposable(swapped_out, entry, register) {
        swapped_out.remove(entry.name, durable: false)
      } else {
        folder = refuge else unused(top, "{places.rescued}/")
        rescue(top, swapped_out, entry.name, folder)
        refuge = folder
      }
    }

    top.remove("{exchange}/{round}", durable: false)
  }

  top.remove(exchange)
}

// Removing a folder fails unless it's empty.
fn is_disposable(folder: io.Folder, entry: io.Entry, register: Register) -> Bool {
  if entry.stat.kind == :folder { return true }
  if not register.knows(entry.name) { return false }
  if entry.stat.kind == :link { return true }
  has_other_name = file_details.metadata_in(folder, entry.name) is some(file) and file.links > 1
  has_other_name or notice_files.is_notice(folder, entry, register)
}

// Unless it's known which change swapped a file out, any published path may have been its dataset's
// location then.
fn is_litter(entry: io.Entry, register: Register, made: read Change?) -> Bool {
  // A draft is never taken for litter, and nor is the file of a dataset that was just swapped out.
  claim if result { entry.stat.kind == :file and litter.is_named(entry.name) }
  claim if result and made is some(known) {
    every dataset in known.was.datasets {
      dataset.notice is not none or dataset.location != entry.name
    }
  }

  claim if result and made is none { not register.paths.has(entry.name) }

  if entry.stat.kind != :file or not litter.has_name(entry.name) { return false }
  change = made else return not register.paths.has(entry.name)
  not change.may_serve(entry.name)
}

// `prefix` and the first number that makes a free path of it.
fn unused(top: io.Folder, prefix: Str) -> Text {
  var number = 1
  while top.exists("{prefix}{number}") { number += 1 }
  "{prefix}{number}"
}

fn rescue(top: io.Folder, from: io.Folder, path: Str, refuge: Str) {
  // Otherwise each try by someone who may not would leave another empty refuge.
  folders.check_can_write(from, tree_paths.parent(path))
  folders.check_sticky(from, [path])

  kept = "{refuge}/{path}"
  folders.make_lasting(top, tree_paths.parent(kept))
  from.rename_new(path, kept, into: top)
  Output.warn("oldpaths: a file was saved in the tree during a change, and is kept as {kept}")
}
