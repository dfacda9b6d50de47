// Folders' permissions. Nobody's access to a new one depends on this user's umask.
import file_details
import io
import unix { FileControl, Metadata, Process }
import ./acls
import ./failures { with_note }
import ./places
import ./tree_paths { parent }

// Makes a folder for the program's own use, and any that are missing above it. Each is like the one
// that it's in, and one that exists is left as it is. A crash may leave one with this user's umask,
// but it's then empty, so a colleague can still remove it.
pub fn make_temporary(top: io.Folder, path: Str) {
  if top.exists(path) { return }
  make_temporary(top, parent(path))
  make_like(top, parent(path), path)
}

// The same for a folder that stays. It only gets its name once it has its permissions, or a crash
// could leave it with the wrong ones for good.
pub fn make_lasting(top: io.Folder, path: Str) {
  if top.exists(path) { return }
  make_lasting(top, parent(path))

  top.remove(places.new_folder, durable: false)
  make_like(top, parent(path), places.new_folder)
  top.sync(places.new_folder)
  top.rename_new(places.new_folder, path) catch e { fail top.error(path, e.reason) }
}

fn make_like(top: io.Folder, model_path: Str, path: Str) {
  top.make_folders(path, durable: false)
  (model, folder) = (top.subfolder(model_path), top.subfolder(path))
  if copy_permissions(model, folder) and passes_on_group(folder) == passes_on_group(model) {
    return
  }

  // This user isn't in the group, so setting a mode drops the set-group-ID bit. They can still work
  // in a folder that's left as the system makes it.
  top.remove(path, durable: false)
  top.make_folders(path, durable: false)
}

fn passes_on_group(folder: io.Folder) -> Bool {
  file_details.metadata_of(folder).mode & 0o2000 != 0
}

// Returns false if the model's group matters, and this user can't give a folder to it.
pub fn copy_permissions(model: io.Folder, folder: io.Folder) -> Bool {
  if not file_details.copy_permissions(model, folder) { return false }
  acls.copy_default(model, folder)

  // This brings the set-group-ID bit too. A folder that its owner can't write can't be swapped in.
  file_details.set_metadata(folder, mode: file_details.metadata_of(model).mode | 0o700)
  true
}

// Where the system can't be asked, a lack of permission shows when the change is made.
pub fn check_can_write(top: io.Folder, path: Str) {
  answer = if path.is_empty() {
    FileControl.check_write_access_in(top.handle, "", false)
  } else {
    FileControl.check_write_access_in(top.subfolder(path).handle, "", false)
  }

  if answer is :failed(reason) { fail top.error(path, reason) }
}

// What's in a sticky folder can only be replaced or taken away by its owner, by the folder's, or
// with root's privileges.
pub fn check_sticky(top: io.Folder, paths: [Text]) {
  for folder, entries in paths.group_by(path => Text(parent(path))) {
    details = file_details.metadata_in(top, folder) else continue
    if details.mode & 0o1000 == 0 or details.user == Process.user() { continue }
    foreign = entries.first_where(path => {
      file_details.metadata_in(top, path) is some(entry) and entry.user != Process.user()
    }) else continue

    if not can_act_as_owner(top, folder, details) {
      advice = "its folder is sticky, so you must own one or the other"
      fail with_note(io.Error { path: top.name_of(foreign), reason: :denied }, advice)
    }
  }
}

// Root may lack that privilege, and another user may have it. So this sets a time to what it
// already is, which takes the same one.
fn can_act_as_owner(top: io.Folder, path: Str, details: Metadata) -> Bool {
  file_details.set_metadata(
    top,
    path,
    accessed: details.accessed,
  ) catch io.Error { reason: :denied, .. } {
    return false
  }

  true
}
