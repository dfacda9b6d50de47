// Gives new folders their permissions, so that nobody's access depends on this user's umask.
import file_details
import io
import unix { FileControl, FileInfo }
import ./places
import ./tree_paths { parent }

const default_acl = "system.posix_acl_default"

// Makes a folder for the program's own use, and any that are missing above it. Each is like the one
// that it's in, and one that exists is left as it is. So a folder only gets its name once it has
// its permissions, or a crash could leave it with the wrong ones for good.
pub fn make_own(top: io.Folder, path: Str, durable: Bool = true) {
  if top.exists(path) { return }
  make_own(top, parent(path), durable)

  top.remove(places.new_folder, durable: false)
  top.make_folders(places.new_folder, durable: false)

  // Someone who can't give it that group can still work, though not share the site through it.
  _ = copy_permissions(top.subfolder(parent(path)), top.subfolder(places.new_folder))
  if durable { top.sync(places.new_folder) }
  top.rename_new(places.new_folder, path, durable) catch e { fail top.error(path, e.reason) }
}

// Returns false if the model's group matters, and this user can't give a folder to it.
pub fn copy_permissions(model: io.Folder, folder: io.Folder) -> Bool {
  if not file_details.copy_permissions(model, folder) { return false }
  copy_default_acl(model, folder)

  // This brings the set-group-ID bit too. A folder that its owner can't write can't be swapped in.
  file_details.set_metadata(folder, mode: file_details.metadata_of(model).mode | 0o700)
  true
}

// This is the ACL that a folder gives to new files, which std's `copy_permissions` leaves out. The
// new folder may have inherited another, and setting an empty one removes that.
fn copy_default_acl(from: io.Folder, to: io.Folder) {
  wanted = default_acl_of(from)
  if default_acl_of(to) == wanted { return }
  if FileControl.set_attribute(to.handle, default_acl, wanted) is :failed(reason) {
    fail to.error("", reason)
  }
}

fn default_acl_of(folder: io.Folder) -> List<u8> {
  match FileInfo.get_attribute(folder.handle, default_acl) {
    :ok(acl) => acl
    :failed(:missing | :unsupported) => []
    :failed(reason) => fail folder.error("", reason)
  }
}
