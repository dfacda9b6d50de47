// Whatever is made in a folder inherits its default ACL, and keeps that when it's moved elsewhere.
import io
import system { OpenFile }
import unix { FileControl, FileInfo }

const access_acl = "system.posix_acl_access"
const default_acl = "system.posix_acl_default"

// This is the ACL that a folder gives to new files, which std's `copy_permissions` leaves out.
pub fn copy_default(from: io.Folder, to: io.Folder) {
  set(to.handle, to.name, default_acl, get(from.handle, from.name, default_acl))
}

// Leaves the file's mode alone to say who may read it.
pub fn remove(file: io.File) { set(file.handle, file.name, access_acl, []) }

// Setting an empty one removes it. A disk without ACLs has none, and so is never asked to.
fn set(handle: OpenFile, path: Str, kind: Str, wanted: [u8]) {
  if get(handle, path, kind) == wanted { return }
  if FileControl.set_attribute(handle, kind, wanted) is :failed(reason) {
    fail io.Error { path, reason }
  }
}

fn get(handle: OpenFile, path: Str, kind: Str) -> List<u8> {
  match FileInfo.get_attribute(handle, kind) {
    :ok(acl) => acl
    :failed(:missing | :unsupported) => []
    :failed(reason) => fail io.Error { path, reason }
  }
}
