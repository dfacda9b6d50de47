// A fingerprint of a file's contents is how a dataset is told from an unrelated file at its path.
import codec
import io
import sha256 { Sha256 }
import ./notices
import ./register { Register }

pub fn fingerprint(file: io.File) -> Text {
  var hash = Sha256.new()
  file.read_with(chunk => hash.add(chunk))
  codec.hex(hash.digest())
}

pub fn fingerprint_of_bytes(bytes: [u8]) -> Text { codec.hex(sha256.sha256(bytes)) }

// What a file holds, beside what was published.
pub type Match = published | other | unreadable

pub fn compare(folder: io.Folder, path: Str, published: Str) -> Match {
  stat = folder.stat(path) catch io.Error { reason: :link | :not_folder, .. } { none }
  if stat?.kind != :file { return :other }
  file = folder.open(path) catch io.Error { reason: :denied, .. } { return :unreadable }
  if fingerprint(file) == published { :published } else { :other }
}

pub fn holds(tree: io.Folder, file: io.Entry, text: Str) -> Bool {
  file.stat.size == text.size and tree.read(file.name) == text.bytes
}

// Whether the file holds the notice of the dataset whose path it's at, though its list may be
// outdated. The register that gave it that list is often gone by the time that it's cleared away.
pub fn is_notice(tree: io.Folder, file: io.Entry, register: Register) -> Bool {
  dataset = register.dataset_at(file.name) else return false
  heading = dataset.notice else return false
  if dataset.succession is none { return holds(tree, file, heading) }
  if file.stat.size < heading.size { return false }

  // Anyone can read a notice. This may be the dataset's own file, which can be private or huge.
  opened = tree.open(file.name) catch io.Error { reason: :denied, .. } { return false }
  opened.read_exact(0, heading.size) == heading.bytes
    and opened.read_all().strip_prefix(heading) is some(list)
    and notices.is_list(list, register)
}
