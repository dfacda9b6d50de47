// A fingerprint of a file's contents is how a dataset is told from an unrelated file at its path.
import codec
import io
import sha256 { Sha256 }

pub fn fingerprint(file: io.File) -> Text {
  var hash = Sha256.new()
  file.read_with(chunk => hash.add(chunk))
  codec.hex(hash.digest())
}

pub fn fingerprint_of_bytes(bytes: [u8]) -> Text { codec.hex(sha256.sha256(bytes)) }

// What a file holds, beside what was published.
pub type Match = published | other | unreadable

pub fn compare(folder: io.Folder, path: Str, published: Str) -> Match {
  stat = folder.stat(path) catch io.Error { reason: :link | :not_folder, .. } { none }
  if stat?.kind != :file { return :other }
  file = folder.open(path) catch io.Error { reason: :denied, .. } { return :unreadable }
  if fingerprint(file) == published { :published } else { :other }
}
