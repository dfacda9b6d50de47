// A fingerprint of a file's contents is how a dataset is told from an unrelated file at its path.
import codec
import io
import sha256 { Sha256 }
import ./register { Register }

pub fn fingerprint(file: io.File) -> Text {
  var hash = Sha256.new()
  file.read_with(chunk => hash.add(chunk))
  codec.hex(hash.digest())
}

pub fn fingerprint_of_bytes(bytes: [u8]) -> Text { codec.hex(sha256.sha256(bytes)) }

// Whether the file holds the notice of the dataset whose path it's at.
pub fn is_notice(tree: io.Folder, file: io.Entry, register: Register) -> Bool {
  notice = register.dataset_at(file.name)?.notice else return false
  file.stat.size == notice.size and tree.read(file.name) == notice.bytes
}
