// A fingerprint of a file's contents is how a dataset is told from an unrelated file at its path.
import codec
import io
import sha256 { Sha256 }

pub fn fingerprint(file: io.File) -> Text {
  var hash = Sha256.new()
  file.read_with(chunk => hash.add(chunk))
  codec.hex(hash.digest())
}
