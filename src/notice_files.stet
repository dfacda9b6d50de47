// Tells a withdrawal notice on the disk from any other file. The audit has a check of its own.
import io
import ./notices { Notice }
import ./register { Register }

// Whether the file holds the notice of the dataset whose path it's at, though its list may be
// outdated. The register that gave it that list is often gone by the time that it's cleared away.
pub fn is_notice(tree: io.Folder, file: io.Entry, register: Register) -> Bool {
  dataset = register.dataset_at(file.name) else return false
  heading = dataset.notice else return false
  if dataset.succession is none { return holds(tree, file, heading) }
  if file.stat.size < heading.size { return false }

  // Anyone can read a notice. This may be the dataset's own file, which can be private or huge.
  opened = tree.open(file.name) catch io.Error { reason: :denied, .. } { return false }
  opened.read_exact(0, heading.size) == heading.bytes
    and opened.read_all().strip_prefix(heading) is some(list)
    and notices.is_list(list, register)
}

// Whether it holds that notice with its present list. `wanted` has each dataset's.
pub fn is_up_to_date(
  tree: io.Folder,
  file: io.Entry,
  register: Register,
  wanted: [Notice?],
) -> Bool {
  register.paths.get(file.name) is some(publication)
    and wanted[publication.dataset] is some(notice)
    and holds(tree, file, notice.text())
}

fn holds(tree: io.Folder, file: io.Entry, text: Str) -> Bool {
  file.stat.size == text.size and tree.read(file.name) == text.bytes
}
