// Looks at what's on the disk, without following any link.
import file_details
import io
import system
import ./contents
import ./notices { Notice }
import ./places
import ./register { Register }
import ./work { Change, FileId, Found, Survey }
import ./working_folder

pub fn of(top: io.Folder, change: Change) -> Survey {
  tree = top.subfolder(places.public)
  wanted = notices.of(change.now)
  entries = tree.walk(enter: _ => true)
  var survey = Survey { tree: Map(), working_folder: working_folder.among(entries) }
  for entry in entries {
    survey.tree[entry.name] = identify(tree, entry, change.now, wanted)
  }

  for id in 0..change.now.datasets.size {
    if not change.withdraws(id) { continue }
    stat = top.stat("{places.withdrawn}/{change.first_location(id)}") else continue
    survey.archived[id] = file_id(stat)
  }

  survey
}

fn identify(tree: io.Folder, entry: io.Entry, register: Register, wanted: [Notice?]) -> Found {
  match entry.stat.kind {
    :folder => :folder
    :link => :link(system.decode_file_name(file_details.link_target_in(tree, entry.name)))
    :file if is_present_notice(tree, entry, register, wanted) => :notice
    :file if contents.is_notice(tree, entry, register) => :outdated_notice
    :file => :file(file_id(entry.stat))
    :pipe | :socket | :char_device | :block_device | :unknown => :special
  }
}

fn is_present_notice(
  tree: io.Folder,
  file: io.Entry,
  register: Register,
  wanted: [Notice?],
) -> Bool {
  register.paths.get(file.name) is some(publication)
    and wanted[publication.dataset] is some(notice)
    and contents.holds(tree, file, notice.text())
}

fn file_id(stat: io.Stat) -> FileId { FileId { device: stat.device, inode: stat.inode } }
