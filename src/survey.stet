// Looks at what's on the disk, without following any link.
import file_details
import io
import system
import ./contents
import ./places
import ./register { Register }
import ./work { Change, FileId, Found, Survey }

pub fn of(top: io.Folder, change: Change) -> Survey {
  tree = top.subfolder(places.public)
  var survey = Survey { tree: Map() }
  for entry in tree.walk(enter: _ => true) {
    survey.tree[entry.name] = identify(tree, entry, change.now)
  }

  for id in 0..change.now.datasets.size {
    if not change.withdraws(id) { continue }
    stat = top.stat("{places.withdrawn}/{change.first_location(id)}") else continue
    survey.archived[id] = file_id(stat)
  }

  survey
}

fn identify(tree: io.Folder, entry: io.Entry, register: Register) -> Found {
  match entry.stat.kind {
    :folder => :folder
    :link => :link(system.decode_file_name(file_details.link_target_in(tree, entry.name)))
    :file if contents.is_notice(tree, entry, register) => :notice
    :file => :file(file_id(entry.stat))
    :pipe | :socket | :char_device | :block_device | :unknown => :special
  }
}

fn file_id(stat: io.Stat) -> FileId { FileId { device: stat.device, inode: stat.inode } }
