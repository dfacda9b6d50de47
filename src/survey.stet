// Looks at what's on the disk, without following any link.
import file_details
import io
import system
import ./change { Change }
import ./notice_files
import ./notices { Notice }
import ./places
import ./register { Register }
import ./working_folder

pub data FileId { device: Int, inode: Int }

// `notice` is a file that holds the notice of the dataset whose path it's at, and
// `outdated_notice` is the same with another list.
pub type Found = folder | file(FileId) | notice | outdated_notice | link(text: Text) | special

// What's on the disk. `archived` has the datasets that this change withdraws and has put away.
pub data Survey {
  tree: Map<Text, Found>,
  archived: Map<Size, FileId> = Map(),
  working_folder: Text? = none,  // where this run is, if that's below the top of the tree
}

pub fn Survey.is_folder(self, path: Str) -> Bool { path.is_empty() or @tree.get(path) == :folder }

pub fn of(top: io.Folder, change: Change) -> Survey {
  tree = top.subfolder(places.public)
  wanted = notices.of(change.now)
  entries = tree.walk(enter: _ => true)
  var survey = Survey { tree: Map(), working_folder: working_folder.among(entries) }
  for entry in entries {
    survey.tree[entry.name] = identify(tree, entry, change.now, wanted)
  }

  for id in 0..change.now.datasets.size {
    if not change.withdraws(id) { continue }
    stat = top.stat("{places.withdrawn}/{change.first_location(id)}") else continue
    survey.archived[id] = file_id(stat)
  }

  survey
}

fn identify(tree: io.Folder, entry: io.Entry, register: Register, wanted: [Notice?]) -> Found {
  match entry.stat.kind {
    :folder => :folder
    :link => :link(system.decode_file_name(file_details.link_target_in(tree, entry.name)))
    :file if notice_files.is_up_to_date(tree, entry, register, wanted) => :notice
    :file if notice_files.is_notice(tree, entry, register) => :outdated_notice
    :file => :file(file_id(entry.stat))
    :pipe | :socket | :char_device | :block_device | :unknown => :special
  }
}

fn file_id(stat: io.Stat) -> FileId { FileId { device: stat.device, inode: stat.inode } }
