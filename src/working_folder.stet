// The runtime won't move a folder that this run is working in, at any depth, so a change that would
// have to is refused before it begins.
import file_details
import io

// `folder` is the one that would move.
pub data Underfoot { folder: Text }

pub Underfoot is Shown {
  fn text(self) -> Text {
    "you're running oldpaths inside {@folder}, which has to make way. Run it from another folder"
  }
}

// Which of these the run is working in.
pub fn among(entries: [io.Entry]) -> Text? {
  // One that can't be looked at is outside the site, or the site couldn't have been listed.
  here = nearest_folder(".") catch io.Error { reason: :denied, .. } { return none }
  entries.first_where(entry => (entry.stat.device, entry.stat.inode) == here)?.name
}

// Its device and inode. A folder that's been removed still counts as inside the one that held it.
fn nearest_folder(path: Path) -> (Int, Int) {
  if file_details.metadata(path, follow: true) is some(folder) and folder.links > 0 {
    (folder.device, folder.inode)
  } else {
    nearest_folder("{path}/..")
  }
}
