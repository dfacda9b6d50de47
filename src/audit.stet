// Tries every historical path as a visitor would, by letting the system follow it. It doesn't ask
// the layout what should be there, so that a mistake in the layout can't hide from it.
import file_details
import io
import system
import ./contents
import ./litter
import ./notices { Notice }
import ./output { Output }
import ./register { Dataset, Register }
import ./tree_paths { folders_above }

pub type Fault = unreachable | unreadable(Text) | misdirected | indirect | changed | wrong_notice

pub Fault is Shown {
  fn text(self) -> Text {
    match self {
      :unreachable => "leads nowhere"
      :unreadable(reason) => "can't be read: {reason}"
      :misdirected => "doesn't lead to its dataset"
      :indirect => "doesn't lead straight to its dataset"
      :changed => "has other contents than were published"
      :wrong_notice => "doesn't show its withdrawal notice"
    }
  }
}

// The paths that are broken. `tree` is the open folder at `tree_path`.
pub fn faults(tree_path: Path, tree: io.Folder, register: Register) -> Map<Text, Fault> {
  // A path is only left out if it was followed and its dataset was read, and both were right.
  claim every path, publication in register.paths {
    result.has(path) or has_passed(path, register.datasets[publication.dataset])
  }

  // Each dataset is read once, however many paths it has.
  wanted = notices.of(register)
  var of_datasets = List<Fault?>()
  for done, dataset in register.datasets {
    invariant of_datasets.size == done
    invariant every id, fault in of_datasets {
      fault is not none or check_contents(dataset: register.datasets[id]) returned none
    }

    of_datasets.push(check_contents(tree, dataset, wanted[done]) catch e { fault_of(e) })
  }

  var found = Map<Text, Fault>()
  for path, publication in register.paths {
    invariant every done, owner in register.paths {
      _rest.has(done) or found.has(done) or has_passed(done, register.datasets[owner.dataset])
    }

    location = register.datasets[publication.dataset].location
    of_path = check_path(tree_path, tree, path, location) catch e { fault_of(e) }
    if (of_path else of_datasets[publication.dataset]) is some(fault) { found[path] = fault }
  }

  found
}

spec fn has_passed(path: Str, dataset: Dataset) -> Bool {
  check_path(path: path, location: dataset.location) returned none
    and check_contents(dataset: dataset) returned none
}

fn fault_of(error: io.Error) -> Fault {
  if error.reason is :link { :indirect } else { :unreadable(error.unquoted()) }
}

fn check_contents(tree: io.Folder, dataset: Dataset, wanted: Notice?) -> Fault? {
  if tree.stat(dataset.location)?.kind != :file { return :misdirected }
  fingerprint = contents.fingerprint(tree.open(dataset.location))
  if wanted is some(notice) {
    if fingerprint == contents.fingerprint_of_bytes(notice.text()) { none } else { :wrong_notice }
  } else {
    if fingerprint == dataset.sha256 { none } else { :changed }
  }
}

fn check_path(tree_path: Path, tree: io.Folder, path: Str, location: Str) -> Fault? {
  visited = tree_path.inside(path) else panic("the register has only valid paths")
  reached = io.stat(visited) else return :unreachable

  // This follows no link, so the location is known to be the file's real place.
  wanted = tree.stat(location) else return :misdirected
  if not reached.is_same_file(wanted) { return :misdirected }
  if path == location or has_straight_link(tree, path, location) { none } else { :indirect }
}

// Whether the first link on the way along `path` turns it into `location`.
fn has_straight_link(tree: io.Folder, path: Str, location: Str) -> Bool {
  for step in folders_above(path) + [path] {
    if tree.stat(step)?.kind != :link { continue }
    target = location.strip_suffix(path[step.size..]) else return false
    text = system.decode_file_name(file_details.link_target_in(tree, step))
    return text == tree_paths.link_text(step, target)
  }

  false
}

// What's being served with no promise that its path will last, apart from litter.
pub fn unregistered(tree: io.Folder, register: Register) -> List<Text> {
  tree
    .walk(enter: _ => true, on_failure: (folder, e) => Output.warn("skipped {folder}: {e}"))
    .filter(entry => entry.stat.kind != :folder and not register.knows(entry.name))
    .filter(entry => not (entry.stat.kind == :file and litter.has_name(entry.name)))
    .map(entry => entry.name)
}
