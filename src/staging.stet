// Carries out the work on the disk. All that's new is first built outside the tree, where a failure
// does no harm. Each piece then goes in by one atomic rename or swap.
import file_details
import io
import ./acls
import ./failures { with_note }
import ./folders
import ./places
import ./survey { Survey }
import ./tree_paths { parent }
import ./work { Work }

// Each round is staged in a folder of its own, at the paths that it will have. A notice's list
// points to datasets as a link does, so a rewritten notice goes in with the links.
pub table Round | destination: Str {
  archive       | places.withdrawn
  arrivals      | places.public
  links         | places.public
}

fn Round.paths(self, work: Work) -> List<Text> {
  match self {
    :archive => work.to_archive
    :arrivals => work.arrivals
    :links => work.links.keys() + work.rewrites.keys()
  }
}

fn parents(paths: [Text]) -> Set<Text> { Set.of(paths.map(path => Text(parent(path)))) }

fn join(folder: Str, path: Str) -> Text {
  if path.is_empty() { folder } else { "{folder}/{path}" }
}

// Builds all that's new, and makes sure that it can go in, since there's no way back after that.
pub fn prepare(top: io.Folder, work: Work, survey: Survey) {
  replaced = work.replaced(survey).map(path => join(places.public, path))
  folders.check_sticky(top, replaced + [places.register, places.pending])

  for round in Round.all { folders.make_temporary(top, "{places.staging}/{round.name}") }
  check_can_swap(top)
  for folder in work.changed_folders(survey) { check_can_change(top, join(places.public, folder)) }

  for round in Round.all {
    staged = "{places.staging}/{round.name}"
    for folder in parents(round.paths(work)) { folders.make_temporary(top, join(staged, folder)) }
  }

  for path in work.to_archive {
    stage_file(top, path, "{places.staging}/{Round.archive.name}/{path}")
  }

  for path, part in work.parts {
    staged = "{places.staging}/{Round.arrivals.name}/{path}"
    match part {
      :folder(like) => stage_folder(top, like, staged)
      :file(from) => stage_file(top, from, staged)
      :notice(notice) => stage_notice(top, notice.text(), staged)
    }
  }

  links = top.subfolder("{places.staging}/{Round.links.name}")
  for path, target in work.links {
    file_details.make_symlink_below(links, path, tree_paths.link_text(path, target))
  }

  for path, notice in work.rewrites { stage_notice(links, notice.text(), path) }

  for folder in parents(work.to_archive) {
    folders.make_lasting(top, join(places.withdrawn, folder))
    check_can_change(top, join(places.withdrawn, folder))
  }

  top.sync_tree(places.staging)
}

// Some file systems can't, such as NFS. It tries two rounds' folders, which are still empty.
fn check_can_swap(top: io.Folder) {
  (left, right) = ("{places.staging}/{Round.archive.name}", "{places.staging}/{Round.links.name}")
  if not top.swap(left, right, durable: false) {
    fail with_note(
      io.Error { path: top.name, reason: :unsupported },
      "swapping two names in one step",
    )
  }
}

fn check_can_change(top: io.Folder, path: Str) {
  if top.subfolder(path).stat()?.device != top.stat(places.staging)?.device {
    fail top.error(path, :cross_device)
  }

  folders.check_can_write(top, path)
}

// The pending register gets the permissions of the one that it will replace, so that this user's
// umask doesn't lock colleagues out. A change that's resumed saves it again.
pub fn save_pending(top: io.Folder, encoded: Str) {
  draft: Text = "{places.staging}/register.json"
  top.stage(places.register, encoded, at: draft)
  top.rename(draft, places.pending)
}

// Linux protects hard links, and the failure would name the staged path, which nobody can mend.
fn stage_file(top: io.Folder, from: Str, staged: Str) {
  dataset = join(places.public, from)
  file_details.make_hard_link_in(top, dataset, staged) catch io.Error { reason: :denied, .. } {
    advice = "you must own this dataset, or be able to read and write it"
    fail with_note(io.Error { path: from, reason: :denied }, advice)
  }
}

// The web server has to be able to read a new folder, whatever this user's umask and group are.
fn stage_folder(top: io.Folder, like: Str, staged: Str) {
  top.make_folders(staged, durable: false)
  model = top.subfolder(join(places.public, like))
  if not folders.copy_permissions(model, top.subfolder(staged)) { fail model.error("", :denied) }
}

// Anyone can read it, whatever this user's umask is, and whoever is shut out of oldpaths/.
fn stage_notice(folder: io.Folder, text: Str, staged: Str) {
  file = folder.create_new(staged, replacing: none)
  file.add(text)
  acls.remove(file)
  file_details.set_metadata(file, mode: 0o644)
}

// Each round is durable before the next one relies on it.
pub fn put_in_place(top: io.Folder, work: Work) {
  top.rename_new(places.staging, places.exchange)
  for round in Round.all {
    staged = "{places.exchange}/{round.name}"
    paths = round.paths(work)
    for path in paths { put(top, join(staged, path), join(round.destination, path)) }
    top.sync_all(parents(paths)
      .keys()
      .flat_map(folder => [join(round.destination, folder), join(staged, folder)]))
  }
}

// It never renames over anything, since someone may have saved a file there since the survey.
fn put(top: io.Folder, staged: Str, destination: Str) {
  if top.stat(destination) is none {
    top.rename_new(staged, destination, durable: false)
  } else if not top.swap(staged, destination, durable: false) {
    fail top.error(destination, :unsupported)
  }
}
