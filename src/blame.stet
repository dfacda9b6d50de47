// Says which file a refusal is about. The work tells a dataset by where it is, which is enough to
// stop, but whoever is told that a file is a stranger's will remove it. So that goes by contents.
import io
import ./change { Change }
import ./contents { Match }
import ./obstacles { Obstacle }
import ./places
import ./survey { FileId, Survey }

// A file at one of a dataset's places. `path` is as the user is shown it.
data Suspect { path: Text, file: FileId, contents: Match }

type Verdict = stranger(Suspect) | either(own: Suspect, rival: Suspect) | last_copy(Suspect)

Verdict is Shown {
  fn text(self) -> Text {
    match self {
      :stranger(blamed) => "{Obstacle.in_the_way(blamed.path)}"
      :either(own, rival) =>
        "can't tell whether {own.path} or {rival.path} is the dataset. Keep the right one at "
          + "{own.path}, and move the other out of the site"
      :last_copy(found) =>
        "{found.path} is in the way, but may be the only copy of a withdrawn dataset. Move it out "
          + "of the tree"
    }
  }
}

pub fn reasons(
  top: io.Folder,
  change: Change,
  survey: Survey,
  obstacles: [Obstacle],
) -> List<Text> {
  Set.of(obstacles.map(obstacle => reason(top, change, survey, obstacle))).keys()
}

fn reason(top: io.Folder, change: Change, survey: Survey, obstacle: Obstacle) -> Text {
  :in_the_way(path) = obstacle else return "{obstacle}"
  id = change.now.paths.get(path)?.dataset else return "{obstacle}"
  dataset = change.now.datasets[id]
  found = in_tree(top, survey, path, dataset.sha256) else return "{obstacle}"
  if dataset.notice is not none and not change.withdraws(id) {
    return "{judge(found, none, none, change.is_resumed)}"
  }

  origin = change.first_location(id)
  at_origin = if origin == path {
    some(found)
  } else {
    in_tree(top, survey, origin, dataset.sha256)
  }

  at_destination = if change.withdraws(id) {
    archive: Text = "{places.withdrawn}/{origin}"
    survey.archived.get(id).map(file => {
      Suspect { path: archive, file, contents: contents.compare(top, archive, dataset.sha256) }
    })
  } else if dataset.location == path {
    some(found)
  } else {
    in_tree(top, survey, dataset.location, dataset.sha256)
  }

  "{judge(found, at_origin, at_destination, change.is_resumed)}"
}

// `found` is in the way. The others are where its dataset was, and where the change puts it.
fn judge(
  found: Suspect,
  at_origin: Suspect?,
  at_destination: Suspect?,
  is_resumed: Bool,
) -> Verdict {
  // A file that may have the published contents is only blamed if another is known to have them.
  claim if result is :stranger(blamed) {
    blamed.contents == :other or is_backup(at_origin, blamed) or is_backup(at_destination, blamed)
  }

  // Nor is a new edition blamed for want of a match, at any place where the dataset may be.
  claim if result is :stranger(blamed)
      and (at_origin?.file == blamed.file
        or (is_resumed and (at_origin else at_destination) is not none)) {
    is_backup(at_origin, blamed) or is_backup(at_destination, blamed)
  }

  has_arrived = is_resumed and at_destination?.contents == :published
  likeliest = if has_arrived and at_origin?.contents != :published {
    at_destination
  } else {
    at_origin else at_destination
  }

  own = likeliest
    else return if found.contents == :other { :stranger(found) } else { :last_copy(found) }

  // If that's the one in the way, the work took another for the dataset.
  rival = if found.file != own.file {
    found
  } else {
    (other_than(own, at_origin) else other_than(own, at_destination))
      else panic("a dataset isn't in its own way")
  }

  // An edition that hasn't been accepted matches nothing, and an earlier run may have taken it to
  // any of its places.
  if own.contents == :published or (rival.contents == :other and not is_resumed) {
    :stranger(rival)
  } else {
    :either(own, rival)
  }
}

spec fn is_backup(kept: Suspect?, blamed: Suspect) -> Bool {
  kept is some(other) and other.file != blamed.file and other.contents == :published
}

fn other_than(own: Suspect, suspect: Suspect?) -> Suspect? {
  if suspect?.file == own.file { none } else { suspect }
}

fn in_tree(top: io.Folder, survey: Survey, path: Str, sha256: Str) -> Suspect? {
  :file(file) = try survey.tree.get(path) else return none
  Suspect { path, file, contents: contents.compare(top, "{places.public}/{path}", sha256) }
}
