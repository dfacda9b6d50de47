// Says which file a refusal is about. The work tells a dataset by where it is, which is enough to
// stop, but whoever is told that a file is a stranger's will remove it. So that goes by contents.
import io
import ./change { Change }
import ./contents { Match }
import ./obstacles { Obstacle }
import ./places
import ./register { Clash, Register }
import ./survey { FileId, Survey }

// A file at one of a dataset's places. `path` is as the user is shown it.
data Suspect { path: Text, file: FileId, contents: Match }

// The files that are where a dataset was, and where the change puts it or puts it away.
data Ends { origin: Suspect?, destination: Suspect? }

type Verdict = stranger(Suspect) | either(first: Suspect, second: Suspect) | last_copy(Suspect)

Verdict is Shown {
  fn text(self) -> Text {
    match self {
      :stranger(blamed) => "{Obstacle.in_the_way(blamed.path)}"
      :either(first, second) =>
        "can't tell whether {first.path} or {second.path} is the dataset. Keep the right one at "
          + "{first.path}, and move the other out of the site"
      :last_copy(suspect) => "{suspect.path} is in the way, but may be the only copy of a withdrawn dataset. Move it out "
        + "of the tree"
    }
  }
}

pub fn reasons(
  top: io.Folder,
  change: Change,
  survey: Survey,
  obstacles: [Obstacle],
) -> List<Text> {
  Set.of(obstacles.map(obstacle => reason(top, change, survey, obstacle))).keys()
}

fn reason(top: io.Folder, change: Change, survey: Survey, obstacle: Obstacle) -> Text {
  :in_the_way(path) = obstacle else return "{obstacle}"
  id = change.now.paths.get(path)?.dataset else return "{obstacle}"
  dataset = change.now.datasets[id]
  in_the_way = in_tree(top, survey, path, dataset.sha256) else return "{obstacle}"

  // A dataset that was withdrawn earlier has no file in the tree to compare this one with.
  if dataset.notice is not none and not change.withdraws(id) { return "{judge_alone(in_the_way)}" }
  "{judge(in_the_way, ends_of(top, change, survey, id, in_the_way), change.is_resumed)}"
}

// The four cases are those in NOTES.md, in the same order.
fn judge(in_the_way: Suspect, ends: Ends, is_resumed: Bool) -> Verdict {
  // A file that may have the published contents is only blamed if another is known to have them.
  claim if result is :stranger(blamed) {
    blamed.contents == :other or ends.have_dataset_without(blamed)
  }

  // Nor is a new edition blamed for want of a match, at any place where the dataset may be.
  claim if result is :stranger(blamed)
      and (ends.origin?.file == blamed.file
        or (is_resumed and (ends.origin else ends.destination) is not none)) {
    ends.have_dataset_without(blamed)
  }

  first = (ends.origin else ends.destination) else return judge_alone(in_the_way)

  // If the first is itself in the way, the work took the one at the destination for the dataset.
  second = if in_the_way.file != first.file {
    in_the_way
  } else if ends.destination is some(other) and other.file != first.file {
    other
  } else {
    panic("a dataset isn't in its own way")
  }

  // 1. The first has the published contents.
  if first.contents == :published { return :stranger(second) }

  // 2. An interrupted change has already taken them to the destination.
  if is_resumed and ends.destination is some(arrived) and arrived.contents == :published {
    return :stranger(if in_the_way.file == arrived.file { first } else { in_the_way })
  }

  // 3. The second doesn't have them, and no earlier run can have taken a new edition there.
  if not is_resumed and second.contents == :other { return :stranger(second) }

  // 4. Either could be the dataset.
  :either(first, second)
}

// For a file that has no other to be compared with.
fn judge_alone(in_the_way: Suspect) -> Verdict {
  claim if result is :stranger(blamed) { blamed.contents == :other }

  if in_the_way.contents == :other { :stranger(in_the_way) } else { :last_copy(in_the_way) }
}

// Whether the published contents are still at one end once `blamed` has been removed.
spec fn Ends.have_dataset_without(self, blamed: Suspect) -> Bool {
  is_dataset_apart_from(@origin, blamed) or is_dataset_apart_from(@destination, blamed)
}

spec fn is_dataset_apart_from(end: Suspect?, blamed: Suspect) -> Bool {
  end is some(kept) and kept.file != blamed.file and kept.contents == :published
}

// `publish` meets such files before any work is drawn up, as ones that it can't register. This is
// why it refuses one. It's none for a dataset that has strayed from its location to an old path,
// which mustn't be called "another dataset". That's damage to the tree, for `reasons` to word.
pub fn reason_for_clash(
  tree: io.Folder,
  register: Register,
  clash: Clash,
  fingerprint: Str,
) -> Text? {
  has_strayed = clash is :taken(path)
    and register.dataset_at(path) is some(dataset)
    and dataset.sha256 == fingerprint
    and contents.compare(tree, dataset.location, fingerprint) != :published
  if has_strayed { none } else { "{clash}" }
}

// `known` may be at either end, and isn't read again.
fn ends_of(top: io.Folder, change: Change, survey: Survey, id: Size, known: Suspect) -> Ends {
  dataset = change.now.datasets[id]
  from = change.first_location(id)
  origin = if from == known.path { some(known) } else { in_tree(top, survey, from, dataset.sha256) }
  destination = if change.withdraws(id) {
    archive: Text = "{places.withdrawn}/{from}"
    survey.archived.get(id).map(file => {
      Suspect { path: archive, file, contents: contents.compare(top, archive, dataset.sha256) }
    })
  } else if dataset.location == known.path {
    some(known)
  } else {
    in_tree(top, survey, dataset.location, dataset.sha256)
  }

  Ends { origin, destination }
}

fn in_tree(top: io.Folder, survey: Survey, path: Str, sha256: Str) -> Suspect? {
  :file(file) = try survey.tree.get(path) else return none
  Suspect { path, file, contents: contents.compare(top, "{places.public}/{path}", sha256) }
}
