// Finds where a new folder came from, so that it can take that folder's permissions. Datasets count
// first, then their old paths, and in a tie the first folder by name wins.
import ./change { Change }
import ./layout
import ./survey { Survey }
import ./tree_paths { folders_above, is_below, parent }

// How much of a new folder comes from one that exists.
data Share { datasets: Int = 0, old_paths: Int = 0 }

// For each folder of an arrival, the one that most of its contents came from, if there is one.
pub fn of(change: Change, survey: Survey, arrival: Str, paths: [Text]) -> Map<Text, Text> {
  var shares = Map<Text, Map<Text, Share>>()
  for path in paths {
    id = change.now.paths[path].dataset

    // The file's own name is left out, since the plan may have renamed it too.
    (now_in, was_in) = (parent(path) + "/", parent(change.first_location(id)) + "/")
    for folder in folders_above(path) {
      if is_below(arrival, folder) { continue }
      origin = layout.counterpart(folder, now_in, was_in) else continue
      if origin.is_empty() or not survey.is_folder(origin) { continue }
      edit share = shares.get_or_insert(folder, Map()).get_or_insert(origin, Share {})
      if change.now.datasets[id].location == path {
        share.datasets += 1
      } else {
        share.old_paths += 1
      }
    }
  }

  Map.of_pairs(shares.map((folder, of_origins) => (folder, largest(of_origins))))
}

fn largest(shares: Map<Text, Share>) -> Text {
  ranked = shares.map((origin, share) => (-share.datasets, -share.old_paths, origin))
  (ranked.min() else panic("a folder is only listed with a share")).2
}
