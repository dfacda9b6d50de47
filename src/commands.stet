import io
import system
import time
import ./contents
import ./site { Refused, refused }

pub fn init(path: Path) {
  site.create(path)
  say("started a register. Put datasets in {site.public}/, and run oldpaths publish")
}

// Registers every file in the tree that isn't a dataset yet.
pub fn publish(path: Path) {
  opened = site.open_to_edit(path)
  was = opened.register()
  tree = opened.top.subfolder(site.public)
  today = time.date(Clock.now())
  var now = copy was, clashes = List<Text>()
  for entry in tree.walk(enter: _ => true) {
    if entry.stat.kind != :file or was.dataset_at(entry.name)?.location == entry.name { continue }
    fingerprint = contents.fingerprint(tree.open(entry.name))
    now.publish(entry.name, fingerprint, today) catch clash { clashes.push("{clash}") }
  }

  if not clashes.is_empty() { fail Refused { reasons: clashes } }
  opened.top.save(site.register_file, now.encode())

  added = now.datasets[was.datasets.size..]
  for dataset in added { say("publish {dataset.location}") }
  say("published {added.size.with_noun("dataset", "datasets")}")
}

// The columns are for other programs to read, so names are written as the bytes that they are.
pub fn list(path: Path, within: Str) {
  register = site.open_to_read(path).register()
  paths = register.paths_within(within)
  if paths.is_empty() and not within.is_empty() { fail refused("{within} isn't published") }

  io.with_stdout(
    add => for published in paths {
      publication = register.paths[published]
      dataset = register.datasets[publication.dataset]
      status = if dataset.notice is not none {
        "withdrawn"
      } else if dataset.location == published {
        "current"
      } else {
        "moved"
      }

      add(system.raw_name_bytes("{published}\t{publication.since}\t{status}\t{dataset.location}\n"))
    }
  )
}

fn say(line: Str) { Console.line(system.unquoted_line(line)) }
