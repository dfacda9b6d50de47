import io
import system
import time
import ./audit
import ./blame
import ./change { Change }
import ./contents
import ./failures { Refused, refused }
import ./litter
import ./notices
import ./output { Output }
import ./places
import ./plan
import ./register { Register }
import ./site
import ./tree_paths
import ./work { Work }

pub fn init(path: Path) {
  site.create(path)
  Output.say("started a register. Put datasets in {places.public}/, and run oldpaths publish")
}

// Registers every file in the tree that isn't a dataset yet, apart from litter.
pub fn publish(path: Path) {
  // No new dataset has one of litter's names, unless an earlier run's change had it.
  claim before site.Site.commit(_, change, _, _) {
    change.is_resumed
      or (last site.Site.register returned saved and every id, dataset in change.now.datasets {
        id < saved.datasets.size or not litter.is_named(dataset.location)
      })
  }

  opened = site.open_to_edit(path)
  was = opened.register()
  tree = opened.top.subfolder(places.public)
  today = time.date(Clock.now())
  var now = copy was, clashes = List<Text>()
  for entry in tree.walk(enter: _ => true) {
    invariant now.follows_from(was)

    if entry.stat.kind != :file or was.dataset_at(entry.name)?.location == entry.name { continue }
    if litter.is_passed_over(entry.name) { continue }
    fingerprint = contents.fingerprint(tree.open(entry.name))
    now.publish(entry.name, fingerprint, today) catch clash {
      if blame.reason_for_clash(tree, was, clash, fingerprint) is some(reason) {
        clashes.push(reason)
      }
    }
  }

  if not clashes.is_empty() { fail Refused { reasons: clashes } }

  // A power cut mustn't lose a file once it's registered.
  added = now.datasets[was.datasets.size..].map(dataset => dataset.location)
  tree.sync_all(added + tree_paths.holding_folders(added))

  done = opened.make(Change { was, now })
  for location in added { Output.say("publish {location}") }
  show(done)
  Output.say("published {added.size.with_noun("dataset", "datasets")}")
}

// Accepts the present contents of the datasets at or below `within`, which the audit then expects.
pub fn revise(path: Path, within: Str) {
  opened = site.open_to_edit(path)
  was = opened.register()
  tree = opened.top.subfolder(places.public)
  ids = was.datasets_within(within) catch absent { fail refused("{absent}") }
  var now = copy was, revised = List<Text>()
  for id in ids {
    dataset = was.datasets[id]
    if dataset.notice is not none { continue }
    fingerprint = contents.fingerprint(tree.open(dataset.location))
    if fingerprint == dataset.sha256 { continue }
    now.revise(id, fingerprint)
    revised.push(dataset.location)
  }

  tree.sync_all(revised + tree_paths.holding_folders(revised))
  done = opened.make(Change { was, now })
  for location in revised { Output.say("revise {location}") }
  show(done)
  Output.say("revised {revised.size.with_noun("dataset", "datasets")}")
}

pub fn apply(path: Path, plan_file: Path, is_dry_run: Bool) {
  // A dry run changes nothing.
  claim never uses files except [files.read, site.open_to_read, site.open_to_edit, site.Site.commit]
  claim if is_dry_run {
    site.open_to_edit never called and site.Site.commit never called
  }

  // What's committed is what the plan gave, unless it finishes an earlier run's change.
  claim before site.Site.commit(_, change, _, _) {
    change.is_resumed
      or (last plan.apply(from, _, _) returned planned
        and identical(from, change.was)
        and planned.datasets == change.now.datasets
        and identical(planned.paths, change.now.paths))
  }

  // A plan is only carried out if the saved register doesn't record it, and the new one does.
  claim before plan.parse(text) {
    last contents.fingerprint_of_bytes(hashed) returned _ and hashed == text.bytes
  }

  claim before site.Site.commit(_, change, _, _) {
    change.is_resumed
      or (last contents.fingerprint_of_bytes returned sha256
        and last site.Site.register returned saved
        and not saved.plans.has(sha256)
        and change.now.plans.has(sha256))
  }

  plan_text = system.decode_file_name(io.read(plan_file))
  opened = if is_dry_run { site.open_to_read(path) } else { site.open_to_edit(path) }
  was = opened.register()

  // After a crash, it's safe to run the same command again without knowing how far it got.
  plan_sha256 = contents.fingerprint_of_bytes(plan_text)
  if was.last_plan == plan_sha256 { return Output.say("this plan is already applied") }
  if was.plans.has(plan_sha256) {
    fail refused(
      "this plan was already applied. To apply it again, change a comment, which makes it a new plan"
    )
  }

  var now = plan.apply(was, plan.parse(plan_text), time.date(Clock.now())) catch e {
    fail refused("{e}")
  }

  now.record_plan(plan_sha256)

  change = Change { was, now }
  show(if is_dry_run { opened.preview(change) } else { opened.make(change) })
  for location in notices.updated(change.was, change.now) { Output.say("update {location}") }
  ids = List.filled_by(change.now.datasets.size, id => id)
  moved = ids.count(id => change.first_location(id) != change.now.datasets[id].location)
  counts = "{moved} moved, {ids.count(id => change.withdraws(id))} withdrawn"
  Output.say(if is_dry_run { "dry run: {counts}" } else { "applied: {counts}" })
}

pub fn repair(path: Path) {
  opened = site.open_to_edit(path)
  register = opened.register()
  done = opened.make(Change { was: register, now: register })
  for restored in done.arrivals { Output.say("restore {restored}") }
  for restored, _ in done.rewrites { Output.say("restore {restored}") }
  show(done)
  Output.say("the links and notices match the register")
}

fn show(work: Work) {
  for path in work.to_archive { Output.say("archive {path}") }
  for path, target in work.links { Output.say("link {path} -> {target}") }
}

pub fn audit_site(path: Path) {
  claim never uses files except [files.read, site.open_to_read]
  claim if succeeds {
    last site.Site.register returned saved and any audit.faults(_, _, audited) returned found {
      identical(audited, saved) and found.is_empty()
    }
  }

  opened = site.open_to_read(path)
  register = opened.register()
  tree = opened.top.subfolder(places.public)
  for stray in audit.unregistered(tree, register) { Output.say("unregistered {stray}") }

  faults = audit.faults("{path}/{places.public}", tree, register)
  for broken, fault in faults { Output.say("broken {broken}: {fault}") }

  paths = register.paths.size.with_noun("path", "paths")
  if not faults.is_empty() { fail refused("{faults.size} of {paths} failed the audit") }
  datasets = register.datasets.size.with_noun("dataset", "datasets")
  Output.say("tried {paths} of {datasets}, and all of them work")
}

pub fn list(path: Path, within: Str) {
  register = site.open_to_read(path).register()
  paths = register.paths_within(within)
  if paths.is_empty() and not within.is_empty() { fail refused("{within} isn't published") }

  for published in paths {
    publication = register.paths[published]
    dataset = register.datasets[publication.dataset]
    status = if dataset.notice is not none {
      "withdrawn"
    } else if dataset.location == published {
      "current"
    } else {
      "moved"
    }

    Output.add_row("{published}\t{publication.since}\t{status}\t{dataset.location}")
  }
}

// Prints the dataset that was published as `file`, and then those that its notice lists.
pub fn locate(path: Path, file: Str) {
  claim never uses files except [files.read, site.open_to_read]

  register = site.open_to_read(path).register()
  dataset = register.dataset_at(file) else fail refused(
    if register.knows(file) { "{file} is a folder" } else { "{file} isn't published" }
  )

  var locations: List<Text> = [dataset.location]
  if dataset.succession is some(own) { locations.extend(notices.lists(register)[own]) }
  for location in locations {
    kind = if register.is_withdrawn(location) { "notice" } else { "data" }
    Output.add_row("{kind}\t{location}")
  }
}
