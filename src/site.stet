// A site is a folder that holds the published tree and, beside it, what mustn't be served.
import io
import ./blame
import ./change { Change }
import ./failures { Interrupted, Refused, refused }
import ./leftovers
import ./obstacles { Blocked }
import ./output { Output }
import ./places
import ./register { Register }
import ./staging
import ./survey { Survey }
import ./work { Work }
import ./working_folder { Underfoot }

// Other runs can't change a site while it's open.
pub type Site { pub readonly top: io.Folder, lock: io.Lock }

// Starting a register is a command of its own, so that a lost one is never quietly replaced.
pub fn create(path: Path) {
  top = io.Folder.open_or_create(path)
  _lock = top.lock()
  if top.exists(places.register) {
    // The run that saved it may have been cut short, and the user is about to rely on it.
    top.sync(places.records)
    fail refused("{top.name} already has a register")
  }

  top.make_folders(places.public)
  top.make_folders(places.records)
  top.save_new(places.register, Register.new().encode())
}

pub fn open_to_read(path: Path) -> Site {
  claim never uses files except [files.read, io.Folder.lock]

  top = io.Folder.open_to_read(path)
  lock = top.lock(shared: true)
  if top.exists(places.pending) {
    fail refused("a change was interrupted. To finish it, run oldpaths repair")
  }

  Site { top, lock }
}

pub fn open_to_edit(path: Path) -> Site {
  // A recovery only clears leftovers away, and finishes a change by an ordinary commit.
  claim never uses files except [
    files.read,
    io.Folder.open_to_edit,
    io.Folder.lock,
    io.Folder.sync_all,
    io.Folder.sync_tree,
    leftovers.clear,
    Site.commit,
  ]

  top = io.Folder.open_to_edit(path)
  lock = top.lock()
  site = Site { top, lock }
  site.recover()
  site
}

pub fn Site.register(self) -> Register {
  @read_register(places.register)
    else fail refused("{@top.name} has no register. For a new site, run oldpaths init")
}

fn Site.read_register(self, file: Str) -> Register? {
  saved = @top.read(file) catch io.Error { reason: :missing, .. } { return none }
  register.decode(saved) catch e { fail refused("{@top.name_of(file)} is damaged: {e}") }
}

// What a change would do to the tree.
pub fn Site.preview(self, change: Change) -> Work { @work_for(change, survey.of(@top, change)) }

// Makes a change, and returns what it did to the tree.
pub fn Site.make(self, change: Change) -> Work {
  proved require change.now.follows_from(change.was)

  found = survey.of(@top, change)
  to_do = @work_for(change, found)
  @commit(change, found, to_do)
  to_do
}

fn Site.work_for(self, change: Change, found: Survey) -> Work {
  work.of(change, found) catch Blocked(blocked) { fail @refusal(change, found, blocked) }
}

fn Site.refusal(self, change: Change, found: Survey, blocked: Blocked) -> Refused {
  Refused { reasons: blame.reasons(@top, change, found, blocked.obstacles) }
}

// Every command that changes the register or the tree goes through here. Saving the pending
// register decides the change: before that nothing has happened, and after it the next run finishes
// whatever this one doesn't.
pub fn Site.commit(self, change: Change, take found: Survey, to_do: Work) {
  proved require change.now.follows_from(change.was)
  claim before staging.save_pending(_, encoded) { encoded == change.now.encode() }

  // The work that's staged and put in place is what it was given.
  claim before staging.prepare(_, staged, _) { identical(staged, to_do) }
  claim before staging.put_in_place(_, placed) {
    last staging.prepare(_, staged, _) returned _ and identical(staged, placed)
  }

  // The tree isn't touched until the change is decided, and the register is replaced after that.
  claim before staging.put_in_place(_, _) { staging.save_pending returned _ }
  claim before io.Folder.rename(_, _, to) {
    to != places.register or staging.put_in_place returned _
  }

  staging.prepare(@top, to_do, found)
  drop(found)  // It's large, and so is the encoded register.
  {
    staging.save_pending(@top, change.now.encode())
    staging.put_in_place(@top, to_do)
    @top.rename(places.pending, places.register)
    leftovers.clear(@top, :this_run(change))
  } catch io.Error(cause) {
    fail Interrupted { cause }
  }
}

// Finishes or clears away whatever an earlier run left.
fn Site.recover(self) {
  pending = @read_register(places.pending)
  if pending is none and not (@top.exists(places.staging) or @top.exists(places.exchange)) {
    return
  }

  // What that run did may not be durable yet, and this one is about to rely on it.
  @top.sync_tree() catch io.Error { reason: :denied, .. } { sync_readable_folders(@top) }
  was = @register()
  now = take pending else return leftovers.clear(@top, :earlier_run(was))
  @resume(@interrupted_change(was, now))
}

fn Site.interrupted_change(self, take was: Register, take now: Register) -> Change {
  claim if succeeds { identical(result.was, was) and result.now.follows_from(was) }
  claim if succeeds { result.is_resumed }

  // An earlier version's pending register lacks the plan before its own.
  now.remember_plans_of(was)
  if not now.follows_from(was) {
    fail refused("{@top.name_of(places.pending)} doesn't follow from the register")
  }

  Change { was, now, is_resumed: true }
}

// Leftovers are outside the tree, so the work is the same before and after they're cleared away.
fn Site.resume(self, change: Change) {
  proved require change.now.follows_from(change.was)

  found = survey.of(@top, change)
  to_do = work.of(change, found) catch e {
    match e {
      // A run from the wrong folder changes nothing, so the leftovers stay too.
      Underfoot(underfoot) => fail underfoot

      // They may have a file that the user needs to mend the tree, and clearing them rescues it.
      Blocked(blocked) => {
        @take_over(change)
        fail @refusal(change, found, blocked)
      }
    }
  }

  @take_over(change)
  @commit(change, found, to_do)
}

// Clears away the leftovers of the run that began this change, and says that this run has it now.
fn Site.take_over(self, change: Change) {
  leftovers.clear(@top, :earlier_run(change.now))
  Output.warn("finishing a change that was interrupted")
}

// A colleague's draft may be private, and so may a file that their run had only just made. Syncing
// the folders is enough, since a run syncs each file before it puts it in place.
fn sync_readable_folders(top: io.Folder) {
  var unreadable = Set<Text>()
  entries = top.walk(enter: _ => true, on_failure: (folder, e) => {
    if e.reason is not :denied { fail e }
    unreadable.add(folder)
  })

  readable = entries.filter(entry => entry.stat.kind == :folder and not unreadable.has(entry.name))
  top.sync_all(readable.map(entry => entry.name) + [""])
}
