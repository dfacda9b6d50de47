// A site is a folder that holds the published tree and, beside it, what mustn't be served.
import io
import ./leftovers
import ./places
import ./register { Register }
import ./staging
import ./survey
import ./work { Change, Work }

// The command can't be done, for reasons that its user can mend.
pub data Refused { reasons: List<Text> }

pub fn refused(reason: Str) -> Refused { Refused { reasons: [reason] } }

// Other runs can't change a site while it's open.
pub type Site { pub readonly top: io.Folder, lock: io.Lock }

// Starting a register is a command of its own, so that a lost one is never quietly replaced.
pub fn create(path: Path) {
  top = io.Folder.open_or_create(path)
  _lock = top.lock()
  if top.exists(places.register) { fail refused("{top.name} already has a register") }
  top.make_folders(places.public)
  top.make_folders(places.records)
  top.save_new(places.register, Register.new().encode())
}

pub fn open_to_read(path: Path) -> Site {
  top = io.Folder.open_to_read(path)
  lock = top.lock(shared: true)
  Site { top, lock }
}

pub fn open_to_edit(path: Path) -> Site {
  top = io.Folder.open_to_edit(path)
  lock = top.lock()
  Site { top, lock }
}

pub fn Site.register(self) -> Register {
  @read_register(places.register)
    else fail refused("{@top.name} has no register. For a new site, run oldpaths init")
}

fn Site.read_register(self, file: Str) -> Register? {
  saved = @top.read(file) catch io.Error { reason: :missing, .. } { return none }
  register.decode(saved) catch e { fail refused("{@top.name_of(file)} is damaged: {e}") }
}

// What a change would do to the tree.
pub fn Site.preview(self, change: Change) -> Work {
  work.of(change, survey.of(@top, change)) catch work.Blocked(blocked) {
    fail Refused { reasons: blocked.obstacles.map(obstacle => "{obstacle}") }
  }
}

// Every command that changes the register or the tree goes through here.
pub fn Site.commit(self, change: Change) -> Work {
  to_do = @preview(change)
  staging.prepare(@top, to_do)
  @top.save(places.pending, change.now.encode())
  staging.put_in_place(@top, to_do)
  @top.rename(places.pending, places.register)
  @clear_leftovers(change.now)
  to_do
}

fn Site.clear_leftovers(self, register: Register) {
  for path in leftovers.clear(@top, register) {
    Log.line("oldpaths: a file was saved in the tree during a change, and is kept as {path}")
  }
}
