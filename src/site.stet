// A site is a folder that holds the published tree and, beside it, what mustn't be served.
import io
import ./register { Register }

pub const public = "public"
pub const records = "oldpaths"
pub const register_file = "{records}/register.json"

// The command can't be done, for reasons that its user can mend.
pub data Refused { reasons: List<Text> }

pub fn refused(reason: Str) -> Refused { Refused { reasons: [reason] } }

// Other runs can't change a site while it's open.
pub type Site { pub readonly top: io.Folder, lock: io.Lock }

// Starting a register is a command of its own, so that a lost one is never quietly replaced.
pub fn create(path: Path) {
  top = io.Folder.open_or_create(path)
  _lock = top.lock()
  if top.exists(register_file) { fail refused("{top.name} already has a register") }
  top.make_folders(public)
  top.make_folders(records)
  top.save_new(register_file, Register.new().encode())
}

pub fn open_to_read(path: Path) -> Site {
  top = io.Folder.open_to_read(path)
  lock = top.lock(shared: true)
  Site { top, lock }
}

pub fn open_to_edit(path: Path) -> Site {
  top = io.Folder.open_to_edit(path)
  lock = top.lock()
  Site { top, lock }
}

pub fn Site.register(self) -> Register {
  @read_register(register_file)
    else fail refused("{@top.name} has no register. For a new site, run oldpaths init")
}

fn Site.read_register(self, file: Str) -> Register? {
  saved = @top.read(file) catch io.Error { reason: :missing, .. } { return none }
  register.decode(saved) catch e { fail refused("{@top.name_of(file)} is damaged: {e}") }
}
