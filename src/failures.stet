// How a command fails. main.stet gives each failure its exit code.
import io

// The command can't be done, for reasons that its user can mend.
pub data Refused { reasons: List<Text> }

pub fn refused(reason: Str) -> Refused { Refused { reasons: [reason] } }

// The disk failed once a change had begun. Every published path still works.
pub data Interrupted { cause: io.Error }

// An io.Error's reason is one of a few fixed ones, so std puts anything more to be said in
// parentheses at the end of its path. This does the same, and so is caught and printed like any
// other failure of the disk, as in "a/x (you must own it): access is denied".
pub fn with_note(take error: io.Error, note: Str) -> io.Error {
  io.Error { ..error, path: "{error.path} ({note})" }
}
