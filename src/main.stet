// The command line. The exit code is 1 if a command was refused, 2 for a wrong command line and 3
// if a file couldn't be read or written.
import cli
import io
import system
import unix
import ./commands
import ./failures { Interrupted, Refused }
import ./output { Output }
import ./site
import ./work
import ./working_folder

// Nothing is written except by starting a site, by recovering one as it's opened, or by a commit.
claim never uses files except [
  files.read,
  io.Folder.lock,
  io.Folder.sync_all,
  site.create,
  site.open_to_edit,
  site.Site.commit,
]

// No change forgets a path or a plan, gives a path to another dataset or undoes a withdrawal.
// That's judged against the register that was read from the disk, whatever a command says that it
// began with.
claim before site.Site.commit(_, change, _, _) {
  last site.Site.register returned saved and change.now.follows_from(saved)
}

// The work that's committed is what was worked out for that change.
claim before site.Site.commit(_, change, _, to_do) {
  last work.of(planned_for, _) returned planned
    and identical(planned_for, change)
    and identical(planned, to_do)
}

// Reorganizes the data tree in SITE/public, and keeps every path that was ever published working.
type Command =
  | init(site: cli.File)  // start a register
  | publish(site: cli.File)  // register the new files in the tree
  | revise(site: cli.File, path: Text)  // accept new editions of the datasets at a path
  | apply(site: cli.File, plan: cli.File, Applying)  // carry out a plan of moves and withdrawals
  | repair(site: cli.File)  // finish an interrupted change, and restore links and notices
  | audit(site: cli.File)  // try every path ever published
  | list(site: cli.File, Listing)  // show every path ever published, and where it leads
  | where(site: cli.File, path: Text)  // show where a file's data is now

data Applying {
  dry_run: Bool,  // show what would be done, and change nothing
}

data Listing {
  within: Text = "",  // only this file or folder
}

Command is cli.Cli
Applying is cli.Cli { dry_run as "-n --dry-run" }
Listing is cli.Cli { within as "PATH" }

fn run(command: Command) {
  // A command may hold the site's lock, so it never waits for a reader. Only waiting for the lock
  // is logged at once.
  claim never uses Console
  claim never uses unix.Stderr
  claim never uses Log except [io.Folder.lock]

  match command {
    :init(folder) => commands.init(folder.path())
    :publish(folder) => commands.publish(folder.path())
    :revise(folder, path) => commands.revise(folder.path(), path)
    :apply(folder, plan, options) => commands.apply(folder.path(), plan.path(), options.dry_run)
    :repair(folder) => commands.repair(folder.path())
    :audit(folder) => commands.audit_site(folder.path())
    :list(folder, listing) => commands.list(folder.path(), listing.within)
    :where(folder, path) => commands.locate(folder.path(), path)
  }
}

fn report(exit_code: u8, messages: [Text]) -> u8 {
  for message in messages { Output.warn(system.unquoted_line(message)) }
  exit_code
}

fn exit_code_of(command: Command) -> u8 {
  run(command) catch e {
    return match e {
      Refused(refused) => report(1, refused.reasons)
      working_folder.Underfoot(underfoot) => report(1, ["{underfoot}"])
      Interrupted(stop) =>
        report(3, [stop.cause.unquoted(), "old paths still work. To finish, run the command again"])
      io.Error(error) => report(3, [error.unquoted()])
    }
  }

  0
}

fn main() -> u8 {
  command = cli.read<Command>("oldpaths") catch e { return cli.report(e) }
  var held = output.Held.new()
  exit_code = with Output = edit held { exit_code_of(command) }
  held.print() catch e {
    return io.report(3, output.with_program_name(system.unquoted_line(e.unquoted())))
  }

  exit_code
}
