// Helpers for the tests that run commands on a simulated machine, whose site is the folder "site".
import server/scenarios { CommandResult, main_host, run_command, write_file }

// Runs a command that has to succeed, and returns what it printed.
pub fn succeed(arguments: Str) -> Text {
  result = run_command(arguments)
  expect result.stderr == "" and result.exit_code == 0
  result.stdout
}

// Each file holds its own first path, so a test can tell which dataset it has reached.
pub fn publish(paths: [Str]) {
  for path in paths { write_file("site/public/{path}", path) }
  _ = succeed("publish site")
}

pub fn refusal(message: Str) -> CommandResult {
  CommandResult { exit_code: 1, stderr: "oldpaths: {message}\n" }
}
