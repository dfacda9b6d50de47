// What a command has to say is held until it has unlocked the site. Printing waits for the reader,
// which may be another command that's waiting for the lock.
import io
import system

pub port Output {
  say(line: Str)
  warn(line: LogLine)  // on standard error, after the program's name
  add_row(row: Str)  // for other programs to read, so names are written as the bytes that they are
}

type Message = said(LogLine) | warning(LogLine)

pub type Held { messages: List<Message> = [], rows: List<u8> = [] }

pub fn Held.new() -> Held { Held {} }

pub Held is Output {
  fn say(edit self, line: Str) { @messages.push(:said(system.unquoted_line(line))) }
  fn warn(edit self, line: LogLine) { @messages.push(:warning(line)) }
  fn add_row(edit self, row: Str) { @rows.extend(system.raw_name_bytes("{row}\n")) }
}

pub fn Held.print(self) {
  for message in @messages {
    match message {
      :said(line) => Console.line(line)
      :warning(line) => Log.line(with_program_name(line))
    }
  }

  if not @rows.is_empty() { io.with_stdout(add => add(@rows)) }
}

pub fn with_program_name(line: LogLine) -> LogLine { "oldpaths: {line}" }
