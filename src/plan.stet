// A plan is a reorganization, written as a step on each line:
//
//     move health welfare/health        # a folder or a file, and its new path
//     withdraw tax/2019.csv "Replaced by the corrected tax/2019-v2.csv"
import shlex
import time { Date }
import ./register { Register }
import ./tree_paths

pub type Action = move(to: Text) | withdraw(reason: Text)
pub data Step { line_number: Int, path: Text, action: Action }
pub data Refused { line_number: Int, reason: Text }

pub Refused is Shown {
  fn text(self) -> Text { "line {@line_number} of the plan: {@reason}" }
}

pub fn parse(text: Str) -> List<Step> {
  var steps = List<Step>()
  for index, line in text.trim_prefix("\u{feff}").lines() {
    line_number = index + 1
    words = shlex.split(line, skip_comments: true)
      else fail Refused { line_number, reason: "a quote is left open" }
    if not words.is_empty() { steps.push(parse_step(line_number, words)) }
  }

  steps
}

fn parse_step(line_number: Int, words: [Text]) -> Step {
  match words {
    ["move", from, to] => Step {
      line_number,
      path: parse_path(line_number, from),
      action: :move(parse_path(line_number, to)),
    }
    ["withdraw", path, reason] if not reason.is_blank() => Step {
      line_number,
      path: parse_path(line_number, path),
      action: :withdraw(reason),
    }
    else => fail Refused { line_number, reason: `expected move FROM TO, or withdraw PATH "REASON"` }
  }
}

fn parse_path(line_number: Int, word: Str) -> Text {
  if not tree_paths.is_valid(word) {
    fail Refused { line_number, reason: "can't use \"{word}\": {tree_paths.path_rule}" }
  }

  word
}

// Returns the register as it is after all the steps. Each step sees what the earlier ones did, but
// only the places where datasets end up are published.
pub fn apply(was: Register, steps: [Step], today: Date) -> Register {
  claim if succeeds { result.follows_from(was) }

  var draft = copy was
  for step in steps { take_step(edit draft, step, today) }

  var now = copy was
  for id, dataset in draft.datasets {
    now.relocate(id, dataset.location, today) catch _ { panic("the draft accepted this path") }
    if dataset.notice is some(notice) { now.withdraw(id, notice) }
  }

  now
}

fn take_step(edit draft: Register, step: Step, today: Date) {
  ids = draft.datasets_within(step.path) catch absent { fail step.refused("{absent}") }
  match step.action {
    :move(to) => for id in ids {
      new_path = to + draft.datasets[id].location[step.path.size..]
      draft.relocate(id, new_path, today) catch clash { fail step.refused("{clash}") }
    }
    :withdraw(reason) => {
      if ids.all(id => draft.datasets[id].notice is not none) {
        fail step.refused("{step.path} is already withdrawn")
      }

      for id in ids {
        draft.withdraw(id, notice_text(draft.datasets[id].location, reason, today))
      }
    }
  }
}

fn Step.refused(self, reason: Str) -> Refused { Refused { line_number: @line_number, reason } }

fn notice_text(location: Str, reason: Str, today: Date) -> Text {
  "This dataset has been withdrawn.\n\nDataset: {location}\nWithdrawn: {today}\nReason: {reason}\n"
}
