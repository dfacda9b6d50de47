// A plan is a reorganization, written as a step on each line:
//
//     move health welfare/health        # a folder or a file, and its new path
//     withdraw tax/2019.csv "It named taxpayers."
//     replace crime.csv "Now kept by region." with crime/north.csv crime/south.csv
//     refer tax/2019.csv to tax/2019-v2.csv
import shlex
import system
import time { Date }
import ./notices
import ./register { Dataset, Register }
import ./tree_paths { is_covered }

pub type Action =
  | move(to: Text)
  | withdraw(reason: Text)
  | replace(reason: Text, successors: Places)
  | refer(successors: Places)

pub type Places = List<Text> where it.size > 0
pub data Step { line_number: Int, path: Text, action: Action }
pub data BadLine { line_number: Int, reason: Text }

pub BadLine is Shown {
  fn text(self) -> Text { "line {@line_number} of the plan: {@reason}" }
}

pub fn parse(text: Str) -> List<Step> {
  var steps = List<Step>()
  for index, line in text.trim_prefix("\u{feff}").lines() {
    line_number = index + 1
    words = shlex.split(line, skip_comments: true)
      else fail BadLine { line_number, reason: "a quote is left open" }
    if not words.is_empty() { steps.push(parse_step(line_number, words)) }
  }

  steps
}

fn parse_step(line_number: Int, words: [Text]) -> Step {
  match words {
    ["move", from, to] => Step {
      line_number,
      path: parse_path(line_number, from),
      action: :move(parse_path(line_number, to)),
    }
    ["withdraw", path, reason] if not reason.is_blank() => Step {
      line_number,
      path: parse_path(line_number, path),
      action: :withdraw(parse_reason(line_number, reason)),
    }
    ["replace", path, reason, "with", _, ..] if not reason.is_blank() => Step {
      line_number,
      path: parse_path(line_number, path),
      action: :replace(
        parse_reason(line_number, reason),
        words[4..].map(word => parse_path(line_number, word)),
      ),
    }
    ["refer", path, "to", _, ..] => Step {
      line_number,
      path: parse_path(line_number, path),
      action: :refer(words[3..].map(word => parse_path(line_number, word))),
    }
    else => fail BadLine {
      line_number,
      reason: `expected move FROM TO, withdraw PATH "REASON", `
        + `replace PATH "REASON" with NEW..., or refer PATH to NEW...`,
    }
  }
}

fn parse_path(line_number: Int, word: Str) -> Text {
  if not tree_paths.is_valid(word) {
    fail BadLine { line_number, reason: "can't use \"{word}\": {tree_paths.path_rule}" }
  }

  word
}

// A plan is decoded as a file name is, but its reasons go into notices, which are UTF-8.
fn parse_reason(line_number: Int, word: Str) -> Text {
  system.raw_name_bytes(word).into_text() else fail BadLine {
    line_number,
    reason: "the reason isn't UTF-8. Save the plan in that encoding",
  }
}

// Returns the register as it is after all the steps. Each step sees what the earlier ones did, but
// only the places where datasets end up are published.
pub fn apply(was: Register, steps: [Step], today: Date) -> Register {
  claim if succeeds { result.follows_from(was) }

  // Each dataset ends up where the steps send it, and is withdrawn only if one of them says so.
  claim if succeeds { is_outcome(was.datasets, steps, result.datasets) }

  // Each dataset has just the successors that the steps give it, or else those that it had.
  claim if succeeds { has_successors_after(was, steps, result) }

  // A dataset that the plan doesn't name is left alone.
  claim if succeeds {
    every id, dataset in was.datasets {
      if every step in steps { not is_covered(dataset.location, step.path) } {
        result.datasets[id] == dataset
      }
    }
  }

  // The only new paths are the places where datasets end up.
  claim if succeeds {
    every path, publication in result.paths {
      was.paths.has(path) or result.datasets[publication.dataset].location == path
    }
  }

  var draft = copy was
  for done, step in steps {
    invariant is_outcome(was.datasets, steps[..done], draft.datasets)

    // The steps so far have left alone each dataset that they don't name, and earlier successions.
    invariant every id, dataset in was.datasets {
      if every earlier in steps[..done] { not is_covered(dataset.location, earlier.path) } {
        draft.datasets[id] == dataset
      }
    }

    invariant draft.successions.starts_with(was.successions)
    invariant has_successors_after(was, steps[..done], draft)

    take_step(edit draft, step, today)
  }

  var now = copy was
  for id, dataset in draft.datasets {
    invariant now.datasets.size == was.datasets.size and now.follows_from(was)
    invariant every other in 0..now.datasets.size {
      now.datasets[other].is_like(
        if other < id { draft.datasets[other] } else { was.datasets[other] }
      )
    }

    invariant every path, publication in now.paths {
      was.paths.has(path)
        or (publication.dataset < id and now.datasets[publication.dataset].location == path)
    }

    now.relocate(id, dataset.location, today) catch _ { panic("the draft accepted this path") }
    if dataset.notice is some(notice) { now.withdraw(id, notice) }
  }

  now.copy_successors(draft)
  now
}

spec fn is_outcome(was: [Dataset], steps: [Step], now: [Dataset]) -> Bool {
  now.size == was.size and every id, dataset in was {
    becomes(
      dataset,
      now[id],
      location_after(dataset.location, steps),
      is_withdrawn_by(dataset.location, steps),
    )
  }
}

// A dataset keeps its contents and any notice that it had.
spec fn becomes(was: Dataset, now: Dataset, location: [u8], is_withdrawn: Bool) -> Bool {
  has_right_notice = if was.notice is none {
    (now.notice is not none) == is_withdrawn
  } else {
    now.notice == was.notice
  }

  now.location == location and now.sha256 == was.sha256 and has_right_notice
}

spec fn location_after(location: [u8], steps: [Step]) -> [u8] {
  last = steps.last() else return location
  last.sends(location_after(location, steps[..steps.size - 1]))
}

spec fn is_withdrawn_by(location: [u8], steps: [Step]) -> Bool {
  last = steps.last() else return false
  earlier = steps[..steps.size - 1]
  is_withdrawn_by(location, earlier) or last.withdraws(location_after(location, earlier))
}

spec fn has_successors_after(was: Register, steps: [Step], now: Register) -> Bool {
  every id in 0..was.datasets.size {
    every other in 0..was.datasets.size {
      now.has_successor(id, other) == is_successor_after(was, steps, id, other)
    }
  }
}

spec fn is_successor_after(was: Register, steps: [Step], id: Size, other: Size) -> Bool {
  require id < was.datasets.size and other < was.datasets.size

  last = steps.last() else return was.has_successor(id, other)
  earlier = steps[..steps.size - 1]
  (dataset, successor) = (was.datasets[id], was.datasets[other])
  if last.gives_successors(
    location_after(dataset.location, earlier),
    is_gone_after(dataset, earlier),
  ) {
    last.names(location_after(successor.location, steps)) and not is_gone_after(successor, steps)
  } else {
    is_successor_after(was, earlier, id, other)
  }
}

spec fn is_gone_after(dataset: Dataset, steps: [Step]) -> Bool {
  dataset.notice is not none or is_withdrawn_by(dataset.location, steps)
}

spec fn Step.names(self, location: [u8]) -> Bool {
  match @action {
    :replace(_, places) | :refer(places) => any place in places { is_covered(location, place) }
    :move(_) | :withdraw(_) => false
  }
}

spec fn Step.sends(self, location: [u8]) -> [u8] {
  if @action is :move(to) and is_covered(location, @path) {
    to + location[@path.size..]
  } else {
    location
  }
}

spec fn Step.withdraws(self, location: [u8]) -> Bool {
  @action is :withdraw(_) | :replace(_, _) and is_covered(location, @path)
}

spec fn Step.gives_successors(self, location: [u8], is_withdrawn: Bool) -> Bool {
  is_covered(location, @path)
    and (@action is :refer(_) or (@action is :replace(_, _) and not is_withdrawn))
}

fn take_step(edit draft: Register, step: Step, today: Date) {
  spec was = old draft.datasets
  claim if succeeds { draft.datasets.size == was.size }
  claim if succeeds {
    every id, dataset in was {
      becomes(
        dataset,
        draft.datasets[id],
        step.sends(dataset.location),
        step.withdraws(dataset.location),
      )
    }
  }

  claim if succeeds {
    every id, dataset in was {
      step.gives_successors(dataset.location, dataset.notice is not none)
        or draft.datasets[id].succession == dataset.succession
    }
  }

  claim if succeeds {
    every id, dataset in was {
      every other, successor in draft.datasets {
        draft.has_successor(id, other)
          == if step.gives_successors(dataset.location, dataset.notice is not none) {
            step.names(successor.location) and successor.notice is none
          } else {
            (old draft).has_successor(id, other)
          }
      }
    }
  }

  claim draft.successions.starts_with(old draft.successions)

  ids = draft.datasets_within(step.path) catch absent { fail step.bad_line("{absent}") }
  match step.action {
    :move(to) => {
      new_paths = ids.map(id => to + draft.datasets[id].location[step.path.size..])
      for done, id in ids {
        invariant every other, dataset in was {
          if ids[..done].has(other) {
            becomes(dataset, draft.datasets[other], step.sends(dataset.location), false)
              and draft.datasets[other].succession == dataset.succession
          } else {
            draft.datasets[other] == dataset
          }
        }

        draft.relocate(id, new_paths[done], today) catch clash { fail step.bad_line("{clash}") }
      }
    }
    :withdraw(reason) => withdraw(edit draft, step, ids, reason, today)
    :replace(reason, places) => {
      served = ids.filter(id => draft.datasets[id].notice is none)
      withdraw(edit draft, step, ids, reason, today)
      draft.refer(served, successors_at(draft, step, places))
    }
    :refer(places) => {
      if ids.first_where(id => draft.datasets[id].notice is none) is some(served) {
        fail step.bad_line("{draft.datasets[served].location} isn't withdrawn")
      }

      draft.refer(ids, successors_at(draft, step, places))
    }
  }
}

fn withdraw(edit draft: Register, step: Step, ids: [Size], reason: Str, today: Date) {
  spec was = old draft.datasets
  proved require every id in ids { id < draft.datasets.size }
  claim draft.datasets.size == was.size and draft.successions == old draft.successions
  claim if succeeds {
    every id, dataset in was {
      becomes(dataset, draft.datasets[id], dataset.location, ids.has(id))
        and draft.datasets[id].succession == dataset.succession
    }
  }

  if ids.all(id => draft.datasets[id].notice is not none) {
    fail step.bad_line("{step.path} is already withdrawn")
  }

  for done, id in ids {
    invariant every other, dataset in was {
      becomes(dataset, draft.datasets[other], dataset.location, ids[..done].has(other))
        and draft.datasets[other].succession == dataset.succession
    }

    draft.withdraw(id, notices.heading(draft.datasets[id].location, reason, today))
  }
}

spec fn is_served_at(dataset: Dataset, places: [Text]) -> Bool {
  dataset.notice is none and any place in places { is_covered(dataset.location, place) }
}

// The datasets at these places that aren't withdrawn. Each place has to have one.
fn successors_at(draft: Register, step: Step, places: Places) -> List<Size> {
  claim if succeeds {
    every id, dataset in draft.datasets { result.has(id) == is_served_at(dataset, places) }
  }

  var successors = Set<Size>()
  for done, place in places {
    invariant every id, dataset in draft.datasets {
      successors.has(id) == is_served_at(dataset, places[..done])
    }

    ids = draft.datasets_within(place) catch absent { fail step.bad_line("{absent}") }
    served = ids.filter(id => draft.datasets[id].notice is none)
    if served.is_empty() {
      fail step.bad_line("{place} is withdrawn, so it can't be a successor")
    }

    successors.extend(served)
  }

  successors.keys()
}

fn Step.bad_line(self, reason: Str) -> BadLine { BadLine { line_number: @line_number, reason } }
