// What the stand-in says when it can't go on.
import system
import ./candidate { Candidate, excerpt_bytes, first_line }
import ./folder { Saved }
import ./notation
import ./quoting { quote }
import ./recording { Cue }

const max_listed = 10

pub fn unknown_arguments(saved: [Saved], arguments: [Text]) -> Text {
  received = arguments.map(argument => quote(system.raw_name_bytes(argument))).join(", ")
  lines = saved.map(one => {
    recorded = one.recording.arguments
    at = candidate.find_misfit(recorded, arguments) else panic("no recording fits")
    "recorded: {notation.arguments_text(recorded)} ({one.name}, differs at argument {at + 1})"
  })

  "no recording has these arguments\n  received: [{received}]{listed(lines)}"
}

pub fn mixed_input(saved: [Saved]) -> Text {
  deaf = saved.filter_map(one => if one.recording.link is :no_input { one.name } else { none })
  others = saved.filter_map(one => if one.recording.link is :no_input { none } else { one.name })
  "the recordings of this call disagree about whether it has input\n"
    + "  with `no input`: {deaf.join(", ")}\n"
    + "  without it:      {others.join(", ")}"
}

pub fn wrong_input(candidates: [Candidate], unexpected: [u8]) -> Text {
  diverged(candidates, quote(first_line(unexpected)), unexpected.first())
}

pub fn wrong_cue(candidates: [Candidate], cue: Cue) -> Text {
  diverged(candidates, "caller {notation.cue_text(cue)}")
}

pub fn silence(candidates: [Candidate], time: Duration) -> Text {
  diverged(candidates, "nothing for {time}")
}

fn diverged(candidates: [Candidate], received: Str, refused: u8? = none) -> Text {
  lines = candidates.map(one => {
    why = if refused is some(byte) and one.objection(byte) is some(id) {
      ", where {id}"
    } else {
      ""
    }

    "expected: {one.expectation()} ({one.name}{why})"
  })

  "the conversation diverged {place(candidates)}\n  received: {received}{listed(lines)}"
}

pub fn ambiguity(candidates: [Candidate]) -> Text {
  lines = candidates.map(one => "reply:    {one.intention()} ({one.name})")
  "the recordings that match disagree {place(candidates)}{listed(lines)}"
}

fn place(candidates: [Candidate]) -> Text {
  // One that ignores the rest of its input stops keeping it.
  furthest = candidates.max_by(one => one.track.input.heard.size) else panic("there's a candidate")
  heard = furthest.track.input.heard[..]
  if heard.is_empty() { return "before any input" }

  line = heard.count(byte => byte == '\n') + 1
  column = heard.size - (heard.find_last('\n') else -1)
  dots = if heard.size > excerpt_bytes { "..." } else { "" }
  "at line {line}, column {column} of the input\n"
    + "  matched:  {dots}{quote(heard.last_items(excerpt_bytes))}"
}

fn listed(lines: [Text]) -> Text {
  var text = ""
  for line in lines.first_items(max_listed) { text.add("\n  {line}") }
  if lines.size > max_listed { text.add("\n  and {lines.size - max_listed} more") }
  text
}
