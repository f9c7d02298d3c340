import ./folder { Saved }
import ./notation
import ./player { Player }
import ./recording { Stream }

fn marked(lines: Str, kinds: [Kind]) -> Text {
  header = "standin recording 1\nhelper \"h\"\n"
  var recording = notation.parse(header + lines)
  mark_details(edit recording, kinds)
  notation.write(recording).trim_prefix(header).trim()
}

test "details are marked, and only those that the caller gave are repeated" {
  lines = """
    arg    "--since=2027-01-06"

    stdout "09:30:00 ready\\n"
    stdin  "2027-01-06T09:30:00\\n"
    stdout "09:30:00 to 10:00:00 on 2027-01-06\\n"
    exit 0
    """
  expect marked(lines, []) == lines
  expect marked(lines, [:date, :time]) == """
    arg    "--since=" <date as date1>

    stdout "09:30:00 ready\\n"
    stdin  <date as date1> "T" <time as time2> "\\n"
    stdout <time2> " to 10:00:00 on " <date1> "\\n"
    exit 0
    """
}

test "other kinds, and parts of longer numbers, are left alone" {
  lines = "stdin  \"09:30:00 12027-01-06 2027-01-066 2027-01-0\"\nexit 0"
  expect marked(lines, [:date, :uuid]) == lines
}

const token = "123e4567-e89b-12d3-a456-426614174000"

test "a UUID that the helper said first is left as it is, but a date isn't" {
  lines = """
    stdout "{token} 2027-01-06\\n"
    stdin  "{token} 2027-01-06 00000000-1111-2222-3333-abcdefabcdef\\n"
    stdout "{token} ok\\n"
    exit 0
    """
  expect marked(lines, [:date, :uuid]) == """
    stdout "{token} 2027-01-06\\n"
    stdin  "{token} " <date as date1> " " <uuid as uuid2> "\\n"
    stdout "{token} ok\\n"
    exit 0
    """
}

test "the helper's UUID counts in another case, or next to a digit" {
  said = each(token.upper_ascii(), "7{token}", "{token}7")
  lines = "stderr \"{said}\"\nstdin  \"{token}\"\nexit 0"
  expect marked(lines, [:uuid]) == lines
}

test "a UUID is marked everywhere that the caller said it, or nowhere" {
  split = "stdin  \"{token[..9]}\"\nstdout \".\"\nstdin  \"{token[9..]}\\n\"\n"
  other = each(split, "stdin  \"7{token}\\n\"\n")
  whole = "stdin  \"{token}\\n\"\n"
  lines = each(whole + other, other + whole) + "exit 0"
  expect marked(lines, [:uuid]) == lines
}

// Marks a recording, and returns what it then says on stdout to a caller, unless that's refused.
fn replayed(take recording: Recording, argument: Text, input: Str) -> Text? {
  mark_details(edit recording, Kind.all)
  saved = Saved { name: "r", recording: notation.parse(notation.write(recording)) }
  var player = Player.new([saved], [argument]) catch _ { return none }
  var said = ""
  player.hear(input)
  while player.next_act() is some(:write(sink, bytes)) {
    if sink is :stdout { said.add(bytes.utf8_lossy()) }
  }

  if player.divergence is none { said } else { none }
}

fn recording_of(argument: Str, take steps: List<Step>) -> Recording {
  Recording { helper: "h", arguments: [[:exact(argument.bytes)]], steps, ending: :exited(0) }
}

test "a reply repeats a date that an error message interrupted" {
  steps: List<Step> = [
    step_on(:stdout, "on 2027-"),
    step_on(:stderr, "!"),
    step_on(:stdout, "01-06\n"),
  ]
  expect replayed(recording_of("2027-01-06", steps), "2031-12-25", "") == "on 2031-12-25\n"
}

table Word   | text: Str {
  date       | "2027-01-06"
  other_date | "1999-12-31"
  time       | "09:30:00"
  digit      | "1"
  newline    | "\n"
}

test "a marked recording still replays the original conversation" (
  asked: List<Word>,
  told: List<Word>,
) {
  input = asked.map(word => word.text).join("")
  output = told.map(word => word.text).join("")
  var steps = List<Step>()
  add_step(edit steps, :input(:exact(input.bytes)))
  add_step(edit steps, :output(:stdout, output.bytes))
  var recording = Recording { helper: "h", steps, ending: :exited(0) }
  mark_details(edit recording, Kind.all)

  saved = Saved { name: "r", recording: notation.parse(notation.write(recording)) }
  var player = Player.new([saved], []), said = List<u8>()
  player.hear(input)
  while player.next_act() is some(:write(_, bytes)) { said.extend(bytes) }
  expect said == output.bytes and player.divergence is none
}

type Digit = Int where 0 <= it < 3

// One side says a UUID. If it's interrupted, something comes on another stream halfway through.
// In the replay, the caller may say a new one in its place.
data Mention { stream: Stream, id: Digit, is_interrupted: Bool, is_renewed: Bool }

type Mentions = List<Mention> where it.size <= 6

fn line_for(id: Digit, is_renewed: Bool) -> Text {
  "{id}{if is_renewed { "f" } else { "0" }}{token[2..]}\n"
}

// The model: only a UUID that's the caller's own, and was always whole, may change, and it has to
// change everywhere.
fn is_used_rightly(mentions: [Mention], id: Digit) -> Bool {
  all = mentions.filter(mention => mention.id == id)
  callers = all.filter(mention => mention.stream is :stdin)
  callers.all(mention => not mention.is_renewed)
    or (all[0].stream is :stdin
      and callers.all(mention => mention.is_renewed and not mention.is_interrupted))
}

fn step_on(stream: Stream, text: Str) -> Step {
  if Sink.of(stream) is some(sink) { :output(sink, text.bytes) } else { :input(:exact(text.bytes)) }
}

test "a marked recording accepts just the callers that use each UUID rightly" (mentions: Mentions) {
  var steps = List<Step>(), input = ""
  for mention in mentions {
    line = line_for(mention.id, false)
    add_step(edit steps, step_on(mention.stream, line[..20]))
    if mention.is_interrupted {
      add_step(edit steps, step_on(if mention.stream is :stdout { :stderr } else { :stdout }, "."))
    }

    add_step(edit steps, step_on(mention.stream, line[20..]))
    if mention.stream is :stdin { input += line_for(mention.id, mention.is_renewed) }
  }

  var recording = Recording { helper: "h", steps, ending: :exited(0) }
  mark_details(edit recording, [:uuid])
  var player = Player.new([Saved { name: "r", recording }], [])
  player.hear(input)
  expect (player.divergence is none) == mentions.all(one => is_used_rightly(mentions, one.id))
}

table Change | before: Str                            | after: Str {
  date       | "2027-01-06"                           | "3918-12-25"
  time       | "09:30:00"                             | "17:45:59"
  uuid       | "123e4567-e89b-12d3-a456-426614174000" | "ffffffff-ffff-ffff-ffff-ffffffffffff"
}

type Changes = List<Change> where it.size <= 4
type ReadSize = Int where 1 <= it <= 50

// A read's worth of the text at a time, with a dot on another stream after each.
fn interrupted(stream: Stream, text: Str, size: ReadSize, other: Stream) -> List<Step> {
  var steps = List<Step>()
  for chunk in text.bytes.chunks(size) {
    steps.extend([step_on(stream, chunk.utf8_lossy()), step_on(other, ".")])
  }

  steps
}

test "a reply has the caller's details, however it was split" (changes: Changes, size: ReadSize) {
  before = changes.map(change => change.before).join(" ")
  after = changes.map(change => change.after).join(" ")
  steps = interrupted(:stdout, before, size, each(Stream.stdin, Stream.stderr))
  input = ".".repeat(steps.count(step => step is :input(_)))
  expect replayed(recording_of(before, steps), after, input) == after
}

test "an ID can't change in one place alone, however it was split" (size: ReadSize) {
  change = each(Change.date, Change.uuid)
  recording = recording_of(change.before, interrupted(:stdin, change.before, size, :stderr))
  expect replayed(recording, change.before, change.before) is not none
  expect replayed(recording, change.after, change.before) is none
  expect replayed(recording, change.before, change.after) is none
}
