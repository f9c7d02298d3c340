import ./notation
import ./recording { Recording, Step }

// Each recording is given as its lines, with semicolons between them. They're named 1, 2 and so on.
fn player_of(
  recordings: [Str],
  arguments: [Text] = [],
  has_terminal: Bool = false,
  has_merged_outputs: Bool = false,
) -> Player {
  var saved = List<Saved>()
  for at, lines in recordings {
    text = "standin recording 1\nhelper \"h\"\n" + lines.replace("; ", "\n")
    saved.push(Saved { name: "{at + 1}", recording: notation.parse(text) })
  }

  Player.new(saved, arguments, has_terminal, has_merged_outputs)
}

// Returns all that's due: output as it is, and anything else in brackets.
fn Player.said(edit self) -> Text {
  var text = ""
  while @next_act() is some(act) {
    match act {
      :write(_, bytes) => text.add(bytes.utf8_lossy())
      :close(stream) => text.add("[close {stream.name}]")
      :end(ending) => text.add("[{notation.ending_text(ending)}]")
    }
  }

  text
}

fn Player.answer(edit self, input: Str) -> Text {
  @hear(input)
  @said()
}

fn Player.answer_silence(edit self) -> Text {
  @settle()
  @said()
}

const adding = `stdout "> "; stdin "hi\n"; stdout "> "; stdin "add\n"; stdout "3"; exit 0`
const asking = `stdout "> "; stdin "hi\n"; stdout "> "; stdin "ask\n"; stderr "no"; exit 1`

test "the arguments choose a recording" {
  recordings = [`arg "a"; stdout "A"; exit 0`, `arg "b" <number>; stdout "B"; exit 2`]
  var player = player_of(recordings, ["b17"])
  expect player.said() == "B[exit 2]"
  expect player_of(recordings, ["a", "b"]) fails Failure {
    message: """
      no recording has these arguments
        received: ["a", "b"]
        recorded: ["a"] (1, differs at argument 2)
        recorded: ["b" <number>] (2, differs at argument 1)
      """,
    ..,
  }
}

test "the input chooses a recording, and what they share is played meanwhile" {
  var player = player_of([adding, asking])
  expect player.said() == "> " and player.answer("hi") == "" and player.answer("\n") == "> "
  expect not player.is_undecided()
  expect player.answer("ask\n") == "no[exit 1]"
}

test "a divergence is shown, after the replies that were due before it" {
  var player = player_of([adding, asking])
  expect player.answer("hi\nabs\nadd\n") == "> > "
  expect player.divergence == """
    the conversation diverged at line 2, column 2 of the input
      matched:  "hi\\na"
      received: "bs\\n"
      expected: "dd\\n" (1)
      expected: "sk\\n" (2)
    """
  expect player.answer("dd\n") == ""
}

test "a closing doesn't hold back a reply that was due before a divergence" {
  var player = player_of([`close stderr; stdin "a"; stdout "A"; stdin "b"; exit 0`])
  expect player.answer("ax") == "A" and player.divergence is not none
}

test "too much input, or too little, is a divergence" {
  var long = player_of([adding]), short = player_of([adding])
  expect long.answer("hi\nadd\nmore") == "> > 3"
  expect long.divergence is some(extra) and extra.ends_with("expected: nothing more (1)")
  short.hear("hi\nadd")
  short.notice(:close(:stdin))
  expect short.said() == "> > "
  expect short.divergence is some(cut) and cut.contains("received: caller closes stdin")
}

test "a reply is held back while a longer input might be on its way" {
  recordings = [`stdin "a"; stdout "short"; exit 0`, `stdin "ab"; stdout "long"; exit 0`]
  var patient = player_of(recordings), silent = player_of(recordings)
  expect patient.answer("a") == "" and patient.is_undecided()
  expect patient.answer("b") == "long[exit 0]"
  expect silent.answer("a") == "" and silent.answer_silence() == "short[exit 0]"
}

test "recordings that answer the same input differently aren't guessed between" {
  var player = player_of([`stdin "a"; stdout "x"; exit 0`, `stdin "a"; stdout "y"; exit 0`])
  expect player.answer("a") == "" and player.answer_silence() == ""
  expect player.divergence == """
    the recordings that match disagree at line 1, column 2 of the input
      matched:  "a"
      reply:    stdout "x" (1)
      reply:    stdout "y" (2)
    """

  var ends = player_of(["exit 0", "exit 1"])
  expect ends.answer_silence() == "" and ends.divergence is not none
}

test "recordings agree if only their streams' interleaving differs" {
  var player = player_of([
    `stdout "a"; stderr "b"; stdout "c"; close stdout; exit 0`,
    `stderr "b"; stdout "ac"; exit 0`,
  ])
  expect player.said() == "abc[close stdout][exit 0]"
}

test "a signal has to be in the recording, and in its place" {
  lines = `stdin "a"; caller sends SIGTERM; stdout "bye"; killed SIGTERM`
  var right = player_of([lines]), early = player_of([lines]), other = player_of([lines])
  expect right.answer("a") == ""
  right.notice(:signal(:term))
  expect right.said() == "bye[killed SIGTERM]"

  early.notice(:signal(:term))
  expect early.divergence is none and early.answer_silence() == "" and early.divergence is not none
  other.notice(:signal(:int))
  expect other.divergence is some(report) and report.contains("received: caller sends SIGINT")
}

test "the end of input can't be early if the helper had stopped listening" {
  deaf = each(`caller sends SIGTERM; stdin ...`, `close stdin; caller sends SIGTERM`)
  var player = player_of([`stdin "a"; ` + deaf + "; killed SIGTERM"])
  var listening = player_of([`stdin "a"; caller sends SIGTERM; killed SIGTERM`])
  player.hear("a")
  player.notice(:close(:stdin))
  _ = player.said()
  expect player.answer_silence() == "" and player.divergence is none
  player.notice(:signal(:term))
  expect player.said() == "[killed SIGTERM]"

  listening.hear("a")
  listening.notice(:close(:stdin))
  expect listening.answer_silence() == "" and listening.divergence is not none
}

test "a terminal's recording is for a terminal, where Enter is either CR or LF" {
  typed = `via terminal; stdin "a\r"; stdout "typed"; exit 0`
  piped = `stdin "a\r"; stdout "piped"; exit 0`
  var person = player_of([typed, piped], has_terminal: true), script = player_of([typed, piped])
  expect person.answer(each("a\r", "a\n")) == "typed[exit 0]"
  expect script.answer("a\n") == "" and script.divergence is not none
  expect player_of([typed]) fails Failure { .. }
}

test "a recording with merged outputs is only for a caller that merges them" {
  merged = `merged outputs; stdout "ab"; exit 0`
  apart = `stderr "b"; stdout "a"; exit 0`
  var both = player_of([merged, apart], has_merged_outputs: true)
  var older = player_of([apart], has_merged_outputs: true), plain = player_of([merged, apart])
  expect both.said() == "ab[exit 0]"
  expect older.said() == "ba[exit 0]" and plain.said() == "ba[exit 0]"
  expect player_of([merged]) fails Failure { .. }
}

test "the recordings that a replay starts with have to agree about `no input`" {
  deaf = "no input; exit 0"
  expect player_of([deaf, "exit 0", deaf], has_terminal: each(false, true)) fails Failure {
    message: """
      the recordings of this call disagree about whether it has input
        with `no input`: 1, 3
        without it:      2
      """,
    ..,
  }

  expect not player_of([deaf, `arg "a"; exit 0`], has_terminal: each(false, true)).has_input
  expect player_of([deaf, `arg "a"; exit 0`], ["a"]).has_input
  expect not player_of([deaf, "via terminal; exit 0"]).has_input
  expect player_of([deaf, "via terminal; exit 0"], has_terminal: true).has_input
}

test "a reply repeats the details that this caller gave" {
  lines =
    `arg <word as host> ":" <number as port>; stdin "#" <number as id> "\n"; stdout <id> "@" <port>`
      + `; stdin <text as id>; caller closes stdin; stdout <host> <id>; exit 0`
  var player = player_of([lines], ["db:5432"])
  expect player.answer("#12") == "" and player.answer("34\nto") == "1234@5432"
  expect player.answer(" do") == ""
  player.notice(:close(:stdin))
  expect player.said() == "dbto do[exit 0]"
}

test "a reply repeats a part of a detail, as far as that goes" {
  var player = player_of([`arg <word as w>; stdout <w 1..3> <w 3..9> <w 7..9>; exit 0`], ["abcde"])
  expect player.said() == "bcde[exit 0]"
}

const first_id = "22222222-2222-2222-2222-222222222222"
const second_id = "33333333-3333-3333-3333-333333333333"
const storing = `stdin "put " <uuid as a> "\n"; stdout "stored\n"`
const finding = storing + `; stdin "has " <uuid as a> "\n"; stdout "yes\n"; exit 0`
const missing = storing + `; stdin "has " <uuid as b> "\n"; stdout "no\n"; exit 0`

test "a caller that changes its ID doesn't get the reply" {
  var player = player_of([finding])
  expect player.answer("put {first_id}\nhas {second_id}\n") == "stored\n"
  expect player.divergence == """
    the conversation diverged at line 2, column 5 of the input
      matched:  "put {first_id}\\nhas "
      received: "{second_id}\\n"
      expected: <uuid as a> "\\n" (1, where a is "{first_id}")
    """
}

test "a caller that reuses an ID for something else doesn't get the reply" {
  var player = player_of([missing])
  expect player.answer("put {first_id}\nhas {first_id}\n") == "stored\n"
  expect player.divergence is some(report)
    and report.starts_with("the conversation diverged at line 2, column 40 of the input")
    and report.ends_with("expected: <uuid as b> \"\\n\" (1, where a is \"{first_id}\")")
}

test "the IDs choose a recording" {
  var same = player_of([finding, missing]), other = player_of([finding, missing])
  expect same.answer("put {second_id}\nhas {second_id}\n") == "stored\nyes\n[exit 0]"
  expect other.answer("put {second_id}\nhas {first_id}\n") == "stored\nno\n[exit 0]"
}

test "a date with one label is the same in each argument" {
  lines = `arg <date as date1>; arg <date as date1>; stdout <date1> " " <date1>; exit 0`
  var player = player_of([lines], ["2028-01-01", "2028-01-01"])
  expect player.said() == "2028-01-01 2028-01-01[exit 0]"
  expect player_of([lines], ["2028-01-01", "2029-02-02"]) fails Failure {
    message: """
      no recording has these arguments
        received: ["2028-01-01", "2029-02-02"]
        recorded: [<date as date1>, <date as date1>] (1, differs at argument 2)
      """,
    ..,
  }
}

test "a time with one label may move on" {
  turn = `stdin <time as t> "\n"; stdout "at " <t> "\n"`
  var player = player_of(["{turn}; {turn}; exit 0"])
  expect player.answer("09:30:00\n09:30:01\n") == "at 09:30:00\nat 09:30:01\n[exit 0]"
}

// A tiny alphabet makes generated recordings overlap.
table Turn | is_input: Bool | byte: u8 {
  hear_a   | true           | 'a'
  hear_b   | true           | 'b'
  say_x    | false          | 'x'
  say_y    | false          | 'y'
}

type Turns = List<Turn> where it.size <= 6

fn input_in(turns: [Turn]) -> List<u8> { turns.filter(t => t.is_input).map(t => t.byte) }

// The model: what a recording allows to be said to this input, or none if the input isn't its own.
fn allowed(turns: [Turn], input: [u8]) -> Text? {
  if not input_in(turns).starts_with(input) { return none }
  var text = "", heard = 0
  for turn in turns {
    if not turn.is_input {
      text.push(turn.byte)
    } else if heard == input.size {
      return text
    } else {
      heard += 1
    }
  }

  text + "[exit 0]"
}

fn generated_player(recordings: [Turns]) -> Player {
  saved = recordings.map(turns => {
    var steps = List<Step>()
    for turn in turns {
      step: Step = if turn.is_input {
        :input(:exact([turn.byte]))
      } else {
        :output(:stdout, [turn.byte])
      }

      recording.add_step(edit steps, step)
    }

    Saved { name: "r", recording: Recording { helper: "h", steps, ending: :exited(0) } }
  })

  Player.new(saved, [])
}

test "all that's said is due in one recording, wherever the caller pauses" (
  first: Turns,
  others: [Turns; 2],
  calls: List<Turn>,
) {
  recordings = [first, others[0], others[1]]
  var player = generated_player(recordings), input = List<u8>(), said = player.said()
  for call in calls {
    if call.is_input {
      input.push(call.byte)
      said += player.answer([call.byte].utf8_lossy())
    } else {
      said += player.answer_silence()
    }

    if player.divergence is not none { return }
    expect recordings.any(turns => allowed(turns, input) is some(all) and all.starts_with(said))
    if said.ends_with("]") { return }
  }
}

test "with one recording, each reply comes exactly when it's due" (turns: Turns, calls: Turns) {
  sent = input_in(each(turns, calls))
  size = each(1..4)
  var player = generated_player([turns]), input = List<u8>(), said = player.said()
  for chunk in sent.chunks(size) {
    input.extend(chunk)
    said += player.answer(chunk.utf8_lossy())
    expected = allowed(turns, input)
    expect (player.divergence is none) == (expected is not none)
    if expected is some(all) { expect said == all }
  }
}

// A model of the rules for labels. Each kind has values that differ at the start and at the end.
table Kind | values: [Str; 3] {
  uuid
    | [
      "aaaaaaaa-0000-0000-0000-00000000000a",
      "Aaaaaaaa-0000-0000-0000-00000000000a",
      "aaaaaaaa-0000-0000-0000-00000000000b",
    ]
  date     | ["2027-01-06", "1027-01-06", "2027-01-07"]
  time     | ["09:30:00", "19:30:00", "09:30:01"]
}

table Name  | suffix: Str {
  a         | " as a"
  b         | " as b"
  unlabeled | ""
}

type Pick = Int where 0 <= it < 3

// A detail that the caller gives, with the label that each of two recordings has for it.
data Use { kind: Kind, pick: Pick, names: [Name; 2] }

type Uses = List<Use> where it.size <= 6

fn Use.value(self) -> Str { @kind.values[@pick] }

fn can_both_be(earlier: Use, later: Use, which: Int) -> Bool {
  names = [earlier.names[which], later.names[which]]
  if earlier.kind != later.kind or names.has(:unlabeled) { return true }
  match later.kind {
    :uuid => (names[0] == names[1]) == (earlier.pick == later.pick)
    :date => names[0] != names[1] or earlier.pick == later.pick
    :time => true
  }
}

// Returns how many of the details a recording accepts.
fn accepted(uses: [Use], which: Int) -> Int {
  for at, later in uses {
    if not uses[..at].all(earlier => can_both_be(earlier, later, which)) { return at }
  }

  uses.size
}

// Each detail in the input has a line of its own, and is answered as soon as it's whole.
fn recording_of(uses: [Use], argument_count: Int, which: Int) -> Text {
  var lines = ""
  for at, use in uses {
    mark = "<number> \":\" <{use.kind.name}{use.names[which].suffix}>"
    lines += if at < argument_count {
      "arg {mark}; "
    } else {
      "stdin {mark}; stdout \".\"; stdin \"\\n\"; "
    }
  }

  lines + "exit {which}"
}

// Returns the line and the column that a report names.
fn place_in(report: Str) -> (Int, Int)? {
  words = (try report.strip_prefix("the conversation diverged at line ")).words().list()
  (try words[0].trim_suffix(",").to_int(), try words[2].to_int())
}

test "only details that fit their labels are answered, however they're split" (drawn: Uses) {
  // With every kind in the draw, few would clash.
  uses = if each(false, true) { drawn.map(use => Use { ..use, kind: :uuid }) } else { copy drawn }
  argument_count = min(each(0, 1, 3), uses.size)
  recordings = [0, 1].map(which => recording_of(uses, argument_count, which))
  words = uses.map(use => "123:{use.value()}")
  arguments = words[..argument_count]
  furthest = max(accepted(uses, 0), accepted(uses, 1))
  if furthest < argument_count {
    expect player_of([recordings[0], recordings[1]], arguments) fails Failure { .. }
    return
  }

  input = words[argument_count..].map(word => word + "\n").join("")
  replies = ".".repeat(furthest - argument_count)
  for size in [1, 7, 1000] {
    var player = player_of([recordings[0], recordings[1]], arguments), said = player.said()
    for chunk in input.bytes.chunks(size) { said += player.answer(chunk.utf8_lossy()) }

    if furthest < uses.size {
      expect said == replies
      (line, column) = place_in(player.divergence else "") else panic("no divergence is shown")
      expect line == furthest - argument_count + 1 and "123:".size < column <= words[furthest].size
    } else {
      // If both recordings are left, they disagree about the ending.
      left = [0, 1].filter(which => accepted(uses, which) == uses.size)
      expect said == if left is [only] { replies + "[exit {only}]" } else { replies }
      expect player.divergence is none
    }
  }
}
