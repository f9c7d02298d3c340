import ./folder { Saved }
import ./notation
import ./player { Player }

fn marked(lines: Str, kinds: [Kind]) -> Text {
  header = "standin recording 1\nhelper \"h\"\n"
  var recording = notation.parse(header + lines)
  mark_details(edit recording, kinds)
  notation.write(recording).trim_prefix(header).trim()
}

test "details are marked, and only those that the caller gave are repeated" {
  lines = """
    arg    "--since=2027-01-06"

    stdout "09:30:00 ready\\n"
    stdin  "2027-01-06T09:30:00\\n"
    stdout "09:30:00 to 10:00:00 on 2027-01-06\\n"
    exit 0
    """
  expect marked(lines, []) == lines
  expect marked(lines, [:date, :time]) == """
    arg    "--since=" <date as date1>

    stdout "09:30:00 ready\\n"
    stdin  <date as date1> "T" <time as time2> "\\n"
    stdout <time2> " to 10:00:00 on " <date1> "\\n"
    exit 0
    """
}

test "other kinds, and parts of longer numbers, are left alone" {
  lines = "stdin  \"09:30:00 12027-01-06 2027-01-066 2027-01-0\"\nexit 0"
  expect marked(lines, [:date, :uuid]) == lines
}

table Word   | text: Str {
  date       | "2027-01-06"
  other_date | "1999-12-31"
  time       | "09:30:00"
  digit      | "1"
  newline    | "\n"
}

test "a marked recording still replays the original conversation" (
  asked: List<Word>,
  told: List<Word>,
) {
  input = asked.map(word => word.text).join("")
  output = told.map(word => word.text).join("")
  var steps = List<Step>()
  add_step(edit steps, :input(:exact(input.bytes)))
  add_step(edit steps, :output(:stdout, output.bytes))
  var recording = Recording { helper: "h", steps, ending: :exited(0) }
  mark_details(edit recording, Kind.all)

  saved = Saved { name: "r", recording: notation.parse(notation.write(recording)) }
  var player = Player.new([saved], []), said = List<u8>()
  player.hear(input)
  while player.next_act() is some(:write(_, bytes)) { said.extend(bytes) }
  expect said == output.bytes and player.divergence is none
}
