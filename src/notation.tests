const sample = """
  standin recording 1
  helper "calc"
  arg    "--base=10"
  arg    ""

  stdout "> "
  stdin  "1 +\\n"
  stdin  "2\\n"
  stderr "\\xff\\n"
  caller closes stdin
  close  stdout
  caller sends SIGINT
  killed SIGSEGV

  """

test "a file reads as its steps, and is written back the same" {
  parsed = parse(sample)
  expect parsed == Recording {
    helper: "calc",
    arguments: [[:exact("--base=10".bytes)], []],
    steps: [
      :output(:stdout, "> ".bytes),
      :input(:exact("1 +\n2\n".bytes)),
      :output(:stderr, [0xff, '\n']),
      :cue(:close(:stdin)),
      :close(:stdout),
      :cue(:signal(:int)),
    ],
    ending: :killed(:segv),
  }

  expect write(parsed) == sample
}

test "comments, indentation and CR LF are ignored" {
  expect parse("# A note.\n" + sample.replace("\n", "\r\n  ")) == parse(sample)
}

fn is_about_input(step: Step) -> Bool {
  step is :input(_) | :more_input | :close(:stdin) | :cue(:close(:stdin))
}

test "any conversation reads back" (steps: List<Step>, link: Link, ending: Ending) {
  var joined = List<Step>(), order = OrderCheck {}
  for step in steps + [:input(:exact("\n".bytes))] {
    if link is :no_input and is_about_input(step) { continue }
    if order.admit(step) is none { add_step(edit joined, step) }
  }

  has_unread_output = each(false, true)
  has_merged_outputs = each(false, true)
  original = Recording {
    helper: "h",
    link,
    has_merged_outputs,
    has_unread_output,
    steps: joined,
    ending,
  }

  expect parse(write(original)) == original
}

test "a file that's cut short is refused" {
  expect parse(sample[..each(0..sample.size - 1)]) fails SyntaxError { .. }
}

test "a damaged file doesn't cause a panic" (position: u16, byte: u8) {
  var file = copy sample.bytes
  file[Int(position) % file.size] = byte
  _ = parse(file) catch _ { return }
}

// Returns why a file with these lines after its header is refused.
fn problem_with(lines: Str) -> Text {
  _ = parse("standin recording 1\nhelper \"h\"\n{lines}") catch e {
    return "{e.line_number}: {e.problem}"
  }

  "no problem"
}

test "a mistake is reported with its line" {
  expect problem_with("exit 256") == "3: expected an exit status from 0 to 255"
  expect problem_with("exit 0\nexit 1") == "4: nothing can follow `exit` or `killed`"
  expect problem_with("stdin hello") == "3: expected a string in quotes"
  expect problem_with("\nstdout \"a") == "4: a quote isn't closed"
  expect problem_with("say \"a\"") == "3: unknown word \"say\""
  expect problem_with("killed TERM") == "3: expected a signal, such as SIGTERM"
}

test "marks stay on the line that they're part of" {
  text = """
    standin recording 1
    helper "h"
    arg    "--day=" <date>

    stdin  <time> " get " <word> "\\n"
    stdin  <number>
    caller closes stdin
    exit 0

    """
  expect parse(text).arguments == [[:exact("--day=".bytes), :mark(:date, none)]]
  expect write(parse(text)) == text
}

test "steps that can't be played are refused" {
  unended = order.Fault.unended_mark.message
  expect problem_with("stdin <word>\nstdout \"a\"") == "4: {unended}"
  expect problem_with("stdin <word>\nstdin \"\"\nexit 0") == "5: {unended}"
  expect problem_with("{each("arg", "stdin")} <word> <date>") == "3: {unended}"
  expect problem_with("caller closes stdin\nstdin \"a\"") == "4: that stream is already closed"
  expect problem_with("close stderr\nstderr \"a\"") == "4: that stream is already closed"
  expect problem_with("stdin <day>").starts_with("3: expected one of the marks <date>, ")
}

test "`no input` goes after the arguments, and rules out each line about input" {
  text = "standin recording 1\nhelper \"h\"\narg    \"a\"\nno input\n\nclose  stdout\nexit 0\n"
  expect parse(text).link == :no_input and write(parse(text)) == text
  expect problem_with("no output") == "3: expected `no input`"
  expect problem_with("via no_input") == "3: unknown kind of connection"

  line = each(
    "via pipes",
    "via pty",
    "via terminal",
    `stdin "a"`,
    `stdin ""`,
    "stdin <date>",
    "stdin ...",
    "close stdin",
    "caller closes stdin",
  )
  expect problem_with(each("no input\n{line}", "{line}\nno input"))
    == "4: `no input` can't go with `via`, or with a line about stdin"
}

test "a reply can repeat a labeled mark, but only one above it" {
  text = """
    standin recording 1
    helper "h"
    arg    <date as day>

    stdin  <number as id> "\\n"
    stdout <id> " on " <day> "\\n"
    stderr <id> <day 0..4>
    exit 0

    """
  expect write(parse(text)) == text
  expect problem_with("stdout <id>\nstdin <date as id>") == "3: no mark above has that label"
  expect problem_with("arg <date as a>\nstdout <a {each("b", "4", "4..", "4..4", "-1..4")}>")
    == "4: expected a label, or a part of one such as <day 0..4>"
  expect problem_with("stdin <date as a b>")
    == "3: a label is made of letters, digits and underscores"
}
