// The text of a recording's file, which people read and edit. README.md describes it.
import system
import unix
import ./marks { Mark }
import ./order { OrderCheck }
import ./quoting { quote }
import ./recording { Cue, Ending, Link, Piece, Recording, Sink, Step, Stream, add_step }

const first_line = "standin recording 1"

pub data SyntaxError { line_number: Int, problem: Text }

type Problem { text: Text }

pub fn write(recording: Recording) -> Text {
  var text = "{first_line}\n"
  add_line(edit text, "helper", quote(system.raw_name_bytes(recording.helper)))
  for argument in recording.arguments { add_line(edit text, "arg", pieces_text(argument)) }
  if recording.link is not :pipes { add_line(edit text, "via", recording.link.name) }
  text.add("\n")

  for at, step in recording.steps {
    match step {
      :input(piece) => {
        continues_line =
          at > 0 and recording.steps[at - 1] is :input(before) and not ends_line(before)
        add_piece(edit text, "stdin", piece, continues_line)
      }
      :more_input => add_line(edit text, "stdin", "...")
      :cue(cue) => add_line(edit text, "caller", cue_text(cue))
      :output(sink, bytes) => add_bytes(edit text, sink.name, bytes, false)
      :close(stream) => add_line(edit text, "close", stream.name)
    }
  }

  text + ending_text(recording.ending) + "\n"
}

fn add_line(edit text: Text, keyword: Str, rest: Str) { text.add("{keyword.pad_end(6)} {rest}\n") }

fn add_part(edit text: Text, keyword: Str, part: Str, continues_line: Bool) {
  if not continues_line { return add_line(edit text, keyword, part) }
  _ = text.pop()
  text.add(" {part}\n")
}

fn ends_line(piece: Piece) -> Bool { piece is :exact(bytes) and bytes.ends_with("\n") }

fn add_piece(edit text: Text, keyword: Str, piece: Piece, continues_line: Bool) {
  match piece {
    :exact(bytes) => add_bytes(edit text, keyword, bytes, continues_line)
    :mark(_) => add_part(edit text, keyword, piece_text(piece), continues_line)
  }
}

// Each line of the conversation gets a line of the file, so that recordings compare well.
fn add_bytes(edit text: Text, keyword: Str, bytes: [u8], continues_line: Bool) {
  var start = 0
  while start < bytes.size {
    end = if bytes[start..].find('\n') is some(at) { start + at + 1 } else { bytes.size }
    add_part(edit text, keyword, quote(bytes[start..end]), continues_line and start == 0)
    start = end
  }
}

fn piece_text(piece: Piece) -> Text {
  match piece {
    :exact(bytes) => quote(bytes)
    :mark(mark) => "<{mark.name}>"
  }
}

pub fn pieces_text(pieces: [Piece]) -> Text {
  if pieces.is_empty() { return quote("") }
  pieces.map(piece_text).join(" ")
}

// Writes the arguments on one line, with commas between them.
pub fn arguments_text(arguments: [List<Piece>]) -> Text {
  "[{arguments.map(argument => pieces_text(argument)).join(", ")}]"
}

pub fn cue_text(cue: Cue) -> Text {
  match cue {
    :close(stream) => "closes {stream.name}"
    :signal(signal) => "sends {recording.signal_name(signal)}"
  }
}

pub fn ending_text(ending: Ending) -> Text {
  match ending {
    :exited(code) => "exit {code}"
    :killed(signal) => "killed {recording.signal_name(signal)}"
  }
}

// What has been read of a file so far.
type Draft {
  has_first_line: Bool = false,
  helper: Text? = none,
  arguments: List<List<Piece>> = [],
  link: Link = :pipes,
  steps: List<Step> = [],
  ending: Ending? = none,
  order: OrderCheck = OrderCheck {},
}

pub fn parse(file: [u8]) -> Recording {
  var draft = Draft {}, line_number = 0
  for untrimmed in file.trim_end().split('\n') {
    line_number += 1
    line = untrimmed.trim()
    if line.is_empty() or line.starts_with("#") { continue }
    draft.add(line) catch e { fail SyntaxError { line_number, problem: e.text } }
  }

  helper = draft.helper else fail SyntaxError { line_number, problem: "no helper is named" }
  ending = draft.ending
    else fail SyntaxError { line_number, problem: "it doesn't end with `exit` or `killed`" }
  Recording {
    helper,
    arguments: take draft.arguments,
    link: draft.link,
    steps: take draft.steps,
    ending,
  }
}

fn check(holds: Bool, problem: Str) {
  if not holds { fail Problem { text: problem } }
}

fn Draft.add(edit self, line: [u8]) {
  if not @has_first_line {
    check(line == first_line.bytes, "expected `standin recording 1`")
    @has_first_line = true
    return
  }

  check(@ending is none, "nothing can follow `exit` or `killed`")
  (keyword, rest) = first_word(line.utf8() else fail Problem { text: "the line isn't UTF-8" })
  match keyword {
    "helper" => {
      check(@helper is none, "the helper is named twice")
      @helper = system.decode_file_name(parse_bytes(rest))
    }
    "arg" => @arguments.push(parse_argument(rest))
    "via" => @link = Link.from_name(rest) else fail Problem { text: "unknown kind of connection" }
    "stdin" if rest == "..." => @add_step(:more_input)
    "stdin" => for piece in take parse_pieces(rest) { @add_step(:input(piece)) }
    "stdout" => @add_step(:output(:stdout, parse_bytes(rest)))
    "stderr" => @add_step(:output(:stderr, parse_bytes(rest)))
    "caller" => @add_step(:cue(parse_cue(rest)))
    "close" => @add_step(:close(parse_stream(rest)))
    "exit" => @end(:exited(parse_exit_code(rest)))
    "killed" => @end(:killed(parse_signal(rest)))
    else => fail Problem { text: "unknown word {quote(keyword.first_bytes(40))}" }
  }
}

fn Draft.add_step(edit self, take step: Step) {
  if @order.admit(step) is some(fault) { fail Problem { text: fault.message } }
  add_step(edit @steps, step)
}

fn Draft.end(edit self, ending: Ending) {
  if @order.fault_at_end() is some(fault) { fail Problem { text: fault.message } }
  @ending = ending
}

fn first_word(text: Str) -> (Str, Str) {
  (word, rest) = text.cut(' ')
  (word, (rest else "").trim_start())
}

fn parse_pieces(text: Str) -> List<Piece> {
  check(not text.is_empty(), "expected a string in quotes")
  var pieces = List<Piece>(), rest = text.bytes
  while not rest.is_empty() {
    if rest.strip_prefix("<") is some(opened) and opened.cut('>') is (inside, some(after)) {
      pieces.push(parse_mark(inside.utf8_lossy()))
      rest = after.trim_start()
      continue
    }

    check(rest.starts_with("\""), "expected a string in quotes")
    (bytes, size) = quoting.unquote(rest) catch e {
      fail Problem { text: if e is :unclosed { "a quote isn't closed" } else { "unknown escape" } }
    }

    if not bytes.is_empty() { pieces.push(:exact(bytes)) }
    rest = rest[size..].trim_start()
  }

  pieces
}

fn parse_mark(name: Str) -> Piece {
  known = Mark.all.map(mark => "<{mark.name}>").join(", ")
  :mark(Mark.from_name(name) else fail Problem { text: "expected one of the marks {known}" })
}

fn parse_argument(text: Str) -> List<Piece> {
  pieces = parse_pieces(text)
  for at in 1..pieces.size {
    if pieces[at - 1].is_open_ended() {
      check(pieces[at] is :exact(_), order.Fault.unended_mark.message)
    }
  }

  pieces
}

fn parse_bytes(text: Str) -> List<u8> {
  var all = List<u8>()
  for piece in parse_pieces(text) {
    :exact(bytes) = piece else fail Problem { text: "only arguments and stdin can have marks" }
    all.extend(bytes)
  }

  all
}

fn parse_cue(text: Str) -> Cue {
  match first_word(text) {
    ("closes", stream) => :close(parse_stream(stream))
    ("sends", signal) => :signal(parse_signal(signal))
    else => fail Problem { text: "expected `closes` or `sends`" }
  }
}

fn parse_stream(text: Str) -> Stream {
  Stream.from_name(text) else fail Problem { text: "expected stdin, stdout or stderr" }
}

fn parse_signal(text: Str) -> unix.SignalKind {
  recording.signal_named(text) else fail Problem { text: "expected a signal, such as SIGTERM" }
}

fn parse_exit_code(text: Str) -> u8 {
  if text.to_u64() is some(number) and u8.of(number) is some(code) { return code }
  fail Problem { text: "expected an exit status from 0 to 255" }
}
