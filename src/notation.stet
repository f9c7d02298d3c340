// The text of a recording's file, which people read and edit. README.md describes it.
import system
import unix
import ./marks { Label, Mark }
import ./order { OrderCheck }
import ./quoting { quote }
import ./recording { Cue, Ending, Link, Piece, Recording, Repeat, Sink, Step, Stream, add_step }

const first_line = "standin recording 1"

pub data SyntaxError { line_number: Int, problem: Text }

type Problem { text: Text }

pub fn write(recording: Recording) -> Text {
  var text = "{first_line}\n"
  add_line(edit text, "helper", quote(system.raw_name_bytes(recording.helper)))
  for argument in recording.arguments { add_line(edit text, "arg", pieces_text(argument)) }
  match recording.link {
    :pipes => {}
    :no_input => text.add("no input\n")
    :pty | :terminal => add_line(edit text, "via", recording.link.name)
  }

  if recording.has_merged_outputs { text.add("merged outputs\n") }
  if recording.has_unread_output { text.add("unread output\n") }
  text.add("\n")

  for at, step in recording.steps {
    continues_line = at > 0 and is_same_line(recording.steps[at - 1], step)
    match step {
      :input(:exact(bytes)) => add_bytes(edit text, "stdin", bytes, continues_line)
      :input(piece) => add_part(edit text, "stdin", piece_text(piece), continues_line)
      :more_input => add_line(edit text, "stdin", "...")
      :cue(cue) => add_line(edit text, "caller", cue_text(cue))
      :output(sink, bytes) => add_bytes(edit text, sink.name, bytes, continues_line)
      :repeat(sink, repeat) => add_part(edit text, sink.name, repeat_text(repeat), continues_line)
      :close(stream) => add_line(edit text, "close", stream.name)
    }
  }

  text + ending_text(recording.ending) + "\n"
}

fn add_line(edit text: Text, keyword: Str, rest: Str) { text.add("{keyword.pad_end(6)} {rest}\n") }

fn add_part(edit text: Text, keyword: Str, part: Str, continues_line: Bool) {
  if not continues_line { return add_line(edit text, keyword, part) }
  _ = text.pop()
  text.add(" {part}\n")
}

fn is_same_line(earlier: Step, step: Step) -> Bool {
  if earlier is :input(:exact(bytes)) | :output(_, bytes) and bytes.ends_with("\n") { return false }
  stream_of(step) is not none and stream_of(step) == stream_of(earlier)
}

fn stream_of(step: Step) -> Stream? {
  match step {
    :input(_) => :stdin
    :output(sink, _) | :repeat(sink, _) => sink
    :more_input | :cue(_) | :close(_) => none
  }
}

// Each line of the conversation gets a line of the file, so that recordings compare well.
fn add_bytes(edit text: Text, keyword: Str, bytes: [u8], continues_line: Bool) {
  var start = 0
  while start < bytes.size {
    end = if bytes[start..].find('\n') is some(at) { start + at + 1 } else { bytes.size }
    add_part(edit text, keyword, quote(bytes[start..end]), continues_line and start == 0)
    start = end
  }
}

fn piece_text(piece: Piece) -> Text {
  match piece {
    :exact(bytes) => quote(bytes)
    :mark(mark, none) => "<{mark.name}>"
    :mark(mark, some(label)) => "<{mark.name} as {label}>"
  }
}

fn repeat_text(repeat: Repeat) -> Text {
  (start, end) = repeat.part else return "<{repeat.label}>"
  "<{repeat.label} {start}..{end}>"
}

pub fn pieces_text(pieces: [Piece]) -> Text {
  if pieces.is_empty() { return quote("") }
  pieces.map(piece_text).join(" ")
}

// Writes the arguments on one line, with commas between them.
pub fn arguments_text(arguments: [List<Piece>]) -> Text {
  "[{arguments.map(argument => pieces_text(argument)).join(", ")}]"
}

pub fn cue_text(cue: Cue) -> Text {
  match cue {
    :close(stream) => "closes {stream.name}"
    :signal(signal) => "sends {recording.signal_name(signal)}"
  }
}

pub fn ending_text(ending: Ending) -> Text {
  match ending {
    :exited(code) => "exit {code}"
    :killed(signal) => "killed {recording.signal_name(signal)}"
  }
}

// What has been read of a file so far.
type Draft {
  has_first_line: Bool = false,
  helper: Text? = none,
  arguments: List<List<Piece>> = [],
  link: Link = :pipes,
  has_no_input_line: Bool = false,
  has_input_line: Bool = false,  // one that can't go with `no input`
  has_merged_outputs: Bool = false,
  has_unread_output: Bool = false,
  steps: List<Step> = [],
  ending: Ending? = none,
  order: OrderCheck = OrderCheck {},
}

pub fn parse(file: [u8]) -> Recording {
  var draft = Draft {}, line_number = 0
  for untrimmed in file.trim_end().split('\n') {
    line_number += 1
    line = untrimmed.trim()
    if line.is_empty() or line.starts_with("#") { continue }
    draft.add(line) catch e { fail SyntaxError { line_number, problem: e.text } }
  }

  helper = draft.helper else fail SyntaxError { line_number, problem: "no helper is named" }
  ending = draft.ending
    else fail SyntaxError { line_number, problem: "it doesn't end with `exit` or `killed`" }
  Recording {
    helper,
    arguments: take draft.arguments,
    link: draft.link,
    has_merged_outputs: draft.has_merged_outputs,
    has_unread_output: draft.has_unread_output,
    steps: take draft.steps,
    ending,
  }
}

fn check(holds: Bool, problem: Str) {
  if not holds { fail Problem { text: problem } }
}

fn Draft.add(edit self, line: [u8]) {
  if not @has_first_line {
    check(line == first_line.bytes, "expected `standin recording 1`")
    @has_first_line = true
    return
  }

  check(@ending is none, "nothing can follow `exit` or `killed`")
  (keyword, rest) = first_word(line.utf8() else fail Problem { text: "the line isn't UTF-8" })
  match keyword {
    "helper" => {
      check(@helper is none, "the helper is named twice")
      @helper = parse_helper(rest)
    }
    "arg" => @add_argument(rest)
    "via" => @link = parse_link(rest)
    "no" => {
      check(rest == "input", "expected `no input`")
      @has_no_input_line = true
      @link = :no_input
    }
    "merged" => {
      check(rest == "outputs", "expected `merged outputs`")
      @has_merged_outputs = true
    }
    "unread" => {
      check(rest == "output", "expected `unread output`")
      @has_unread_output = true
    }
    "stdin" if rest == "..." => @add_step(:more_input)
    "stdin" => for piece in take parse_pieces(rest) { @add_step(:input(piece)) }
    "stdout" => @add_output(:stdout, rest)
    "stderr" => @add_output(:stderr, rest)
    "caller" => @add_step(:cue(parse_cue(rest)))
    "close" => @add_step(:close(parse_stream(rest)))
    "exit" => @end(:exited(parse_exit_code(rest)))
    "killed" => @end(:killed(parse_signal(rest)))
    else => fail Problem { text: "unknown word {quote(keyword.first_bytes(40))}" }
  }

  // The lines count, and not just the steps, since `stdin ""` and `via pipes` leave no trace.
  if keyword is "via" | "stdin" or @steps.last() is some(:close(:stdin) | :cue(:close(:stdin))) {
    @has_input_line = true
  }

  check(
    not (@has_no_input_line and @has_input_line),
    "`no input` can't go with `via`, or with a line about stdin",
  )
}

fn Draft.add_step(edit self, take step: Step) {
  if @order.admit(step) is some(fault) { fail Problem { text: fault.message } }
  add_step(edit @steps, step)
}

fn Draft.end(edit self, ending: Ending) {
  if @order.fault_at_end() is some(fault) { fail Problem { text: fault.message } }
  @ending = ending
}

fn first_word(text: Str) -> (Str, Str) {
  (word, rest) = text.cut(' ')
  (word, (rest else "").trim_start())
}

// A string in quotes, or what's between < and >.
type Token = quoted(List<u8>) | bracketed(Text)

fn parse_tokens(text: Str) -> List<Token> {
  check(not text.is_empty(), "expected a string in quotes")
  var tokens = List<Token>(), rest = text.bytes
  while not rest.is_empty() {
    if rest.strip_prefix("<") is some(opened) and opened.cut('>') is (inside, some(after)) {
      tokens.push(:bracketed(inside.utf8_lossy()))
      rest = after.trim_start()
      continue
    }

    check(rest.starts_with("\""), "expected a string in quotes")
    (bytes, size) = quoting.unquote(rest) catch e {
      fail Problem { text: if e is :unclosed { "a quote isn't closed" } else { "unknown escape" } }
    }

    if not bytes.is_empty() { tokens.push(:quoted(bytes)) }
    rest = rest[size..].trim_start()
  }

  tokens
}

fn parse_pieces(text: Str) -> List<Piece> {
  parse_tokens(text).map(token => match token {
    :quoted(bytes) => Piece.exact(bytes)
    :bracketed(inside) => parse_mark(inside)
  })
}

fn parse_mark(text: Str) -> Piece {
  (name, label) = text.cut_text(" as ")
  mark = Mark.from_name(name) else {
    known = Mark.all.map(one => "<{one.name}>").join(", ")
    fail Problem { text: "expected one of the marks {known}" }
  }

  :mark(mark, if label is some(word) { parse_label(word) } else { none })
}

fn parse_label(text: Str) -> Label {
  Label.of(text) else fail Problem { text: "a label is made of letters, digits and underscores" }
}

fn Draft.add_argument(edit self, text: Str) {
  pieces = parse_pieces(text)
  for at, piece in pieces {
    if at > 0 and pieces[at - 1].is_open_ended() {
      check(piece is :exact(_), order.Fault.unended_mark.message)
    }

    @order.note_label(piece)
  }

  @arguments.push(pieces)
}

fn Draft.add_output(edit self, sink: Sink, text: Str) {
  for token in take parse_tokens(text) {
    @add_step(match take token {
      :quoted(bytes) => :output(sink, bytes)
      :bracketed(inside) => :repeat(sink, parse_repeat(inside))
    })
  }
}

fn parse_repeat(text: Str) -> Repeat {
  (label, some(range)) = text.cut(' ') else return Repeat { label: parse_label(text) }
  (from, to) = range.cut_text("..")
  if parse_size(from) is some(start) and parse_size(to else "") is some(end) and start < end {
    return Repeat { label: parse_label(label), part: (start, end) }
  }

  fail Problem { text: "expected a label, or a part of one such as <day 0..4>" }
}

fn parse_size(text: Str) -> Size? { Size.of(try text.to_u64()) }

fn parse_helper(text: Str) -> Text {
  [:quoted(name)] = parse_tokens(text) else fail Problem { text: "expected one name in quotes" }
  system.decode_file_name(name)
}

fn parse_link(text: Str) -> Link {
  if Link.from_name(text) is some(link) and link is not :no_input { return link }
  fail Problem { text: "unknown kind of connection" }
}

fn parse_cue(text: Str) -> Cue {
  match first_word(text) {
    ("closes", stream) => :close(parse_stream(stream))
    ("sends", signal) => :signal(parse_signal(signal))
    else => fail Problem { text: "expected `closes` or `sends`" }
  }
}

fn parse_stream(text: Str) -> Stream {
  Stream.from_name(text) else fail Problem { text: "expected stdin, stdout or stderr" }
}

fn parse_signal(text: Str) -> unix.SignalKind {
  recording.signal_named(text) else fail Problem { text: "expected a signal, such as SIGTERM" }
}

fn parse_exit_code(text: Str) -> u8 {
  if text.to_u64() is some(number) and u8.of(number) is some(code) { return code }
  fail Problem { text: "expected an exit status from 0 to 255" }
}
