// What a recording holds: the helper's command line, and both sides of the conversation in order.
import unix { SignalKind }
import ./marks { Label, Mark }
import ./matcher { Symbol }

pub type Stream = stdin | stdout | stderr

// A stream that the helper writes to.
pub type Sink = Stream where it is not :stdin

// Part of an argument, or of the caller's input.
pub type Piece = exact(List<u8>) | mark(Mark, Label?)

pub spec fn symbols_of(piece: Piece) -> [Symbol] {
  match piece {
    :exact(bytes) => bytes.map(byte => Symbol.exact(byte))
    :mark(mark, _) => marks.symbols_of(mark)
  }
}

pub fn Piece.symbol_count(self) -> Size {
  claim result == symbols_of(self).size

  match self {
    :exact(bytes) => bytes.size
    :mark(mark, _) => mark.symbols().size
  }
}

pub fn Piece.symbols(self) -> List<Symbol> {
  claim result == symbols_of(self)

  match self {
    :exact(bytes) => bytes.map(byte => Symbol.exact(byte))
    :mark(mark, _) => mark.symbols()
  }
}

pub fn Piece.is_open_ended(self) -> Bool { self is :mark(mark, _) and mark.is_open_ended() }

// Something that the caller does, apart from writing.
pub type Cue = close(Stream) | signal(SignalKind)

// What the latest mark with a label matched, or the part of that between two positions.
pub data Repeat { label: Label, part: (Size, Size)? = none }
  where part is none or (part is some((start, end)) and start < end)

pub fn Repeat.bytes_from(self, detail: [u8]) -> List<u8> {
  (start, end) = @part else return detail
  ahead = detail.first_items(end)
  ahead[min(start, ahead.size)..]
}

pub type Step =
  | input(Piece)
  | more_input  // The caller had more to say when the helper stopped listening.
  | cue(Cue)
  | output(Sink, List<u8>)
  | repeat(Sink, Repeat)
  | close(Stream)  // The helper closes a stream, and keeps running.

pub type Ending = exited(u8) | killed(SignalKind)

// How the helper was connected.
pub type Link =
  | pipes
  | no_input  // It had pipes, but its input was empty, and the caller's was left alone.
  | pty       // It had a pseudo-terminal, but the caller used plain streams.
  | terminal  // It had a pseudo-terminal, which stood for the caller's own.

pub data Recording {
  helper: Text,  // The helper's file name, without its folder.
  arguments: List<List<Piece>> = [],
  link: Link = :pipes,
  has_merged_outputs: Bool = false,  // They shared a pipe, so the errors are part of stdout.
  has_unread_output: Bool = false,   // The caller read the last of it only after the exit, if ever.
  steps: List<Step> = [],
  ending: Ending,
}

// Adds a step, joining it to the last one if they are bytes of the same stream. So a recording
// doesn't depend on how reads happened to split them.
pub fn add_step(edit steps: List<Step>, take step: Step) {
  if step is :input(:exact(bytes)) {
    if bytes.is_empty() { return }
    if edit steps.last() is some(:input(:exact(earlier))) { return earlier.extend(bytes) }
  }

  if step is :output(sink, bytes) {
    if bytes.is_empty() { return }
    if edit steps.last() is some(:output(earlier_sink, earlier)) and earlier_sink == sink {
      return earlier.extend(bytes)
    }
  }

  steps.push(step)
}

pub fn signal_name(signal: SignalKind) -> Text { "SIG{signal.name.upper_ascii()}" }

pub fn signal_named(name: Str) -> SignalKind? {
  SignalKind.from_name((try name.strip_prefix("SIG")).lower_ascii())
}

test "bytes are joined only to the step before, and only on the same stream" {
  var steps = List<Step>()
  for text in ["a", "", "b"] { add_step(edit steps, :input(:exact(text.bytes))) }
  for text in ["c", "d"] { add_step(edit steps, :output(:stdout, text.bytes)) }
  add_step(edit steps, :output(:stderr, "e".bytes))
  add_step(edit steps, :input(:exact("f".bytes)))
  expect steps == [
    :input(:exact("ab".bytes)),
    :output(:stdout, "cd".bytes),
    :output(:stderr, "e".bytes),
    :input(:exact("f".bytes)),
  ]
}
