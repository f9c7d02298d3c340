// A recording that fits the conversation so far.
import system
import ./folder { Saved }
import ./ids { Ids, Name }
import ./marks { Label }
import ./matcher { Matcher }
import ./notation
import ./owed { Act, Owed, written }
import ./quoting
import ./recording { Cue, Ending, Piece, Sink, Step }
import ./slots { Slot }
import ./track { Track }

// How much of a long line a report shows.
pub const excerpt_bytes = 60

pub type Candidate {
  pub readonly name: Text,
  pub readonly track: Track,
  pub readonly owed: Owed,
  pub readonly ending: Ending,
  has_ended: Bool = false,
  details: Map<Label, Detail>,
  ids: Ids,
  slots: List<Slot>,   // the IDs in the input
  admitted: Size = 0,  // how many of those have arrived in full
  // The steps that the track has passed, with the bytes that were written in place of each repeat.
  pub readonly released: ProofOnly<List<Step>> = proof_only([]),
  pub readonly crossed_off: ProofOnly<List<Act>> = proof_only([]),
  pub readonly taken: ProofOnly<List<u8>> = proof_only([]),  // all the input that agreed with it
}
  claim @track.has_heard(@taken)
  claim every method { @track.steps == old @track.steps and @ending == old @ending }
  claim @released.size == @track.passed and fill_in(@released, @track.steps)
  // Each released byte is either crossed off or still owed, in order, and no other is.
  claim every sink: Sink {
    written(@crossed_off, sink) + written(@owed.all(), sink) == output_of(@released, sink)
  }
  claim every act in @owed.all() { is_reached(act, @released, @has_ended, @ending) }
  claim @track.is_finished() or not @has_ended
  claim every method { @ids.keeps(old @ids) }
  // Each ID in the input is admitted as soon as it's whole.
  claim slots.cover(@slots, @track.steps) and slots.lie_in(@slots, @track.input.pattern)
  claim every at, slot in @slots {
    if at < @admitted {
      slot.is_admitted(@ids, @track.input)
    } else {
      slot.end > @track.input.matched
    }
  }

// Whether these are the first of `steps`, except that each repeat has become output.
pub spec fn fill_in(released: [Step], steps: [Step]) -> Bool {
  released.size <= steps.size and every at, step in released {
    if steps[at] is :repeat(sink, _) {
      step is :output(own, _) and own == sink
    } else {
      step == steps[at]
    }
  }
}

pub spec fn output_of(steps: [Step], sink: Sink) -> [u8] {
  steps.flat_map(step => output_in(step, sink))
}

spec fn output_in(step: Step, sink: Sink) -> [u8] {
  if step is :output(own, bytes) and own == sink { bytes } else { [] }
}

spec fn is_reached(act: Act, released: [Step], has_ended: Bool, ending: Ending) -> Bool {
  match act {
    :write(_, _) => true
    :close(stream) => released.has(:close(stream))
    :end(own) => has_ended and own == ending
  }
}

// What a labeled mark matched. One in the input is kept as its place in the pattern, since it may
// still be arriving.
type Detail = argument(List<u8>) | input(start: Int, end: Int)

// No step is released until each labeled UUID and date before it has been admitted.
pub proof fn released_ids_were_admitted(one: Candidate) {
  claim slots.are_admitted(one.ids, one.track.steps, one.track.input.heard, one.released.size)

  slots.slots_stand_for_steps(
    one.slots, one.ids, one.track.steps, one.track.input, one.released.size,
  )
}

// So a caller that changes an ID, or uses one UUID for two things, gets nothing that follows.
pub proof fn wrong_ids_release_nothing(one: Candidate, a: Int, b: Int) {
  require 0 <= a < b < one.released.size

  spec steps = one.track.steps
  spec heard = one.track.input.heard
  spec are_same = slots.said_at(steps, heard, a) == slots.said_at(steps, heard, b)
  claim match (steps[a], steps[b]) {
    (:input(:mark(:uuid, some(first))), :input(:mark(:uuid, some(second)))) =>
      are_same == (first == second)
    (:input(:mark(:date, some(first))), :input(:mark(:date, some(second)))) =>
      are_same or first != second
    else => true
  }

  released_ids_were_admitted(one)
}

// Returns the position of the first argument that doesn't fit, or that only one side has.
pub fn find_misfit(recorded: [List<Piece>], arguments: [Text]) -> Int? {
  var given = Ids.new()
  admit_arguments(edit given, recorded, arguments)
}

// Whether the arguments fit one for one, and each ID in them has been admitted.
spec fn are_admitted(given: Ids, recorded: [List<Piece>], arguments: [Text]) -> Bool {
  recorded.size == arguments.size and every at, pieces in recorded {
    slots.is_admitted_argument(given, pieces, system.raw_name_bytes(arguments[at]))
  }
}

// Takes note of the arguments' IDs, up to the first misfit, and returns its position.
fn admit_arguments(edit given: Ids, recorded: [List<Piece>], arguments: [Text]) -> Int? {
  claim if result is none { are_admitted(given, recorded, arguments) }

  for at in 0..max(recorded.size, arguments.size) {
    invariant are_admitted(given, recorded[..at], arguments[..at])

    if at == recorded.size or at == arguments.size { return at }
    argument = system.raw_name_bytes(arguments[at])
    if not slots.admit_argument(edit given, recorded[at], argument) { return at }
  }

  none
}

fn match_argument(pieces: [Piece], argument: Str) -> Matcher? {
  matcher.whole_match(pieces.flat_map(piece => piece.symbols()), system.raw_name_bytes(argument))
}

fn details_in(recorded: [List<Piece>], arguments: [Text]) -> Map<Label, Detail> {
  var details = Map<Label, Detail>()
  for at, pieces in recorded {
    matched = match_argument(pieces, arguments[at]) else panic("a candidate's arguments fit")
    var start = 0
    for piece in pieces {
      end = start + piece.symbol_count()
      if piece is :mark(_, some(label)) {
        details[label] = :argument(matched.bytes_for(start, end))
      }

      start = end
    }
  }

  details
}

pub fn Candidate.new(take saved: Saved, arguments: [Text]) -> Candidate {
  claim are_admitted(result.ids, old saved.recording.arguments, arguments)
  claim result.track.steps == old saved.recording.steps
    and result.ending == old saved.recording.ending
  claim result.crossed_off.is_empty()
    and result.taken.is_empty()
    and result.track.cues_heard.is_empty()

  var given = Ids.new()
  if admit_arguments(edit given, saved.recording.arguments, arguments) is not none {
    panic("a candidate's arguments fit")
  }

  var candidate = Candidate {
    name: take saved.name,
    slots: slots.find(saved.recording.steps),
    track: Track.new(take saved.recording.steps),
    owed: Owed.new(),
    details: details_in(saved.recording.arguments, arguments),
    ending: saved.recording.ending,
    ids: given,
  }

  candidate.collect_replies()
  candidate
}

// Returns how many of the bytes agree with the recording.
pub fn Candidate.hear(edit self, bytes: [u8]) -> Int {
  claim 0 <= result <= bytes.size and @taken == old @taken + bytes[..result]
  claim @crossed_off == old @crossed_off and @track.cues_heard == old @track.cues_heard

  // The track never hears the whole of a wrong ID, so it can't release what follows one.
  var taken = 0
  while taken < bytes.size {
    heard = @hear_stretch(bytes[taken..])
    if heard == 0 { break }
    taken += heard
  }

  @collect_replies()
  taken
}

// Hears as far as the next start or end of an ID.
fn Candidate.hear_stretch(edit self, bytes: [u8]) -> Size {
  claim result <= bytes.size and @taken == old @taken + bytes[..result]
  claim @crossed_off == old @crossed_off and @track.cues_heard == old @track.cues_heard
  claim @track.steps == old @track.steps

  heard = @track.hear(bytes[..@allowance(bytes)])
  @taken = proof_only(@taken + bytes[..heard])
  if @slots.get(@admitted) is some(slot) and slot.end == @track.input.matched {
    if not @ids.admit(slot.name, @track.input.bytes_for(slot.start, slot.end)) {
      panic("a wrong ID is refused before its last byte")
    }

    @admitted += 1
  }

  heard
}

// Returns how many of the bytes can't pass either end of the next ID, or make that a wrong one.
fn Candidate.allowance(self, bytes: [u8]) -> Int {
  claim if @slots.get(@admitted) is some(next) { result <= next.end - @track.input.matched }

  slot = @slots.get(@admitted) else return bytes.size
  matched = @track.input.matched
  if matched < slot.start { return min(bytes.size, slot.start - matched) }

  var size = min(bytes.size, slot.end - matched)
  while @rival(bytes[..size]) is not none { size -= 1 }
  size
}

// Returns the name whose ID rules out going on with these bytes, if an ID is arriving.
fn Candidate.rival(self, bytes: [u8]) -> Name? {
  slot = try @slots.get(@admitted)
  input = @track.input
  if input.matched < slot.start { return none }
  @ids.rival(slot.name, concat([input.bytes_for(slot.start, input.matched), bytes]))
}

// Says which earlier ID rules out this byte, if one does.
pub fn Candidate.objection(self, byte: u8) -> Text? {
  name = try @rival([byte])
  "{name.label} is {quoting.quote(@ids.given[name])}"
}

pub fn Candidate.notice(edit self, cue: Cue) {
  claim @track.cues_heard == old @track.cues_heard + [cue]
  claim @crossed_off == old @crossed_off and @taken == old @taken

  @track.notice(cue)
  @collect_replies()
}

pub fn Candidate.cross_off(edit self, act: Act) {
  proved require @owed.has_next(act)
  claim @crossed_off == old @crossed_off + [act]
  claim @track == old @track and @released == old @released and @taken == old @taken

  // A stream is closed only once the recording has closed it, or has ended.
  claim if act is :close(stream) { @released.has(:close(stream)) or @track.is_finished() }

  // The ending is the recorded one, and it comes after every step and every byte.
  claim if act is :end(ending) { @has_played_out(ending) }

  @owed.cross_off(act)
  @crossed_off = proof_only(@crossed_off + [act])
}

pub spec fn Candidate.has_played_out(self, ending: Ending) -> Bool {
  ending == @ending
    and @track.is_finished()
    and every sink: Sink { written(@crossed_off, sink) == output_of(@released, sink) }
}

spec fn Candidate.has_same_past_as(self, other: Candidate) -> Bool {
  @track.steps == other.track.steps
    and @crossed_off == other.crossed_off
    and @taken == other.taken
    and @track.cues_heard == other.track.cues_heard
}

fn Candidate.collect_replies(edit self) {
  claim @has_same_past_as(old self)

  while @pass_step() {}

  if @track.is_finished() and not @has_ended {
    @owed.add_end(@ending)
    @has_ended = true
  }
}

// Returns false if the track has no step to release.
fn Candidate.pass_step(edit self) -> Bool {
  claim @has_same_past_as(old self)

  at = @track.advance() else return false
  spec var filled = @track.steps[at]
  match @track.steps[at] {
    :output(sink, bytes) => @owed.add_write(sink, bytes)
    :repeat(sink, repeat) => {
      detail = match @details[repeat.label] {
        :argument(given) => given[..]
        :input(start, end) => @track.input.bytes_for(start, end)
      }

      bytes = repeat.bytes_from(detail)
      @owed.add_write(sink, bytes)
      spec filled = Step.output(sink, bytes)
    }
    :close(stream) => @owed.add_close(stream)
    :input(piece) => if piece is :mark(_, some(label)) {
      @details[label] = :input(@track.input_passed - piece.symbol_count(), @track.input_passed)
    }
    :more_input | :cue(_) => {}
  }

  @released = proof_only(@released + [filled])
  true
}

// Returns a cue that the caller gave while this recording was waiting for something else.
pub fn Candidate.unanswered_cue(self) -> Cue? {
  if @has_ended { none } else { @track.early_cue() }
}

// Says what the recording has the caller do next.
pub fn Candidate.expectation(self) -> Text {
  rest = @track.steps[@track.passed..]
  if rest.first() is some(:cue(cue)) { return "caller {notation.cue_text(cue)}" }

  var pieces = List<Piece>(), skipped = @track.input.matched - @track.input_passed
  for step in rest {
    :input(piece) = step else break
    if piece is :exact(bytes) {
      part = first_line(bytes[skipped..])
      pieces.push(:exact(copy part))
      if skipped + part.size < bytes.size or part.ends_with("\n") { break }
    } else {
      pieces.push(piece)
    }

    skipped = 0
  }

  if pieces.is_empty() { "nothing more" } else { notation.pieces_text(pieces) }
}

// Says what the recording has the helper do next.
pub fn Candidate.intention(self) -> Text {
  match @owed.first() else return "nothing" {
    :write(sink, bytes) => "{sink.name} {quoting.quote(first_line(bytes))}"
    :close(stream) => "close {stream.name}"
    :end(ending) => notation.ending_text(ending)
  }
}

// Returns the first line with its newline, or the start of it if it's long.
pub fn first_line(bytes: [u8]) -> [u8] {
  start = bytes.first_items(excerpt_bytes)
  if start.find('\n') is some(at) { start[..at + 1] } else { start }
}

fn candidate_from(lines: Str) -> Candidate {
  recording = notation.parse("standin recording 1\nhelper \"h\"\n{lines}\nexit 3")
  Candidate.new(Saved { name: "h.rec", recording }, [])
}

test "arguments have to fit one for one" {
  recorded: List<List<Piece>> = [[:exact("-d".bytes), :mark(:date, none)], []]
  expect find_misfit(recorded, ["-d2027-01-06", ""]) is none
  expect find_misfit(recorded, ["-d2027-01-066", ""]) == 0
  expect find_misfit(recorded, ["-d2027-01-06"]) == 1
  expect find_misfit(recorded, ["-d2027-01-06", "", ""]) == 2
}

test "a candidate says what each side does next" {
  var candidate = candidate_from(`stdin "on " <date> "\nok\n"` + "\ncaller closes stdin")
  expect candidate.hear("o") == 1 and candidate.expectation() == `"n " <date> "\n"`
  expect candidate.hear("n 2027-01-06\n") == 13 and candidate.expectation() == `"ok\n"`
  expect candidate.hear("ok\n") == 3 and candidate.expectation() == "caller closes stdin"
  expect candidate.intention() == "nothing"
  candidate.notice(:close(:stdin))
  expect candidate.expectation() == "nothing more" and candidate.intention() == "exit 3"
}
