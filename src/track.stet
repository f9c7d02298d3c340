// Follows one recording as the caller's side of it arrives, and releases each of the helper's steps
// only when everything that came before it has.
import ./matcher { Matcher, Symbol, begins_with }
import ./recording { Cue, Piece, Step }

pub type Track {
  pub readonly steps: List<Step>,
  pub readonly passed: Size,  // how many steps are behind us
  pub readonly input: Matcher,
  pub readonly input_passed: Size,  // how many of the input's symbols are in those steps
  pub readonly cues_heard: List<Cue>,
  cues_passed: List<Cue>,
  takes_more_input: Bool,
  has_skipped_input: Bool = false,
}
  claim @takes_more_input == @steps.has(:more_input)
  claim if @has_skipped_input { @takes_more_input and @input.is_complete() }
  claim @passed <= @steps.size and @input.pattern == input_of(@steps)
  claim @input_passed == input_of(@steps[..@passed]).size and @input_passed <= @input.matched
  claim @cues_passed == cues_of(@steps[..@passed])
  claim every cue: Cue { count_of(@cues_passed, cue) <= count_of(@cues_heard, cue) }

pub spec fn input_of(steps: [Step]) -> [Symbol] {
  last = steps.last() else return []
  earlier = input_of(steps[..steps.size - 1])
  if last is :input(piece) { earlier + recording.symbols_of(piece) } else { earlier }
}

spec fn cues_of(steps: [Step]) -> [Cue] {
  last = steps.last() else return []
  earlier = cues_of(steps[..steps.size - 1])
  if last is :cue(cue) { earlier + [cue] } else { earlier }
}

spec fn count_of(cues: [Cue], cue: Cue) -> Int { cues.count(each => each == cue) }

// Whether the caller has sent all the input that's in `steps`, and done all their cues.
pub spec fn Track.has_received(self, steps: [Step]) -> Bool {
  begins_with(@input.heard, input_of(steps))
    and every cue: Cue { count_of(cues_of(steps), cue) <= count_of(@cues_heard, cue) }
}

proof fn input_only_grows(steps: [Step], count: Int) {
  require 0 <= count <= steps.size

  spec earlier = input_of(steps[..count])
  claim earlier.size <= input_of(steps).size and input_of(steps)[..earlier.size] == earlier

  if count < steps.size { input_only_grows(steps[..steps.size - 1], count) }
}

pub proof fn passed_steps_were_received(track: Track) {
  claim track.has_received(track.steps[..track.passed])

  input_only_grows(track.steps, track.passed)
  said = track.input.pattern[..track.input.matched]
  matcher.beginnings_were_said(said, track.input.heard, track.input_passed)
}

pub fn pattern_of(steps: [Step]) -> List<Symbol> {
  claim result == input_of(steps)

  var pattern = List<Symbol>()
  for step in steps {
    if step is :input(piece) { pattern.append(piece.symbols()) }
  }

  pattern
}

pub fn Track.new(take steps: List<Step>) -> Track {
  claim result.steps == old steps and result.passed == 0
  claim result.input.heard.is_empty() and result.cues_heard.is_empty()

  takes_more_input = steps.has(:more_input)
  input = Matcher.new(pattern_of(steps))
  Track {
    steps,
    passed: 0,
    input,
    input_passed: 0,
    cues_heard: [],
    cues_passed: [],
    takes_more_input,
  }
}

// Whether all the input has come that the helper read, and any more is of no interest.
pub fn Track.ignores_input(self) -> Bool { @takes_more_input and @input.is_complete() }

// Whether it has heard just these bytes, leaving out only what it ignores at their end.
pub spec fn Track.has_heard(self, bytes: [u8]) -> Bool {
  if @has_skipped_input { @input.heard.is_prefix_of(bytes) } else { @input.heard == bytes }
}

// Returns how many of the bytes agree with the recording.
pub fn Track.hear(edit self, bytes: [u8]) -> Size {
  claim result <= bytes.size and @steps == old @steps and @passed == old @passed
  claim (old @input.heard + bytes).starts_with(@input.heard) and @cues_heard == old @cues_heard
  claim if not @ignores_input() { @input.heard == old @input.heard + bytes[..result] }

  claim @has_heard(old @input.heard + bytes[..result])

  claim @input.continues(old @input) and @input.matched <= old @input.matched + bytes.size

  // It refuses only a byte that strays from the recording.
  claim if result < bytes.size {
    matcher.progress(@input.pattern, @input.heard + [bytes[result]]) is none
  }

  claim if old @has_skipped_input { self == old self and result == bytes.size }

  if @has_skipped_input { return bytes.size }

  taken = @input.hear(bytes)
  @has_skipped_input = taken < bytes.size and @takes_more_input and @input.is_complete()
  if @has_skipped_input { bytes.size } else { taken }
}

// Whether the recording has room for this cue. The end of input may always follow all the input,
// since it's a matter of luck whether the recorder sees it before the helper exits.
pub fn Track.allows(self, cue: Cue) -> Bool {
  if cue is :close(:stdin) { return @input.is_complete() }
  @cues_heard.count(each => each == cue) < @steps.count(step => step == :cue(cue))
}

pub fn Track.notice(edit self, cue: Cue) {
  claim @cues_heard == old @cues_heard + [cue]
  claim @steps == old @steps and @passed == old @passed and @input == old @input
  claim @has_skipped_input == old @has_skipped_input

  @cues_heard.push(cue)
}

// Returns a cue that the caller has given, but that the recording hasn't reached.
pub fn Track.early_cue(self) -> Cue? {
  Set.of(@cues_heard).keys().first_where(cue => @is_ahead_in(cue) and not @was_hidden(cue))
}

// The recorder can't see the end of an input that the helper has stopped listening to.
fn Track.was_hidden(self, cue: Cue) -> Bool {
  cue is :close(:stdin)
    and (@takes_more_input or @steps.has(:close(:stdin)))
    and not @steps.has(:cue(cue))
}

fn Track.is_ahead_in(self, cue: Cue) -> Bool {
  @cues_passed.count(each => each == cue) < @cues_heard.count(each => each == cue)
}

// Whether only the helper's ending is left.
pub fn Track.is_finished(self) -> Bool { @passed == @steps.size }

// Passes the next step and returns its position, unless it's waiting for the caller or none is
// left.
pub fn Track.advance(edit self) -> Size? {
  // No step is passed before all that the caller did ahead of it has arrived.
  claim @has_received(@steps[..@passed]) by { passed_steps_were_received(self) }

  // Steps are passed in order, each once.
  claim if result is some(at) {
    at == old @passed and @passed == at + 1
  } else {
    @passed == old @passed
  }

  // Only a step of the caller's that hasn't arrived can hold it up.
  claim if result is none and @passed < @steps.size {
    match @steps[@passed] {
      :input(_) => @input.matched < input_of(@steps[..@passed + 1]).size
      :cue(cue) => count_of(@cues_heard, cue) < count_of(cues_of(@steps[..@passed + 1]), cue)
      else => false
    }
  }

  claim @steps == old @steps and @input == old @input and @cues_heard == old @cues_heard
  claim @has_skipped_input == old @has_skipped_input

  at = @passed
  match try @steps.get(at) {
    :input(piece) => {
      needed = @input_passed + piece.symbol_count()
      if needed > @input.matched { return none }
      @input_passed = needed
    }
    :cue(cue) => {
      if not @is_ahead_in(cue) { return none }
      @cues_passed.push(cue)
    }
    :more_input | :output(_, _) | :repeat(_, _) | :close(_) => {}
  }

  @passed += 1
  at
}
