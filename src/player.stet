// Plays the helper's part from several recordings at once. It drops each one as the caller departs
// from it, and does only what all of the remaining ones agree on.
import ./candidate { Candidate, output_of }
import ./failure { Failure }
import ./folder { Saved }
import ./keyboard
import ./owed { Act, written }
import ./recording { Cue, Sink }
import ./reports
import ./track

pub type Player {
  candidates: List<Candidate>,
  pub readonly uses_terminal: Bool,
  pub readonly has_input: Bool,
  pub readonly has_unread_output: Bool,  // whether any recording that it started with does
  // The report, once the conversation can't go on. The candidates are then those that got furthest.
  pub readonly divergence: Text? = none,
  // All the acts that it has come to. After a divergence, only the writes are handed out.
  acts: ProofOnly<List<Act>> = proof_only([]),
  // All that the caller has sent and done, up to any divergence.
  input: ProofOnly<List<u8>> = proof_only([]),
  cues: ProofOnly<List<Cue>> = proof_only([]),
} where not candidates.is_empty()
  claim every one in @candidates { one.taken == @input and one.track.cues_heard == @cues }
  claim every one in @candidates { one.crossed_off == @acts }
  claim every method except [hear, narrow] { @input == old @input }
  claim every method except [notice] { @cues == old @cues }
  claim every method except [next_act, cross_off] { @acts == old @acts }
  // A divergence is final, and nothing that the caller does after it can release a reply.
  claim every method {
    old @divergence is none
      or (@divergence == old @divergence and @input == old @input and @cues == old @cues)
  }

// On each output, all that has been handed out is the start of what every remaining recording says
// in its first steps, and the caller has done its whole part in those steps.
pub proof fn replies_were_due(player: Player, at: Int, sink: Sink) {
  require 0 <= at < player.candidates.size

  spec one = player.candidates[at]
  claim written(player.acts, sink).is_prefix_of(output_of(one.released, sink))
  claim candidate.fill_in(one.released, one.track.steps)
  claim one.track.has_received(one.track.steps[..one.released.size])
  claim one.track.has_heard(player.input) and one.track.cues_heard == player.cues

  track.passed_steps_were_received(one.track)
}

// Starts with those of the helper's recordings whose arguments fit. A terminal's recordings are
// only for a caller that has a terminal, and if there are any, it gets no others. The same goes for
// merged outputs.
pub fn Player.new(
  take saved: List<Saved>,
  arguments: [Text],
  has_terminal: Bool = false,
  has_merged_outputs: Bool = false,
) -> Player {
  if not saved.any(one => fits(one, arguments)) {
    fail Failure { message: reports.unknown_arguments(saved, arguments) }
  }

  saved.retain(one => fits(one, arguments))
  uses_terminal = has_terminal and saved.any(one => one.recording.link is :terminal)
  saved.retain(one => (one.recording.link is :terminal) == uses_terminal)
  if saved.is_empty() {
    fail Failure { message: "this call was recorded on a terminal, but the caller has none now" }
  }

  is_merged = has_merged_outputs and saved.any(one => one.recording.has_merged_outputs)
  saved.retain(one => one.recording.has_merged_outputs == is_merged)
  if saved.is_empty() {
    fail Failure {
      message: "this call was recorded with 2>&1, but the caller's outputs are apart now",
    }
  }

  // Only the input could tell these apart, and it may not be ours to read.
  has_input = saved.any(one => one.recording.link is not :no_input)
  if has_input and saved.any(one => one.recording.link is :no_input) {
    fail Failure { message: reports.mixed_input(saved) }
  }

  has_unread_output = saved.any(one => one.recording.has_unread_output)
  var candidates = List<Candidate>()
  for one in take saved {
    candidates.push(
      Candidate.new(if uses_terminal { with_enter_as_newline(one) } else { one }, arguments)
    )
  }

  Player { candidates, uses_terminal, has_input, has_unread_output }
}

fn with_enter_as_newline(take saved: Saved) -> Saved {
  for edit step in saved.recording.steps {
    if edit step is :input(:exact(keys)) { keys = keyboard.with_enter_as_newline(keys) }
  }

  saved
}

fn fits(saved: Saved, arguments: [Text]) -> Bool {
  candidate.find_misfit(saved.recording.arguments, arguments) is none
}

pub fn Player.hear(edit self, bytes: [u8]) {
  spec meant = if old @uses_terminal {
    bytes.map(key => if key == '\r' { u8('\n') } else { key })
  } else {
    bytes
  }

  claim @input.is_prefix_of(old @input + meant)
  claim @divergence is not none or @input == old @input + meant

  if @uses_terminal { @narrow(keyboard.with_enter_as_newline(bytes)) } else { @narrow(bytes) }
}

fn Player.narrow(edit self, bytes: [u8]) {
  // Input is never made up, and it's a divergence unless the remaining recordings take all of it.
  claim @input.is_prefix_of(old @input + bytes)
  claim if @divergence is none { @input == old @input + bytes }

  if @divergence is not none { return }

  var taken = List<Int>()
  for at, edit one in @candidates {
    invariant taken.size == at
    invariant every i in 0..at {
      0 <= taken[i] <= bytes.size and @candidates[i].taken == @input + bytes[..taken[i]]
    }

    taken.push(one.hear(bytes))
  }

  furthest = taken.max() else panic("there's always a candidate")
  for at in reverse 0..taken.size {
    invariant every i in 0..at { @candidates[i].taken == @input + bytes[..taken[i]] }
    invariant every i in at..@candidates.size { @candidates[i].taken == @input + bytes[..furthest] }

    if taken[at] < furthest { @candidates.remove(at) }
  }

  @input = proof_only(@input + bytes[..furthest])
  if furthest < bytes.size {
    @divergence = reports.wrong_input(@candidates, bytes[furthest..])
  }
}

pub fn Player.notice(edit self, cue: Cue) {
  claim @cues == if @divergence is none { old @cues + [cue] } else { old @cues }

  if @divergence is not none { return }

  if @candidates.any(one => one.track.allows(cue)) {
    @candidates.retain(one => one.track.allows(cue))
    for edit one in @candidates { one.notice(cue) }
    @cues = proof_only(@cues + [cue])
  } else {
    @divergence = reports.wrong_cue(@candidates, cue)
  }
}

// Returns the next thing to do. After a divergence, that's only the output that was due before it.
pub fn Player.next_act(edit self) -> Act? {
  // A conversation that has diverged never ends as if it had matched.
  claim if old @divergence is not none { result is none or result is some(:write(_, _)) }

  // Each byte that it hands out is counted, and no other is.
  claim every sink: Sink {
    written(@acts, sink)
      == written(old @acts, sink) + if result is some(act) { act.bytes_on(sink) } else { [] }
  }

  // It closes a stream only once every remaining recording has closed it, or has ended.
  claim if result is some(:close(stream)) {
    every one in @candidates { one.released.has(:close(stream)) or one.track.is_finished() }
  }

  // It ends as every remaining recording does, after all their steps and all their bytes.
  claim if result is some(:end(ending)) {
    every one in @candidates { one.has_played_out(ending) }
  }

  loop {
    act = try @agreed_act()
    @cross_off(act)
    if @divergence is none or act is :write(_, _) { return act }
  }
}

fn Player.cross_off(edit self, act: Act) {
  proved require every one in @candidates { one.owed.has_next(act) }
  claim @acts == old @acts + [act] and @divergence == old @divergence
  claim if act is :close(stream) {
    every one in @candidates { one.released.has(:close(stream)) or one.track.is_finished() }
  }

  claim if act is :end(ending) {
    every one in @candidates { one.has_played_out(ending) }
  }

  for edit one in @candidates { one.cross_off(act) }
  @acts = proof_only(@acts + [act])
}

fn Player.agreed_act(self) -> Act? {
  claim if result is some(act) {
    every one in @candidates { one.owed.has_next(act) }
  }

  for one in @candidates {
    if one.owed.first() is some(proposed) and @common_part(proposed) is some(act) { return act }
  }

  none
}

fn Player.common_part(self, proposed: Act) -> Act? {
  claim if result is some(act) {
    every one in @candidates { one.owed.has_next(act) }
  }

  var act = copy proposed
  for at, one in @candidates {
    invariant every earlier in @candidates[..at] { earlier.owed.has_next(act) }

    act = try one.owed.common_part(act)
  }

  act
}

// Whether, with nothing agreed left to do, it's held up by something that more from the caller
// might resolve. If nothing more comes, call `settle`.
pub fn Player.is_undecided(self) -> Bool {
  @candidates.any(one => not one.owed.is_empty() or one.unanswered_cue() is not none)
}

// Takes it that the caller has said all that it will until it gets a reply. That either rules out
// some recordings, or ends the conversation.
pub fn Player.settle(edit self) {
  if @divergence is not none or not @is_undecided() { return }

  if @candidates.filter_map(one => one.unanswered_cue()).first() is some(cue) {
    if @candidates.all(one => one.unanswered_cue() is not none) {
      @divergence = reports.wrong_cue(@candidates, cue)
    } else {
      @candidates.retain(one => one.unanswered_cue() is none)
    }
  } else if @candidates.any(one => one.owed.is_empty()) {
    @candidates.retain(one => not one.owed.is_empty())
  } else {
    @divergence = reports.ambiguity(@candidates)
  }
}

// Ends the conversation because the caller has been silent for too long.
pub fn Player.give_up(edit self, silence: Duration) {
  if @divergence is none { @divergence = reports.silence(@candidates, silence) }
}

// Whether more input could change anything.
pub fn Player.is_listening(self) -> Bool {
  @divergence is none and not @candidates.all(one => one.track.ignores_input())
}

// Returns the outputs that some recording has the caller close next.
pub fn Player.awaited_closings(self) -> List<Sink> {
  @candidates.filter_map(one => match one.track.steps.get(one.track.passed) {
    some(:cue(:close(stream))) => Sink.of(stream)
    else => none
  })
}
