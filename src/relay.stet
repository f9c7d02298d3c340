// Relays a conversation between the caller and the real helper, and writes down its steps.
//
// A step is written down before it's passed on, so nothing that it causes can come ahead of it. No
// read or write ever waits, and each stream has its own queue, so a stream stalls only when its own
// reader does.
import exec
import sockets { SignalQueue }
import ./caller { Caller, long_patience, short_patience }
import ./helper { Helper }
import ./recording { Cue, Ending, Sink, Step, Stream, add_step }
import ./waiting { chunk_bytes }

const sinks: [Sink] = [:stdout, :stderr]

// A helper's streams close an instant before its exit shows. Passing that on would let the caller
// move on before the recording is saved, so a closing counts only if the helper outlives it by
// this.
const closing_delay = 50ms

// How long to go on relaying for processes that the helper left holding its output. A daemon never
// lets go, and the caller may be waiting for the exit.
const linger = 1s

// More than a pipe can hold, so this many reads get all that the helper itself wrote.
const last_reads = 256

type Relay {
  helper: Helper,
  steps: List<Step> = [],
  closings: Deque<(Stream, MonotonicTime)> = Deque(),  // each with the time to pass it on
}

pub fn run(take helper: Helper, edit caller: Caller, signals: SignalQueue) -> (List<Step>, Ending) {
  // A caller that keeps its input never loses a byte of it, whatever the helper does.
  claim if old caller.keeps_input {
    every Caller.read returned arrival { arrival is :nothing }
  }

  // Bytes are written down just before they're passed on, so a reply can't be ahead of its input.
  claim before Helper.send(_, bytes) {
    last Relay.note(_, step) returned _ and step == :input(:exact(bytes))
  }

  claim before Caller.send(_, sink, bytes) {
    last Relay.note(_, step) returned _ and step == :output(sink, bytes)
  }

  var relay = Relay { helper }
  if caller.keeps_input { relay.helper.close(:stdin) }
  loop {
    // Output comes before input, since what's there already can't be a reply to it.
    relay.pass_cues(edit caller)
    relay.pass_outputs(edit caller)
    relay.pass_input(edit caller, signals)
    if relay.helper.has_ended() { break }

    relay.pass_closings(edit caller)
    relay.wait(edit caller, signals, relay.closings.first()?.1, relay.helper.id())
  }

  relay.stop_listening(edit caller)
  relay.pass_last_output(edit caller, signals)
  ending = relay.helper.wait_for_ending()
  relay.deliver(edit caller, signals, ending)
  (take relay.steps, ending)
}

fn Relay.note(edit self, take step: Step) { add_step(edit @steps, step) }

fn Relay.pass_cues(edit self, edit caller: Caller) {
  for signal in caller.take_asides() {
    if signal is :winch and @helper.resize(caller.window_size()) { continue }
    @helper.signal(signal)
  }

  for cue in caller.take_cues() {
    @note(:cue(cue))
    match cue {
      :signal(signal) => @helper.signal(signal)
      :close(stream) => @helper.hang_up(stream)
    }
  }
}

fn Relay.pass_outputs(edit self, edit caller: Caller) {
  for sink in sinks {
    if caller.has_room(sink) { _ = @pass_output(edit caller, sink) }
  }
}

// Returns whether there was any.
fn Relay.pass_output(edit self, edit caller: Caller, sink: Sink) -> Bool {
  match @helper.read(sink) {
    :bytes(bytes) => {
      @note(:output(sink, bytes))
      caller.send(sink, bytes)
      return true
    }
    :ended => @notice_closing(sink)
    :nothing => {}
  }

  false
}

fn Relay.pass_input(edit self, edit caller: Caller, signals: SignalQueue) {
  // The second read finds an end that's right behind the input, even if the helper is quick to
  // exit.
  for _ in 0..2 {
    if not @helper.has_room() { break }
    arrival = caller.read()
    caller.collect(signals)
    @pass_cues(edit caller)
    match arrival {
      :bytes(bytes) => {
        @note(:input(:exact(bytes)))
        @helper.send(bytes)
      }
      :ended => {
        @note(:cue(:close(:stdin)))

        // A raw terminal's input ends only when it hangs up.
        if caller.is_raw { @helper.hang_up(:stdout) } else { @helper.end_input() }
      }
      :nothing => {}
    }

    @flush_input()
  }

  @flush_input()
}

fn Relay.flush_input(edit self) {
  if not @helper.flush() { @notice_closing(:stdin) }
}

fn Relay.notice_closing(edit self, stream: Stream) {
  @helper.close(stream)
  for closed in @helper.closed_with(stream) {
    @closings.push_back((closed, Clock.monotonic() + closing_delay))
  }
}

fn Relay.pass_closings(edit self, edit caller: Caller) {
  while @closings.first() is some((stream, due)) and due <= Clock.monotonic() {
    if stream is :stdin { @stop_listening(edit caller) }
    @note(:close(stream))
    caller.close(stream)
    @closings.pop_front()
  }
}

// If the helper left input unread, more of it can't have mattered, and how much of it we had taken
// is a matter of luck.
fn Relay.stop_listening(edit self, edit caller: Caller) {
  @helper.close(:stdin)
  if not caller.is_talking() { return }

  match caller.read() {
    :bytes(_) => @note(:more_input)
    :nothing => if @helper.has_refused_input { @note(:more_input) }
    :ended => @note(:cue(:close(:stdin)))
  }
}

fn Relay.pass_last_output(edit self, edit caller: Caller, signals: SignalQueue) {
  deadline = Clock.monotonic() + linger
  while @helper.has_open_output() and Clock.monotonic() < deadline {
    @wait(edit caller, signals, deadline, none)
    @pass_cues(edit caller)
    @pass_outputs(edit caller)
  }

  for sink in sinks {
    for _ in 0..last_reads {
      if not @pass_output(edit caller, sink) { break }
    }
  }
}

// Our queues let the helper write more than the caller had room for. Without them it might have
// exited all the same, so the wait for the caller to read is never endless.
fn Relay.deliver(edit self, edit caller: Caller, signals: SignalQueue, ending: Ending) {
  loop {
    caller.deliver(signals, short_patience)
    if caller.has_backlog() and not caller.has_cues() and caller.patience(ending) > short_patience {
      @close_finished_outputs(edit caller)
      caller.deliver(signals, long_patience - short_patience)
    }

    if not caller.has_cues() { return }
    @pass_cues(edit caller)
  }
}

// A caller that isn't reading one output may be waiting for the end of the other. Without our
// queues, the helper would have closed that and then waited for room, in place of exiting.
fn Relay.close_finished_outputs(edit self, edit caller: Caller) {
  for sink in sinks {
    if caller.has_room(sink) and @closings.any(closing => closing.0 == sink) {
      @closings.retain(closing => closing.0 != sink)
      @note(:close(sink))
      caller.close(sink)
    }
  }
}

fn Relay.wait(
  edit self,
  edit caller: Caller,
  signals: SignalQueue,
  until: MonotonicTime?,
  child: exec.ChildId?,
) {
  if caller.has_cues() { return }

  var watch = caller.watch(@helper.has_room(), caller.pipes)
  @helper.add_to(edit watch, sinks.filter(sink => caller.has_room(sink)))
  watch.child = child
  if until is some(time) { watch.limit_to(time - Clock.monotonic()) }

  wakeup = waiting.wait(watch, signals)
  if wakeup.closed.has(:stdin) { @notice_closing(:stdin) }
  caller.wake(wakeup)
}
