// This program's own standard streams and signals, which connect it to the program that called it.
import exec
import file_details
import io
import net { ConnId }
import sockets { SignalQueue }
import system { FileKind }
import unix { SignalKind }
import ./courier
import ./failure { Failure }
import ./keyboard
import ./outlet { Outlet }
import ./recording { Cue, Ending, Sink, Stream }
import ./waiting { Arrival, Wakeup, Watch }

// SIGCHLD is about our own children, and SIGTSTP has to stop us for the shell to go on.
pub const caught_signals: List<SignalKind> =
  SignalKind.all.filter(signal => signal.can_be_received and signal is not :chld | :tstp)

// How long unread output may hold up the exit, when the caller is likely to be waiting for that.
pub const short_patience = 2s

// The same, when it's as likely to be just slow.
pub const long_patience = 5s

// Nothing tells a running job that it has been brought to the foreground, so it looks this often.
const background_check_interval = 250ms

// How long the last output may be stuck before its pipe is repacked.
const repack_interval = 500ms

// A place that output goes to. With 2>&1, both sinks share one, which keeps their bytes in order.
type Destination { sinks: List<Sink>, outlet: Outlet, can_hang_up: Bool, is_open: Bool = true }

fn Destination.new(take sinks: List<Sink>, conn: ConnId) -> Destination {
  can_hang_up = match kind_of(sinks[0]) {
    :file | :block_device => false
    :char_device => Exec.modes(conn) is :ok(_)
    else => true
  }

  Destination { sinks, outlet: Outlet.new(conn), can_hang_up }
}

pub type Caller {
  conns: Map<Stream, ConnId>,
  destinations: List<Destination>,
  // The sinks whose closing shows without a write. On a socket, it looks like the end of input.
  pub readonly pipes: List<Sink>,
  closed: Set<Stream> = Set(),  // A sink that's in here may still have output to deliver.
  has_input_ended: Bool = false,
  pub readonly keeps_input: Bool = false,  // whether its input is for someone else
  pub readonly is_raw: Bool = false,       // whether we've taken over its terminal
  typed_ahead: List<u8> = [],
  pub readonly lost_output: Sink? = none,  // one that failed, though the caller didn't close it
  asides: List<SignalKind> = [],
  cues: List<Cue> = [],  // those that haven't been taken yet
  signals_received: Set<SignalKind> = Set(),
  pub readonly last_activity: MonotonicTime,
}

pub fn Caller.new() -> Caller {
  conns = Map<Stream, ConnId>.of_pairs([
    (:stdin, standard_stream(:input)),
    (:stdout, standard_stream(:output)),
    (:stderr, standard_stream(:error)),
  ])
  groups: List<List<Sink>> = if outputs_are_shared() {
    [[:stdout, :stderr]]
  } else {
    [[:stdout], [:stderr]]
  }

  destinations = groups.map(sinks => Destination.new(sinks, conns[sinks[0]]))
  Caller { conns, destinations, pipes: piped_sinks(), last_activity: Clock.monotonic() }
}

fn standard_stream(which: exec.Stream) -> ConnId {
  match Exec.standard_stream(which) {
    :ok(conn) => conn
    :failed(cause) => fail Failure { message: "can't use standard {which.name}: {cause}" }
  }
}

fn path_of(sink: Sink) -> Path {
  if sink is :stdout { "/proc/self/fd/1" } else { "/proc/self/fd/2" }
}

// Without /proc they're taken to be apart, which only affects their order.
fn outputs_are_shared() -> Bool {
  io.is_same_file(path_of(:stdout), path_of(:stderr)) catch _ { false }
}

fn piped_sinks() -> List<Sink> {
  var sinks = List<Sink>()
  if kind_of(:stdout) == :pipe { sinks.push(:stdout) }
  if kind_of(:stderr) == :pipe { sinks.push(:stderr) }
  sinks
}

// Without /proc it's unknown, and a closing is noticed at the next write.
fn kind_of(sink: Sink) -> FileKind {
  (file_details.metadata(path_of(sink), true)?.kind else FileKind.unknown) catch _ { :unknown }
}

pub fn Caller.has_terminal(self) -> Bool {
  Terminal.is_terminal(:input) and Terminal.is_terminal(:output) and not @is_in_background()
}

fn Caller.is_in_background(self) -> Bool { keyboard.is_lent_out(@conns[:stdin]) }

// Takes over the caller's terminal, and returns the modes that it had.
pub fn Caller.make_raw(edit self) -> exec.TerminalModes {
  (modes, keys) = keyboard.take_over(@conns[:stdin])
  @typed_ahead = keys
  @is_raw = true
  modes
}

fn Caller.restore_terminal(edit self) {
  if replace(edit @is_raw, false) { keyboard.give_back() }
}

// Returns the rows and columns of its terminal.
pub fn Caller.window_size(self) -> (Int, Int)? {
  :ok(rows, columns) = Exec.window_size(@conns[:stdin]) else return none
  (rows, columns)
}

// Returns the new signals that aren't part of the conversation, since a window or a shell may send
// them at any time.
pub fn Caller.take_asides(edit self) -> List<SignalKind> { replace(edit @asides, []) }

pub fn Caller.has_merged_outputs(self) -> Bool { @destinations.size == 1 }

// Whether it may read the two outputs as one. Sharing a terminal or /dev/null doesn't suggest that.
pub fn Caller.captures_merged_outputs(self) -> Bool {
  @has_merged_outputs() and kind_of(:stdout) is not :char_device
}

// From now on, its input is neither read nor waited for. It isn't closed either, since whoever is
// writing to it would have had until the helper's exit.
pub fn Caller.leave_input(edit self) { @keeps_input = true }

pub fn Caller.is_talking(self) -> Bool {
  not @keeps_input and not @has_input_ended and not @closed.has(:stdin)
}

// Returns the input that has arrived. Its end is returned once.
pub fn Caller.read(edit self) -> Arrival {
  claim if old @keeps_input { result is :nothing and Net.read_some never called }

  if not @is_talking() or @is_in_background() { return :nothing }

  if not @typed_ahead.is_empty() { return :bytes(replace(edit @typed_ahead, [])) }

  arrival = waiting.read_arrived(@conns[:stdin])
  if arrival is :ended { @has_input_ended = true }
  if arrival is not :nothing { @last_activity = Clock.monotonic() }
  arrival
}

pub fn Caller.has_room(self, sink: Sink) -> Bool {
  not @destinations.any(
    destination => destination.sinks.has(sink) and destination.outlet.backlog() > 0
  )
}

pub fn Caller.has_backlog(self) -> Bool {
  @destinations.any(destination => destination.outlet.backlog() > 0)
}

// Writes now if there's room, so that stdout and stderr keep their order, and queues the rest.
pub fn Caller.send(edit self, sink: Sink, bytes: [u8]) {
  for edit destination in @destinations {
    if destination.is_open and destination.sinks.has(sink) { destination.outlet.add(bytes) }
  }

  @flush()
}

// Closes a stream, once its output has been delivered.
pub fn Caller.close(edit self, stream: Stream) {
  // A terminal has to stay raw until its output is written, so its input is closed with that.
  if stream is :stdin and not @is_raw { Net.close(@conns[:stdin]) }
  @closed.add(stream)
  @flush()
}

pub fn Caller.flush(edit self) {
  for at in 0..@destinations.size {
    match @destinations[at].outlet.flush() {
      :idle => {}
      :progressed => @last_activity = Clock.monotonic()
      :broken => @hang_up(at)
    }

    destination = @destinations[at]
    is_done = destination.outlet.backlog() == 0 and destination.sinks.all(sink => @closed.has(sink))
    if destination.is_open and is_done { @shut(at) }
  }
}

fn Caller.shut(edit self, at: Int) {
  if @is_raw and @destinations[at].sinks.has(:stdout) {
    @restore_terminal()
    @closed.add(:stdin)
    Net.close(@conns[:stdin])
  }

  for sink in @destinations[at].sinks { Net.close(@conns[sink]) }
  @destinations[at].is_open = false
}

// Takes note that a destination takes no more, usually because the caller has closed its end.
fn Caller.hang_up(edit self, at: Int) {
  edit destination = @destinations[at]
  if not destination.is_open { return }

  destination.is_open = false
  if not destination.can_hang_up { @lost_output = destination.sinks[0] }
  for sink in destination.sinks { @cues.push(:close(sink)) }
}

pub fn Caller.has_cues(self) -> Bool { not @cues.is_empty() }

// Returns the signals and closed outputs that have been noticed since the last call.
pub fn Caller.take_cues(edit self) -> List<Cue> { replace(edit @cues, []) }

// Says what to wait for: room for queued output, input if `reads`, and the closing of `watched`.
pub fn Caller.watch(self, reads: Bool, watched: [Sink]) -> Watch {
  claim if @keeps_input { result.readable.is_empty() }

  var watch = Watch {}
  if reads and @is_talking() {
    if @is_in_background() {
      watch.limit_to(background_check_interval)
    } else {
      watch.readable.push(@conns[:stdin])
    }
  }

  for destination in @destinations {
    if destination.outlet.backlog() > 0 {
      watch.writable.push(destination.outlet.conn)
    } else if destination.is_open and watched.any(sink => destination.sinks.has(sink)) {
      watch.closable.push((destination.sinks[0], destination.outlet.conn))
    }
  }

  watch
}

fn Caller.receive(edit self, signal: SignalKind) {
  if signal is :winch | :cont {
    @asides.push_unique(signal)
  } else {
    @cues.push(:signal(signal))
    @signals_received.add(signal)
    @last_activity = Clock.monotonic()
  }
}

// A wait that's ended by input may miss a signal that was sent ahead of that input.
pub fn Caller.collect(edit self, signals: SignalQueue) {
  while signals.next(wait: 0s) is some(signal) { @receive(signal) }
}

pub fn Caller.wake(edit self, wakeup: Wakeup) {
  if wakeup.signal is some(signal) { @receive(signal) }
  for at in 0..@destinations.size {
    if wakeup.closed.has(@destinations[at].sinks[0]) { @hang_up(at) }
  }

  @flush()
}

// How long to wait for the last output to be read. A caller that stops a helper by a signal needn't
// read what's left, and may be waiting for the exit. So may one with a terminal, since how much
// that holds depends on how it was written.
pub fn Caller.patience(self, ending: Ending) -> Duration {
  was_stopped = @signals_received.any(signal => {
    signal is :term | :int | :hup | :quit or ending == :killed(signal)
  })

  if was_stopped { short_patience } else if @is_raw { long_patience } else { forever }
}

// Delivers the queued output. Returns early if there's a cue to take, or if none of it is read for
// `patience`.
pub fn Caller.deliver(edit self, signals: SignalQueue, patience: Duration) {
  claim @keeps_input == old @keeps_input
  claim if old @keeps_input { waiting.read_arrived never called }

  @last_activity = Clock.monotonic()
  while @cues.is_empty() and @has_backlog() {
    // A caller that's stuck writing to us would never get around to reading.
    if @is_raw { _ = @read() } else { @close(:stdin) }

    left = patience - (Clock.monotonic() - @last_activity)
    if left <= 0s { return }
    var watch = @watch(@is_raw, [])
    watch.limit_to(min(left, repack_interval))
    if not watch.writable.is_empty() { @wake(waiting.wait(watch, signals)) }
    if Clock.monotonic() - @last_activity >= repack_interval { @repack() }
  }
}

// Gets ready for the exit: its terminal is as it was, and any queued output will still reach it.
pub fn Caller.finish(edit self) {
  was_raw = @is_raw
  @restore_terminal()
  for edit destination in @destinations {
    conn = destination.outlet.conn
    rest = destination.outlet.take_unsent()
    if not rest.is_empty() {
      courier.send(conn, if was_raw { keyboard.without_added_returns(conn, rest) } else { rest })
    }
  }
}

// A caller may wait for the exit before it reads, if the helper's own writes fitted in the pipe.
fn Caller.repack(edit self) {
  for at in 0..@destinations.size {
    sink = @destinations[at].sinks[0]
    edit outlet = @destinations[at].outlet
    if @pipes.has(sink) and outlet.nearly_fits() and outlet.repack(path_of(sink)) is :broken {
      @hang_up(at)
    }
  }
}
