// The real helper, running as a child process.
import exec
import io
import net { ConnId }
import system
import unix { SignalKind }
import ./failure { Failure }
import ./outlet { Outlet }
import ./recording { Ending, Sink, Stream }
import ./waiting { Arrival, Watch }

pub type Helper {
  child: exec.Child,
  input: Outlet,
  terminal: ConnId?,  // If it has one, that's both its input and its stdout.
  next_eof_key: MonotonicTime? = none,
  input_state: InputState = :open,
  outputs: Map<Sink, ConnId>,  // those that are still open
  has_merged_errors: Bool,
  pub readonly has_refused_input: Bool = false,  // whether some input could never be delivered
}

// It's `ending` while queued input is still ahead of the end.
type InputState = open | ending | closed

// A terminal's input never ends. Its Ctrl-D ends just one read, and is lost if the helper changes
// modes, so it's pressed again this often.
const eof_key_interval = 250ms

pub fn piped(merges_outputs: Bool) -> exec.Start {
  // In our process group it can still prompt on the terminal, as it could without us.
  exec.Start {
    input: :pipe,
    output: :pipe,
    error: if merges_outputs { :same_as_output } else { :pipe },
    group: :inherit,
    passes_inherited_fds: true,
  }
}

pub fn on_new_terminal() -> exec.Start {
  exec.Start {
    input: :terminal,
    output: :terminal,
    error: :terminal,
    rows: 24,
    columns: 80,
    passes_inherited_fds: true,
  }
}

// A terminal like the caller's. Errors that the caller keeps apart from that stay apart.
pub fn on_copy_of_terminal(
  modes: exec.TerminalModes,
  size: (Int, Int)?,
  has_errors: Bool,
) -> exec.Start {
  var options = exec.Start { ..on_new_terminal(), terminal_modes: modes }
  if size is some((rows, columns)) {
    options.rows = rows
    options.columns = columns
  }

  if not has_errors { options.error = :pipe }
  options
}

pub fn Helper.start(program: Str, arguments: [Text], options: exec.Start) -> Helper {
  // The exit codes are a shell's.
  child = match exec.start(exec.any_program(program, arguments), options) {
    :started(started) => started
    :not_runnable => fail Failure { message: "{program} isn't a program", exit_code: 126 }
    :failed(cause) => fail Failure {
      message: "can't run {program}: {cause}",
      exit_code: if cause is :missing { 127 } else { 126 },
    }
  }

  close_inherited_descriptors()
  input = Exec.stream(child, :input) else panic("its input is ours to write")
  var outputs = Map<Sink, ConnId>()
  terminal: ConnId? = if options.input is :terminal { input } else { none }
  outputs[:stdout] = terminal else Exec.stream(child, :output) else panic("its output is a pipe")
  if options.error is :pipe {
    outputs[:stderr] = Exec.stream(child, :error) else panic("its errors are a pipe")
  }

  Helper {
    child,
    input: Outlet.new(input),
    terminal,
    outputs,
    has_merged_errors: options.error is not :pipe,
  }
}

// The helper has the caller's descriptors above 2, and our copies would hide its closing of them.
// Without /proc they stay open.
fn close_inherited_descriptors() {
  names = io.list_names("/proc/self/fd") catch _ { return }
  for name in names {
    if name is not "0" | "1" | "2" and Exec.inherited(system.any_setting(name)) is :ok(conn) {
      Net.close(conn)
    }
  }
}

// Input is taken from the caller only as fast as the helper takes it from us.
pub fn Helper.has_room(self) -> Bool { @input_state is :open and @input.backlog() == 0 }

pub fn Helper.send(edit self, bytes: [u8]) { @input.add(bytes) }

pub fn Helper.end_input(edit self) {
  if @input_state is :open { @input_state = :ending }
}

// Writes the input that there's room for. Returns false if that finds it closed by the helper.
pub fn Helper.flush(edit self) -> Bool {
  if @input_state is :closed { return true }

  if @input_state is :ending and @terminal is some(terminal) { @press_eof_key(terminal) }
  if @input.flush() is :broken {
    @has_refused_input = true
    return false
  }

  if @input_state is :ending and @input.backlog() == 0 and @terminal is none { @close(:stdin) }
  true
}

fn Helper.press_eof_key(edit self, terminal: ConnId) {
  now = Clock.monotonic()
  if @next_eof_key is some(due) and now < due { return }

  @next_eof_key = now + eof_key_interval
  if @input.backlog() == 0 and Exec.modes(terminal) is :ok(modes) and modes.character(:eof) != 0 {
    @input.add([modes.character(:eof)])
  }
}

// Returns the streams that have closed if this one has.
pub fn Helper.closed_with(self, stream: Stream) -> List<Stream> {
  if stream is :stdout and @has_merged_errors { [:stdout, :stderr] } else { [stream] }
}

// Returns the output that has arrived. Its end is returned once.
pub fn Helper.read(edit self, sink: Sink) -> Arrival {
  arrival = waiting.read_arrived(@outputs.get(sink) else return :nothing)
  if arrival is :ended { @close(sink) }
  arrival
}

// Passes on that the caller has stopped reading. A terminal can only be hung up altogether.
pub fn Helper.hang_up(edit self, stream: Stream) {
  @close(stream)
  if stream is :stdout and @terminal is some(terminal) {
    @close(:stdin)
    Net.close(terminal)
  }
}

// Stops using one of its streams. A terminal stays open, since closing that would kill the helper.
pub fn Helper.close(edit self, stream: Stream) {
  if Sink.of(stream) is some(sink) {
    if @outputs.swap_remove(sink) is some(conn) and (sink is :stderr or @terminal is none) {
      Net.close(conn)
    }
  } else if @input_state is not :closed {
    if @input.backlog() > 0 { @has_refused_input = true }
    @input_state = :closed
    if @terminal is none { Net.close(@input.conn) }
  }
}

pub fn Helper.has_open_output(self) -> Bool { not @outputs.is_empty() }

// This fails only if the helper has exited or become another user, when the caller's would too.
pub fn Helper.signal(self, signal: SignalKind) { _ = Exec.signal(@child, signal, false) }

// Returns whether its terminal's size has changed, which sends it SIGWINCH.
pub fn Helper.resize(self, size: (Int, Int)?) -> Bool {
  (some(terminal), some((rows, columns))) = (@terminal, size) else return false
  Exec.window_size(terminal) != :ok(rows, columns) and Exec.resize(terminal, rows, columns) is :done
}

// Adds what to wait for: output on `sinks`, and room in its input or the closing of that.
pub fn Helper.add_to(self, edit watch: Watch, sinks: [Sink]) {
  for sink, conn in @outputs {
    if sinks.has(sink) { watch.readable.push(conn) }
  }

  if @input_state is :closed { return }

  if @next_eof_key is some(due) { watch.limit_to(due - Clock.monotonic()) }
  if @input.backlog() > 0 {
    watch.writable.push(@input.conn)
  } else if @terminal is none {
    watch.closable.push((:stdin, @input.conn))
  }
}

pub fn Helper.id(self) -> exec.ChildId { @child.id() }

pub fn Helper.has_ended(self) -> Bool { Exec.has_ended(@child) }

pub fn Helper.wait_for_ending(self) -> Ending {
  match exec.wait_for_end(@child) {
    :exited(code) => :exited(u8(code))
    :killed(number) => :killed(SignalKind.of_number(number)
      else fail Failure { message: "the helper died by signal {number}, which can't be replayed" })
    :gone | :timed_out => panic("the helper is waited for once, with no time limit")
  }
}
