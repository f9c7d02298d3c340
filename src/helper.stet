// The real helper, running as a child process.
import exec
import net { ConnId }
import unix { SignalKind }
import ./failure { Failure }
import ./outlet { Outlet }
import ./recording { Ending, Sink, Stream }
import ./waiting { Arrival, Watch, chunk_bytes }

pub type Helper {
  child: exec.Child,
  input: Outlet,
  input_state: InputState = :open,
  outputs: Map<Sink, ConnId>,                    // those that are still open
  pub readonly has_refused_input: Bool = false,  // whether some input could never be delivered
}

// It's `ending` while queued input is still ahead of the end.
type InputState = open | ending | closed

pub fn Helper.start(program: Str, arguments: [Text]) -> Helper {
  // In our process group it can still prompt on the terminal, as it could without us.
  options = exec.Start {
    input: :pipe,
    output: :pipe,
    error: :pipe,
    group: :inherit,
    passes_inherited_fds: true,
  }

  // The exit codes are a shell's.
  child = match exec.start(exec.any_program(program, arguments), options) {
    :started(started) => started
    :not_runnable => fail Failure { message: "{program} isn't a program", exit_code: 126 }
    :failed(cause) => fail Failure {
      message: "can't run {program}: {cause}",
      exit_code: if cause is :missing { 127 } else { 126 },
    }
  }

  input = Exec.stream(child, :input) else panic("its input is ours to write")
  var outputs = Map<Sink, ConnId>()
  outputs[:stdout] = Exec.stream(child, :output) else panic("its output is a pipe")
  outputs[:stderr] = Exec.stream(child, :error) else panic("its errors are a pipe")
  Helper { child, input: Outlet.new(input), outputs }
}

// Input is taken from the caller only as fast as the helper takes it from us.
pub fn Helper.has_room(self) -> Bool { @input_state is :open and @input.backlog() == 0 }

pub fn Helper.send(edit self, bytes: [u8]) { @input.add(bytes) }

pub fn Helper.end_input(edit self) { @input_state = :ending }

// Writes the input that there's room for. Returns false if that finds it closed by the helper.
pub fn Helper.flush(edit self) -> Bool {
  if @input_state is :closed { return true }

  if @input.flush() is :broken {
    @has_refused_input = true
    return false
  }

  if @input_state is :ending and @input.backlog() == 0 { @close(:stdin) }
  true
}

// Returns the output that has arrived. Its end is returned once.
pub fn Helper.read(edit self, sink: Sink) -> Arrival {
  arrival = waiting.read_arrived(@outputs.get(sink) else return :nothing)
  if arrival is :ended { @close(sink) }
  arrival
}

// Closes our end of one of its streams.
pub fn Helper.close(edit self, stream: Stream) {
  if Sink.of(stream) is some(sink) {
    if @outputs.swap_remove(sink) is some(conn) { Net.close(conn) }
  } else if @input_state is not :closed {
    if @input.backlog() > 0 { @has_refused_input = true }
    @input_state = :closed
    Net.close(@input.conn)
  }
}

pub fn Helper.has_open_output(self) -> Bool { not @outputs.is_empty() }

// This fails only if the helper has exited or become another user, when the caller's would too.
pub fn Helper.signal(self, signal: SignalKind) { _ = Exec.signal(@child, signal, false) }

// Adds what to wait for: output on `sinks`, and room in its input or the closing of that.
pub fn Helper.add_to(self, edit watch: Watch, sinks: [Sink]) {
  for sink, conn in @outputs {
    if sinks.has(sink) { watch.readable.push(conn) }
  }

  if @input_state is :closed { return }

  if @input.backlog() > 0 {
    watch.writable.push(@input.conn)
  } else {
    watch.closable.push((:stdin, @input.conn))
  }
}

pub fn Helper.id(self) -> exec.ChildId { @child.id() }

pub fn Helper.has_ended(self) -> Bool { Exec.has_ended(@child) }

pub fn Helper.wait_for_ending(self) -> Ending {
  match exec.wait_for_end(@child) {
    :exited(code) => :exited(u8(code))
    :killed(number) => :killed(SignalKind.of_number(number)
      else fail Failure { message: "the helper died by signal {number}, which can't be replayed" })
    :gone | :timed_out => panic("the helper is waited for once, with no time limit")
  }
}
