import cli
import io
import settings
import sockets
import system
import unix
import ./caller { Caller, caught_signals }
import ./failure { Failure }
import ./folder
import ./helper { Helper }
import ./install
import ./listing
import ./notation
import ./player { Player }
import ./recording { Ending, Link, Piece, Recording }
import ./relay
import ./replay
import ./vary

// Records a conversation with a helper command, and impersonates the helper later.
type Command =
  // run COMMAND, and save the conversation in FOLDER
  | record(folder: cli.File, command: cli.Rest, RecordOptions)
  // play the helper in COMMAND from FOLDER
  | replay(folder: cli.File, command: cli.Rest, ReplayOptions)
  // write a SCRIPT that stands in for the HELPER at an absolute path
  | install(script: cli.File, folder: cli.File, helper: cli.File)
  | list(folder: cli.File)  // check and summarize the recordings in FOLDER
  | show(file: cli.File)    // check a recording, and print it

data RecordOptions {
  pty: Bool,              // give the helper a pseudo-terminal, even if the caller has no terminal
  pipes: Bool,            // give the helper a pipe for each stream, whatever the caller has
  no_input: Bool,         // give the helper pipes and an empty input, and never read the caller's
  vary: List<vary.Kind>,  // mark each such detail in the arguments and input as changing
  name: Name?,            // save it as NAME.rec, replacing any such recording
}
  where not (pty and pipes), "choose --pty or --pipes, and not both",
    not (pty and no_input), "choose --no-input or --pty, and not both"

type Name = Text
  where not it.is_empty() and not it.starts_with(".") and not it.has('/'),
    "has to be a file name that doesn't start with a dot"

data ReplayOptions {
  settle: Pause = 500ms,  // when recordings disagree, how long to wait for more input
  timeout: Pause?,        // fail if it's the caller's turn for this long
}

type Pause = Duration where it > 0s, "has to be more than zero"

Command is cli.Cli
RecordOptions is cli.Cli { name as "--name NAME", vary as "--vary" }
ReplayOptions is cli.Cli

// A helper's command line.
data Call { program: Text, arguments: List<Text> }

fn Call.from(command: cli.Rest) -> Call {
  words = command.texts()
  start = if words.first() == "--" { 1 } else { 0 }
  if start == words.size or words[start].starts_with("-") {
    fail cli.invalid("standin", "expected options, then a folder, then the helper's command")
  }

  Call { program: words[start], arguments: copy words[start + 1..] }
}

// A helper is known by its file name, so recordings work wherever it was installed.
fn Call.helper(self) -> Str {
  (whole, name) = @program.cut_last('/')
  name else whole
}

fn Call.exact_arguments(self) -> List<List<Piece>> {
  @arguments.map(argument => {
    pieces: List<Piece> = [:exact(system.raw_name_bytes(argument))]
    pieces
  })
}

// Catches the caller's signals while `talk` runs, and leaves its terminal as it was.
fn with_caller<E>(talk: fn(edit Caller, sockets.SignalQueue) -> Ending fails E) -> Ending {
  sockets.receive_signals(caught_signals, signals => {
    var caller = Caller.new()
    ending = talk(edit caller, signals) catch e {
      caller.finish() catch _ {}  // The first failure is the one to report.
      fail e
    }

    caller.finish()
    ending
  })
}

table link_for(has_terminal: Bool, wants_pipes: Bool, wants_pty: Bool, no_input: Bool) -> Link {
  _    | _    | _    | true => :no_input
  _    | true | _    | _    => :pipes
  true | _    | _    | _    => :terminal
  _    | _    | true | _    => :pty
  _    | _    | _    | _    => :pipes
}

fn run_record(place: Path, call: Call, options: RecordOptions) -> Ending {
  io.make_folders(place)
  with_caller((edit caller, signals) => {
    link = link_for(caller.has_terminal(), options.pipes, options.pty, options.no_input)
    if link is :no_input { caller.leave_input() }

    // Only a shared pipe can show the order of the helper's writes.
    has_merged_outputs =
      link is :pipes | :no_input and caller.captures_merged_outputs() and not options.pipes
    start = match link {
      :pipes | :no_input => helper.piped(has_merged_outputs)
      :pty => helper.on_new_terminal()
      :terminal => helper.on_copy_of_terminal(
        caller.make_raw(),
        caller.window_size(),
        caller.has_merged_outputs(),
      )
    }

    running = Helper.start(call.program, call.arguments, start)
    (steps, ending) = relay.run(running, edit caller, signals)
    if caller.lost_output is some(sink) {
      fail Failure { message: "{sink.name} couldn't be written, so nothing was saved" }
    }

    var recording = Recording {
      helper: call.helper(),
      arguments: call.exact_arguments(),
      link,
      has_merged_outputs,
      has_unread_output: caller.has_backlog(),
      steps,
      ending,
    }

    vary.mark_details(edit recording, options.vary)
    folder.save(place, options.name, recording)
    ending
  })
}

fn run_replay(place: Path, call: Call, options: ReplayOptions) -> Ending {
  with_caller((edit caller, signals) => {
    var saved = folder.load(place)
    saved.retain(one => one.recording.helper == call.helper())
    if saved.is_empty() {
      fail Failure { message: "{place} has no recording of {call.helper()}" }
    }

    var player =
      Player.new(saved, call.arguments, caller.has_terminal(), caller.has_merged_outputs())
    if not player.has_input { caller.leave_input() }
    if player.uses_terminal { _ = caller.make_raw() }
    timing = replay.Timing { settle: options.settle, timeout: options.timeout else forever }
    replay.play(edit player, edit caller, signals, timing)
  })
}

fn run(command: Command) -> Ending {
  match command {
    :record(place, words, options) => return run_record(place.path(), Call.from(words), options)
    :replay(place, words, options) => return run_replay(place.path(), Call.from(words), options)
    :install(script, place, real) => {
      if not real.text().starts_with("/") {
        fail cli.invalid("standin", "HELPER has to be an absolute path")
      }

      install.install(script.path(), place.path(), real.path())
    }
    :list(place) => for saved in folder.load(place.path()) {
      io.write_stdout(listing.describe(saved))
    }
    :show(file) => io.write_stdout(notation.write(folder.load_file(file.path())))
  }

  :exited(0)
}

fn report(problem: Failure) -> u8 {
  message = "standin: {problem.message}"
  copy_to_log(message) catch e { io.print_error("standin: can't write to STANDIN_LOG: {e}") }
  io.print_error(message)
  problem.exit_code
}

// A caller may throw away its helper's errors, or the recording may have closed that stream.
fn copy_to_log(message: Str) {
  if settings.path("STANDIN_LOG") is some(log) { io.append_lines(log, "{message}\n") }
}

fn main() -> u8 {
  command = cli.read<Command>("standin") catch e { return cli.report(e) }
  ending = run(command) catch e {
    return match e {
      Failure(problem) => report(problem)
      io.Error(problem) => report(Failure { message: problem.unquoted() })
      cli.Error(problem) => cli.report(problem)
    }
  }

  match ending {
    :exited(code) => code
    :killed(signal) => {
      // A core file of the stand-in would be of no use to anyone.
      _ = ProcessControl.set_resource_limit(:core, 0, 0)
      Signals.exit_with_signal(signal)
      signal.exit_code()
    }
  }
}
