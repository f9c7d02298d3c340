import cli
import io
import ./failure { Failure }
import ./folder
import ./listing
import ./notation

// Records a conversation with a helper command, and impersonates the helper later.
type Command =
  | list(folder: cli.File)  // check and summarize the recordings in FOLDER
  | show(file: cli.File)    // check a recording, and print it

Command is cli.Cli

fn run(command: Command) {
  match command {
    :list(place) => for saved in folder.load(place.path()) {
      io.write_stdout(listing.describe(saved))
    }
    :show(file) => io.write_stdout(notation.write(folder.load_file(file.path())))
  }
}

fn report(problem: Failure) -> u8 {
  io.print_error("standin: {problem.message}")
  problem.exit_code
}

fn main() -> u8 {
  command = cli.read<Command>("standin") catch e { return cli.report(e) }
  run(command) catch e {
    return match e {
      Failure(problem) => report(problem)
      io.Error(problem) => report(Failure { message: problem.unquoted() })
    }
  }

  0
}
