import cli
import io
import ./notation

// Records a conversation with a helper command, and impersonates the helper later.
type Command =
  | show(file: cli.File)  // check a recording, and print it

Command is cli.Cli

fn main() -> u8 {
  command = cli.read<Command>("standin") catch e { return cli.report(e) }
  match command {
    :show(file) => io.write_stdout(notation.write(notation.parse(io.read(file.path()))))
  }

  0
}
