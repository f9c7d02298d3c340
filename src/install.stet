// Writes the script that takes a helper's place, for callers whose command line can't be changed.
import file_details
import io
import shlex
import system
import unix
import ./failure { Failure }

fn script_text(standin: Str, folder: Str, helper: Str) -> Text {
  """
    #!/bin/sh
    # Stands in for a helper. With STANDIN_MODE=record, it runs the real one and records it.
    exec {shlex.quote(standin)} "$\{STANDIN_MODE:-replay}" $STANDIN_OPTIONS {shlex.quote(folder)} {shlex.quote(helper)} "$@"

    """
}

// The helper needn't exist, since a machine that only replays may not have it.
pub fn install(script: Path, folder: Path, helper: Path) {
  :ok(standin) = Process.program_path()
    else fail Failure { message: "can't find this program's own file" }
  io.make_folders(folder)
  text = script_text(standin, io.real_path(folder), "{helper}")

  // What's there may be the only copy of the real helper, so it's never replaced.
  io.save_new(script, system.raw_name_bytes(text))
  if io.is_same_file(script, helper) {
    io.remove(script)
    fail Failure { message: "the script would run itself, so keep the real helper somewhere else" }
  }

  file_details.chmod(script, 0o755)
}
