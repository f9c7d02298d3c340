// Reaches the reading end of a pipe that we write to.
import exec
import ./failure { Failure }

// Empties the pipe at `path`, and returns what was in it. Without /proc or dd, it takes nothing.
//
// That has to be a single read, or the real reader could get bytes from the middle. Stet's reads
// stop at 64 KB, and a pipe can be made larger, so dd does it.
pub fn take_unread(path: Path) -> List<u8> {
  :ok(reader) = Exec.open_stream(path, :reads) else return []
  options = exec.Start { input: :conn(reader.id()), input_permit: exec.any_input() }
  run = exec.run("/bin/dd bs=16M count=1 iflag=nonblock", options) catch _ { return [] }
  if run.status is :killed(_) { fail Failure { message: "some output may have been lost" } }
  take run.unchecked_output
}
