// A process that outlives this one, to deliver output that the caller hasn't made room for yet.
import exec
import net { ConnId }
import ./failure { Failure }

// Leaves dd to write the bytes. It ends when they've been read, or when the reader has gone.
pub fn send(conn: ConnId, bytes: [u8]) {
  // As a single block, they're all taken from us before any is written.
  command: exec.Command = "/bin/dd bs={bytes.size} count=1 iflag=fullblock"
  options = exec.Start {
    input: :pipe,
    output: :conn(conn),
    group: :new_session,
    input_permit: exec.any_input(),
  }

  lost = Failure { message: "unread output was lost, since /bin/dd couldn't take it" }
  :started(child) = exec.start_detached(command, options) else fail lost
  input = Exec.stream(child, :input) else panic("its input is a pipe")
  if Net.write(input, bytes) is not :sent { fail lost }
  Net.close(input)
}
