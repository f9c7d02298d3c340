// The terminal that a caller gave us. While we have it, it's raw: echo, line editing and Ctrl-C are
// the work of the helper's own terminal, and so they're in the recording.
import exec { TerminalModes }
import net { ConnId }
import unix
import ./failure { Failure }
import ./waiting

// Whether this is our controlling terminal and another job has it. To read it or set its modes
// would then stop this program, though the helper might never have touched it.
pub fn is_lent_out(input: ConnId) -> Bool {
  Exec.foreground(input) is :ok(group) and group != 0 and group != Process.identity().process_group
}

// A terminal holds 4,096 bytes of input, so it can't have more lines than that.
const max_lines = 4096

// Makes the terminal raw. Returns the modes that it had, and the keys that were typed ahead.
pub fn take_over(terminal: ConnId) -> (TerminalModes, List<u8>) {
  :ok(modes) = Exec.modes(terminal) else fail Failure { message: "can't read the terminal's modes" }
  keys = if modes.has(:icanon) { read_finished_lines(terminal, modes.character(:eof)) } else { [] }
  if Terminal.set_input_mode(:raw) is :failed(cause) {
    fail Failure { message: "can't make the terminal raw: {cause}" }
  }

  (modes, keys)
}

// Going raw would turn each Ctrl-D that's waiting into a zero byte, so those are read first.
fn read_finished_lines(terminal: ConnId, eof_key: u8) -> List<u8> {
  var keys = List<u8>()
  for _ in 0..max_lines {
    match waiting.read_arrived(terminal) {
      :bytes(line) => {
        keys.extend(line)
        if not line.ends_with("\n") { keys.push(eof_key) }
      }
      :ended => keys.push(eof_key)
      :nothing => break
    }
  }

  keys
}

// This fails only if the terminal has hung up, and then its modes don't matter.
pub fn give_back() { _ = Terminal.set_input_mode(:normal) }

// Output that's meant for a raw terminal already has the CRs that a normal one adds.
pub fn without_added_returns(conn: ConnId, output: [u8]) -> List<u8> {
  adds_returns = Exec.modes(conn) is :ok(modes) and modes.has(:opost) and modes.has(:onlcr)
  if adds_returns { output.replace("\r\n", "\n") } else { copy output }
}

// A terminal turns CR into LF until it's raw, so which one we get for Enter depends on timing.
pub fn with_enter_as_newline(keys: [u8]) -> List<u8> {
  keys.map(key => if key == '\r' { u8('\n') } else { key })
}
