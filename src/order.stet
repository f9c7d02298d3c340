// Finds steps that can't be played where they stand, as an edit to a recording may leave.
import ./recording { Step, Stream }

pub table Fault | message: Str {
  unended_mark  | "a mark of no fixed length needs text or the end of input after it, to show where it ends"
  closed        | "that stream is already closed"
}

// What the steps so far allow next.
pub data OrderCheck { closed: Set<Stream> = Set(), is_in_open_mark: Bool = false }

// Takes note of the next step, unless it has a fault.
pub fn OrderCheck.admit(edit self, step: Step) -> Fault? {
  if step is :input(:exact(bytes)) and bytes.is_empty() { return none }

  // Otherwise a reply could be given when only the first byte of the detail had arrived.
  if @is_in_open_mark and step is not :input(:exact(_)) | :cue(:close(:stdin)) {
    return :unended_mark
  }

  match step {
    :input(_) => if @closed.has(:stdin) { return :closed }
    :more_input => @closed.add(:stdin)
    :output(sink, _) => if @closed.has(sink) { return :closed }
    :close(stream) => @closed.add(stream)
    :cue(:close(:stdin)) => @closed.add(:stdin)
    :cue(_) => {}
  }

  @is_in_open_mark = step is :input(piece) and piece.is_open_ended()
  none
}

pub fn OrderCheck.fault_at_end(self) -> Fault? {
  if @is_in_open_mark { :unended_mark } else { none }
}
