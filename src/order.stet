// Finds steps that can't be played where they stand, as an edit to a recording may leave.
import ./marks { Label }
import ./recording { Piece, Step, Stream }

pub table Fault | message: Str {
  unended_mark  | "a mark of no fixed length needs text or the end of input after it, to show where it ends"
  closed        | "that stream is already closed"
  unknown_label | "no mark above has that label"
}

// What the steps so far allow next.
pub data OrderCheck {
  closed: Set<Stream> = Set(),
  is_in_open_mark: Bool = false,
  labels: Set<Label> = Set(),
}

pub fn OrderCheck.note_label(edit self, piece: Piece) {
  if piece is :mark(_, some(label)) { @labels.add(label) }
}

// Takes note of the next step, unless it has a fault.
pub fn OrderCheck.admit(edit self, step: Step) -> Fault? {
  if step is :input(:exact(bytes)) and bytes.is_empty() { return none }

  // Otherwise a reply could be given when only the first byte of the detail had arrived.
  if @is_in_open_mark and step is not :input(:exact(_)) | :cue(:close(:stdin)) {
    return :unended_mark
  }

  match step {
    :input(piece) => {
      if @closed.has(:stdin) { return :closed }
      @note_label(piece)
    }
    :more_input => @closed.add(:stdin)
    :output(sink, _) => if @closed.has(sink) { return :closed }
    :repeat(sink, repeat) => {
      if @closed.has(sink) { return :closed }
      if not @labels.has(repeat.label) { return :unknown_label }
    }
    :close(stream) => @closed.add(stream)
    :cue(:close(:stdin)) => @closed.add(:stdin)
    :cue(_) => {}
  }

  @is_in_open_mark = step is :input(piece) and piece.is_open_ended()
  none
}

pub fn OrderCheck.fault_at_end(self) -> Fault? {
  if @is_in_open_mark { :unended_mark } else { none }
}
