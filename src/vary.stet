// Puts marks in a fresh recording, for --vary, so that the tester needn't edit it.
import ./marks { Label, Mark }
import ./matcher
import ./recording { Piece, Recording, Sink, Step, add_step }

// Only these can be recognized by their shape alone.
pub table Kind | mark: Mark {
  date         | :date
  time         | :time
  uuid         | :uuid
}

data Found { start: Int, end: Int, mark: Mark }

// The details that the caller has given so far.
type Labels { by_detail: Map<List<u8>, Label> = Map() }

// Marks each such detail in the arguments and the input, and has later replies repeat it.
pub fn mark_details(edit recording: Recording, kinds: [Kind]) {
  if kinds.is_empty() { return }

  var labels = Labels {}
  for edit argument in recording.arguments {
    argument = argument.flat_map(piece => labels.mark(piece, kinds))
  }

  for step in take replace(edit recording.steps, []) {
    match step {
      :input(piece) => for part in take labels.mark(piece, kinds) {
        recording.steps.push(:input(part))
      }
      :output(sink, bytes) => recording.steps.append(labels.repeat_in(sink, bytes, kinds))
      :more_input | :cue(_) | :repeat(_, _) | :close(_) => recording.steps.push(step)
    }
  }
}

fn Labels.mark(edit self, piece: Piece, kinds: [Kind]) -> List<Piece> {
  :exact(bytes) = piece else return [piece]
  var pieces = List<Piece>(), done = 0
  for found in find_details(bytes, kinds) {
    if found.start > done { pieces.push(:exact(bytes[done..found.start])) }
    fresh: Label = "{found.mark.name}{@by_detail.size + 1}"
    pieces.push(:mark(found.mark, @by_detail.get_or_insert(bytes[found.start..found.end], fresh)))
    done = found.end
  }

  if done < bytes.size { pieces.push(:exact(bytes[done..])) }
  pieces
}

fn Labels.repeat_in(self, sink: Sink, bytes: [u8], kinds: [Kind]) -> List<Step> {
  var steps = List<Step>(), done = 0
  for found in find_details(bytes, kinds) {
    label = @by_detail.get(bytes[found.start..found.end]) else continue
    add_step(edit steps, :output(sink, bytes[done..found.start]))
    steps.push(:repeat(sink, label))
    done = found.end
  }

  add_step(edit steps, :output(sink, bytes[done..]))
  steps
}

// Leaves out any that's only part of a longer number.
fn find_details(bytes: [u8], kinds: [Kind]) -> List<Found> {
  shapes = kinds.map(kind => (kind.mark, kind.mark.symbols()))
  var found = List<Found>(), start = 0
  while start < bytes.size {
    if not is_digit_at(bytes, start - 1)
        and shapes.first_where(((_, shape)) => is_detail_at(bytes, start, shape))
          is some((mark, shape)) {
      found.push(Found { start, end: start + shape.size, mark })
      start += shape.size
    } else {
      start += 1
    }
  }

  found
}

fn is_detail_at(bytes: [u8], start: Int, shape: [matcher.Symbol]) -> Bool {
  if shape.size > bytes.size - start { return false }
  for at, symbol in shape {
    if not matcher.accepts(symbol, bytes[start + at]) { return false }
  }

  not is_digit_at(bytes, start + shape.size)
}

fn is_digit_at(bytes: [u8], at: Int) -> Bool { bytes.get(at) is some(byte) and byte.is_digit() }
