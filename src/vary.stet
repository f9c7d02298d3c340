// Puts marks in a fresh recording, for --vary, so that the tester needn't edit it.
import ./marks { Label, Mark }
import ./matcher
import ./recording { Piece, Recording, Sink, Step, Stream, add_step }

// Only these can be recognized by their shape alone.
pub table Kind | mark: Mark {
  date         | :date
  time         | :time
  uuid         | :uuid
}

data Found { start: Int, end: Int, mark: Mark }

type Labels {
  by_detail: Map<List<u8>, Label> = Map(),  // the details that the caller has given so far
  fixed: Set<List<u8>>,                     // those that mustn't be marked
}

// Marks each such detail in the arguments and the input, and has later replies repeat it.
pub fn mark_details(edit recording: Recording, kinds: [Kind]) {
  if kinds.is_empty() { return }

  var labels = Labels { fixed: if kinds.has(:uuid) { fixed_uuids(recording) } else { Set() } }
  for edit argument in recording.arguments {
    argument = argument.flat_map(piece => labels.mark(piece, kinds))
  }

  for step in take replace(edit recording.steps, []) {
    match step {
      :input(piece) => for part in take labels.mark(piece, kinds) {
        recording.steps.push(:input(part))
      }
      :output(sink, bytes) => recording.steps.append(labels.repeat_in(sink, bytes, kinds))
      :more_input | :cue(_) | :repeat(_, _) | :close(_) => recording.steps.push(step)
    }
  }
}

fn Labels.mark(edit self, piece: Piece, kinds: [Kind]) -> List<Piece> {
  :exact(bytes) = piece else return [piece]
  var pieces = List<Piece>(), done = 0
  for found in find_details(bytes, kinds) {
    if @fixed.has(bytes[found.start..found.end]) { continue }
    if found.start > done { pieces.push(:exact(bytes[done..found.start])) }
    fresh: Label = "{found.mark.name}{@by_detail.size + 1}"
    pieces.push(:mark(found.mark, @by_detail.get_or_insert(bytes[found.start..found.end], fresh)))
    done = found.end
  }

  if done < bytes.size { pieces.push(:exact(bytes[done..])) }
  pieces
}

fn Labels.repeat_in(self, sink: Sink, bytes: [u8], kinds: [Kind]) -> List<Step> {
  var steps = List<Step>(), done = 0
  for found in find_details(bytes, kinds) {
    label = @by_detail.get(bytes[found.start..found.end]) else continue
    add_step(edit steps, :output(sink, bytes[done..found.start]))
    steps.push(:repeat(sink, label))
    done = found.end
  }

  add_step(edit steps, :output(sink, bytes[done..]))
  steps
}

// Where a UUID's first dash is. Looking there first rules out most places quickly.
const first_dash = 8

// What has been said of UUIDs so far.
type Survey {
  shape: List<matcher.Symbol>,
  given: Set<List<u8>> = Set(),  // by the caller
  told: Set<List<u8>> = Set(),   // by the helper, when the caller hadn't given them, in lower case
  fixed: Set<List<u8>> = Set(),
}

// Returns the UUIDs that the caller has to say exactly as they were recorded. Those are the ones
// that the helper said first, and any that can't be marked everywhere that the caller said them.
fn fixed_uuids(recording: Recording) -> Set<List<u8>> {
  var survey = Survey { shape: Mark.uuid.symbols() }
  for argument in recording.arguments {
    for piece in argument {
      if piece is :exact(bytes) { _ = survey.note(:stdin, [], bytes) }
    }
  }

  var tails = Map<Stream, List<u8>>.of(Stream.all, stream => (stream, []))
  for step in recording.steps {
    match step {
      :input(:exact(bytes)) => tails[:stdin] = survey.note(:stdin, tails[:stdin], bytes)
      :output(sink, bytes) => tails[sink] = survey.note(sink, tails[sink], bytes)
      else => {}
    }
  }

  take survey.fixed
}

// Another stream can interrupt a UUID, so this takes the tail of what came before on this stream,
// and returns the next one.
fn Survey.note(edit self, stream: Stream, tail: [u8], bytes: [u8]) -> List<u8> {
  joined = concat([tail, bytes])
  for start in 0..joined.size - first_dash {
    if joined[start + first_dash] != '-' or not has_shape_at(joined, start, @shape) { continue }

    uuid = joined[start..start + @shape.size]
    if stream is not :stdin {
      if not @given.has(uuid) { @told.add(uuid.lower_ascii()) }
    } else if start < tail.size or not is_detail_at(bytes, start - tail.size, @shape) {
      @fixed.add(uuid)
    } else if not @given.has(uuid) {
      if @told.has(uuid.lower_ascii()) { @fixed.add(uuid) } else { @given.add(uuid) }
    }
  }

  copy joined.last_items(@shape.size - 1)
}

fn find_details(bytes: [u8], kinds: [Kind]) -> List<Found> {
  shapes = kinds.map(kind => (kind.mark, kind.mark.symbols()))
  var found = List<Found>(), start = 0
  while start < bytes.size {
    if shapes.first_where(((_, shape)) => is_detail_at(bytes, start, shape))
        is some((mark, shape)) {
      found.push(Found { start, end: start + shape.size, mark })
      start += shape.size
    } else {
      start += 1
    }
  }

  found
}

// One that's only part of a longer number doesn't count.
fn is_detail_at(bytes: [u8], start: Int, shape: [matcher.Symbol]) -> Bool {
  not is_digit_at(bytes, start - 1)
    and has_shape_at(bytes, start, shape)
    and not is_digit_at(bytes, start + shape.size)
}

fn has_shape_at(bytes: [u8], start: Int, shape: [matcher.Symbol]) -> Bool {
  if shape.size > bytes.size - start { return false }
  for at, symbol in shape {
    if not matcher.accepts(symbol, bytes[start + at]) { return false }
  }

  true
}

fn is_digit_at(bytes: [u8], at: Int) -> Bool { bytes.get(at) is some(byte) and byte.is_digit() }
