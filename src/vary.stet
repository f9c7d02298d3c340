// Puts marks in a fresh recording, for --vary, so that the tester needn't edit it.
import ./marks { Label, Mark }
import ./matcher
import ./recording { Piece, Recording, Repeat, Sink, Step, Stream, add_step }

// Only these can be recognized by their shape alone.
pub table Kind | mark: Mark {
  date         | :date
  time         | :time
  uuid         | :uuid
}

data Found { start: Int, end: Int, mark: Mark }

// All that was said on one stream, or in one argument.
type Transcript {
  bytes: List<u8> = [],
  breaks: Set<Int> = Set(),  // the positions at which some other step came
}

fn transcript_of(steps: [Step], stream: Stream) -> Transcript {
  var said = Transcript {}
  for step in steps {
    match step {
      :input(:exact(bytes)) if stream is :stdin => said.bytes.extend(bytes)
      :output(sink, bytes) if sink == stream => said.bytes.extend(bytes)
      else => said.breaks.add(said.bytes.size)
    }
  }

  said
}

// One of the helper's outputs, as it's rewritten a step at a time.
type Replies {
  sink: Sink,
  bytes: List<u8>,
  details: List<Found>,
  bytes_done: Size = 0,
  details_done: Size = 0,
}

fn Replies.new(steps: [Step], sink: Sink, kinds: [Kind]) -> Replies {
  said = transcript_of(steps, sink)
  Replies { sink, details: said.find_details(kinds), bytes: take said.bytes }
}

type Labels {
  by_detail: Map<List<u8>, Label> = Map(),  // the details that the caller has given so far
  fixed: Set<List<u8>>,                     // those that mustn't be marked
}

// Marks each such detail in the arguments and the input, and has later replies repeat it.
pub fn mark_details(edit recording: Recording, kinds: [Kind]) {
  if kinds.is_empty() { return }

  var labels = Labels { fixed: transcript_of(recording.steps, :stdin).interrupted_details(kinds) }
  if kinds.has(:uuid) { labels.fixed.add_all(fixed_uuids(recording)) }
  for edit argument in recording.arguments {
    argument = argument.flat_map(piece => labels.mark(piece, kinds))
  }

  var output = Replies.new(recording.steps, :stdout, kinds)
  var errors = Replies.new(recording.steps, :stderr, kinds)
  for step in take replace(edit recording.steps, []) {
    match step {
      :input(piece) => for part in take labels.mark(piece, kinds) {
        recording.steps.push(:input(part))
      }
      :output(sink, bytes) => {
        edit replies = if sink is :stdout { output } else { errors }
        recording.steps.append(replies.next_steps(bytes.size, labels))
      }
      :more_input | :cue(_) | :repeat(_, _) | :close(_) => recording.steps.push(step)
    }
  }
}

fn Labels.mark(edit self, piece: Piece, kinds: [Kind]) -> List<Piece> {
  :exact(bytes) = piece else return [piece]
  said = Transcript { bytes }
  var pieces = List<Piece>(), done = 0
  for found in said.find_details(kinds) {
    if @fixed.has(bytes[found.start..found.end]) { continue }
    if found.start > done { pieces.push(:exact(bytes[done..found.start])) }
    fresh: Label = "{found.mark.name}{@by_detail.size + 1}"
    pieces.push(:mark(found.mark, @by_detail.get_or_insert(bytes[found.start..found.end], fresh)))
    done = found.end
  }

  if done < bytes.size { pieces.push(:exact(bytes[done..])) }
  pieces
}

// Returns the next `size` bytes, with a repeat for each detail that the caller has given. One that
// another step interrupted is repeated in parts, so that no byte moves past that step.
fn Replies.next_steps(edit self, size: Size, labels: Labels) -> List<Step> {
  var steps = List<Step>()
  end = @bytes_done + size
  while @details.get(@details_done) is some(found) and found.start < end {
    if labels.by_detail.get(@bytes[found.start..found.end]) is some(label) {
      from = max(found.start, @bytes_done)
      to = min(found.end, end)
      var repeat = Repeat { label }
      if from > found.start or to < found.end {
        repeat.part = (from - found.start, to - found.start)
      }

      add_step(edit steps, :output(@sink, @bytes[@bytes_done..from]))
      steps.push(:repeat(@sink, repeat))
      @bytes_done = to
      if to < found.end { break }
    }

    @details_done += 1
  }

  add_step(edit steps, :output(@sink, @bytes[@bytes_done..end]))
  @bytes_done = end
  steps
}

// Where a UUID's first dash is. Looking there first rules out most places quickly.
const first_dash = 8

// What has been said of UUIDs so far.
type Survey {
  shape: List<matcher.Symbol>,
  given: Set<List<u8>> = Set(),  // by the caller
  told: Set<List<u8>> = Set(),   // by the helper, when the caller hadn't given them, in lower case
  fixed: Set<List<u8>> = Set(),
}

// Returns the UUIDs that the caller has to say exactly as they were recorded. Those are the ones
// that the helper said first, and any that can't be marked everywhere that the caller said them.
fn fixed_uuids(recording: Recording) -> Set<List<u8>> {
  var survey = Survey { shape: Mark.uuid.symbols() }
  for argument in recording.arguments {
    for piece in argument {
      if piece is :exact(bytes) { _ = survey.note(:stdin, [], bytes) }
    }
  }

  var tails = Map<Stream, List<u8>>.of(Stream.all, stream => (stream, []))
  for step in recording.steps {
    match step {
      :input(:exact(bytes)) => tails[:stdin] = survey.note(:stdin, tails[:stdin], bytes)
      :output(sink, bytes) => tails[sink] = survey.note(sink, tails[sink], bytes)
      else => {}
    }
  }

  take survey.fixed
}

// Another stream can interrupt a UUID, so this takes the tail of what came before on this stream,
// and returns the next one.
fn Survey.note(edit self, stream: Stream, tail: [u8], bytes: [u8]) -> List<u8> {
  said = Transcript { bytes: concat([tail, bytes]), breaks: Set.of([tail.size]) }
  joined = said.bytes[..]
  for start in 0..joined.size - first_dash {
    if joined[start + first_dash] != '-' or not has_shape_at(joined, start, @shape) { continue }

    uuid = joined[start..start + @shape.size]
    if stream is not :stdin {
      if not @given.has(uuid) { @told.add(uuid.lower_ascii()) }
    } else if start < tail.size or not said.has_detail_at(start, @shape) {
      @fixed.add(uuid)
    } else if not @given.has(uuid) {
      if @told.has(uuid.lower_ascii()) { @fixed.add(uuid) } else { @given.add(uuid) }
    }
  }

  copy joined.last_items(@shape.size - 1)
}

// A mark can't have a step in the middle of it, so the caller has to say these as they were.
fn Transcript.interrupted_details(self, kinds: [Kind]) -> Set<List<u8>> {
  var details = Set<List<u8>>()
  for found in @find_details(kinds) {
    for at in found.start + 1..found.end {
      if @breaks.has(at) { details.add(@bytes[found.start..found.end]) }
    }
  }

  details
}

fn Transcript.find_details(self, kinds: [Kind]) -> List<Found> {
  shapes = kinds.map(kind => (kind.mark, kind.mark.symbols()))
  var found = List<Found>(), start = 0
  while start < @bytes.size {
    if shapes.first_where(((_, shape)) => @has_detail_at(start, shape)) is some((mark, shape)) {
      found.push(Found { start, end: start + shape.size, mark })
      start += shape.size
    } else {
      start += 1
    }
  }

  found
}

// One that's only part of a longer number doesn't count.
fn Transcript.has_detail_at(self, start: Int, shape: [matcher.Symbol]) -> Bool {
  end = start + shape.size
  has_shape_at(@bytes, start, shape)
    and (not is_digit_at(@bytes, start - 1) or @breaks.has(start))
    and (not is_digit_at(@bytes, end) or @breaks.has(end))
}

fn has_shape_at(bytes: [u8], start: Int, shape: [matcher.Symbol]) -> Bool {
  if shape.size > bytes.size - start { return false }
  for at, symbol in shape {
    if not matcher.accepts(symbol, bytes[start + at]) { return false }
  }

  true
}

fn is_digit_at(bytes: [u8], at: Int) -> Bool { bytes.get(at) is some(byte) and byte.is_digit() }
