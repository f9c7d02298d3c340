// Plays drawn recordings to drawn callers, beside a model of NOTES.md's rules for choosing. The
// model goes a byte at a time, and shares no code with the player.
import ./folder { Saved }
import ./player { Player }
import ./recording { Cue, Ending, Recording, Step, Stream }

// With so few lines to draw from, recordings overlap. Each has at most one byte.
table Line     | step: Step {
  hear_a       | :input(:exact(['a']))
  hear_b       | :input(:exact(['b']))
  hear_any     | :more_input
  input_ends   | :cue(:close(:stdin))
  output_gone  | :cue(:close(:stdout))
  term         | :cue(:signal(:term))
  interrupt    | :cue(:signal(:int))
  say_x        | :output(:stdout, ['x'])
  say_y        | :output(:stdout, ['y'])
  warn_x       | :output(:stderr, ['x'])
  warn_y       | :output(:stderr, ['y'])
  close_input  | :close(:stdin)
  close_output | :close(:stdout)
  close_errors | :close(:stderr)
}

const endings: [Ending] = [:exited(0), :exited(1), :killed(:term)]

data Script { lines: List<Line>, ending: Ending }

// Drops the lines that a recording's file couldn't have.
fn playable(lines: [Line]) -> List<Line> {
  var kept = List<Line>()
  for line in lines {
    is_closed = match line.step {
      :input(_) => kept.any(earlier => earlier is :hear_any | :input_ends | :close_input)
      :output(sink, _) => kept.any(earlier => earlier.step == :close(sink))
      else => false
    }

    if not is_closed { kept.push(line) }
  }

  kept
}

// The helper does these. An ending counts as something that's done on every stream.
type Deed = write(Stream, u8) | close(Stream) | end(Ending)

fn Deed.is_on(self, stream: Stream) -> Bool {
  match self {
    :write(own, _) | :close(own) => own == stream
    :end(_) => true
  }
}

// A recording that the model is still following.
data Option {
  script: Script,
  passed: Int = 0,  // how many of its lines, and then its ending
  due: List<Deed> = [],
}

fn Option.input(self) -> List<u8> {
  @script.lines.filter_map(line => if line.step is :input(:exact(one)) { one[0] } else { none })
}

// Returns how much of the input is this recording's.
fn Option.reach(self, input: [u8]) -> Int {
  own = @input()
  if @script.lines.has(:hear_any) and input.starts_with(own) { return input.size }
  var size = 0
  while size < min(own.size, input.size) and own[size] == input[size] { size += 1 }
  size
}

fn times(lines: [Line], cue: Cue) -> Int { lines.count(line => line.step == :cue(cue)) }

fn Option.catch_up(edit self, input: [u8], cues: [Cue]) {
  while @script.lines.get(@passed) is some(line) {
    so_far = @script.lines[..=@passed]
    match line.step {
      :input(_) => if so_far.count(one => one.step is :input(_)) > @reach(input) { return }
      :cue(cue) => if times(so_far, cue) > cues.count(one => one == cue) { return }
      :output(sink, bytes) => @due.push(:write(sink, bytes[0]))
      :close(stream) => @due.push(:close(stream))
      else => {}
    }

    @passed += 1
  }

  if @passed == @script.lines.size {
    @due.push(:end(@script.ending))
    @passed += 1
  }
}

fn Option.agrees_to(self, deed: Deed) -> Bool {
  match deed {
    :write(stream, _) => @due.first_where(own => own.is_on(stream)) == deed
    :close(stream) => @due.first_where(own => own.is_on(stream)) is some(:close(_) | :end(_))
    :end(_) => @due.first() == deed
  }
}

fn Option.is_early(self, cue: Cue, cues: [Cue]) -> Bool {
  is_deaf = @script.lines.any(line => line is :hear_any | :close_input)
  if cue is :close(:stdin) and is_deaf and not @script.lines.has(:input_ends) { return false }
  if @passed > @script.lines.size { return false }
  times(@script.lines[..@passed], cue) < cues.count(one => one == cue)
}

data Model {
  options: List<Option>,
  input: List<u8> = [],
  cues: List<Cue> = [],
  has_diverged: Bool = false,
  done: List<Deed> = [],
}

// Keeps the recordings that fit. If none does, that's a divergence.
fn Model.keep(edit self, fits: fn(Option) -> Bool) -> Bool {
  if @options.any(fits) { @options.retain(fits) } else { @has_diverged = true }
  not @has_diverged
}

fn Model.hear(edit self, byte: u8) {
  input = @input + [byte]
  if not @has_diverged and @keep(one => one.reach(input) == input.size) { @input = input }
}

fn Model.notice(edit self, cue: Cue) {
  if @has_diverged { return }

  size = @input.size
  count = @cues.count(one => one == cue)
  fits = @keep(one => if cue is :close(:stdin) {
    size >= one.input().size
  } else {
    count < times(one.script.lines, cue)
  })

  if fits { @cues.push(cue) }
}

// Does whatever is next in one recording, and is next on its stream in all the others.
fn Model.reply(edit self) {
  for edit one in @options { one.catch_up(@input, @cues) }
  while @next_deed() is some(deed) {
    for edit one in @options {
      if one.due.find(deed) is some(at) { one.due.remove(at) }
    }

    if deed is :write(_, _) or not @has_diverged { @done.push(deed) }
  }
}

fn Model.next_deed(self) -> Deed? {
  proposals = @options.filter_map(one => copy one.due.first())
  copy proposals.first_where(deed => @options.all(one => one.agrees_to(deed)))
}

fn Model.settle(edit self) {
  if @has_diverged { return }

  cues = copy @cues
  if @options.any(one => cues.any(cue => one.is_early(cue, cues))) {
    _ = @keep(one => not cues.any(cue => one.is_early(cue, cues)))
  } else if @options.all(one => not one.due.is_empty()) {
    @has_diverged = true
  } else if @options.any(one => not one.due.is_empty()) {
    @options.retain(one => not one.due.is_empty())
  }
}

fn player_of(scripts: [Script]) -> Player {
  saved = scripts.map(script => {
    var steps = List<Step>()
    for line in script.lines { recording.add_step(edit steps, line.step) }
    Saved { name: "r", recording: Recording { helper: "h", steps, ending: script.ending } }
  })

  Player.new(saved, [])
}

fn take_deeds(edit player: Player) -> List<Deed> {
  var deeds = List<Deed>()
  while player.next_act() is some(act) {
    match act {
      :write(sink, bytes) => for byte in bytes { deeds.push(:write(sink, byte)) }
      :close(stream) => deeds.push(:close(stream))
      :end(ending) => deeds.push(:end(ending))
    }
  }

  deeds
}

// The order between streams isn't promised.
fn by_stream(deeds: [Deed]) -> List<List<Deed>> {
  Stream.all.map(stream => deeds.filter(deed => deed.is_on(stream)))
}

// The caller acts out its own lines. At each of the helper's, it looks at what has come. A patient
// one also waits out the settle time there.
fn check(scripts: [Script], calls: [Line], is_patient: Bool, joins_bytes: Bool) {
  var model = Model { options: scripts.map(script => Option { script }) }
  var player = player_of(scripts), done = List<Deed>(), unsent = List<u8>()
  for at, call in calls + [:say_x, :say_x, :say_x] {
    if call.step is :input(:exact(bytes)) {
      model.hear(bytes[0])
      unsent.extend(bytes)
      if joins_bytes { continue }
    }

    player.hear(replace(edit unsent, []))
    if call.step is :cue(cue) {
      model.notice(cue)
      player.notice(cue)
    } else if call.step is not :input(_) {
      model.reply()
      done.append(take_deeds(edit player))
      expect by_stream(done) == by_stream(model.done)
      expect (player.divergence is not none) == model.has_diverged
      if model.has_diverged or done.last() is some(:end(_)) { return }

      if is_patient or at >= calls.size {
        model.settle()
        player.settle()
      }
    }
  }
}

// Unrelated recordings part at once, so each one here, and the caller, is an edit of the same
// lines.
type Change = add(u8, Line) | put(u8, Line) | drop(u8) | swap(u8)
type Changes = List<Change> where it.size <= 2
type Lines = List<Line> where it.size <= 10
type EndingIndex = Int where 0 <= it < 3

data Variant { changes: Changes, ending: EndingIndex }

type Variants = List<Variant> where it.size <= 3

fn changed(base: [Line], changes: [Change]) -> List<Line> {
  var lines = copy base
  for change in changes {
    size = lines.size
    match change {
      :add(at, line) => lines.insert(Int(at) % (size + 1), line)
      :put(at, line) => if size > 0 { lines[Int(at) % size] = line }
      :drop(at) => if size > 0 { lines.remove(Int(at) % size) }
      :swap(at) => if size > 1 { lines.swap(Int(at) % (size - 1), Int(at) % (size - 1) + 1) }
    }
  }

  lines
}

test "the player chooses and replies as the model does" (
  base: Lines,
  variants: Variants,
  slips: Changes,
) {
  var scripts: List<Script> = [Script { lines: playable(base), ending: endings[0] }]
  for variant in variants {
    lines = playable(changed(base, variant.changes))
    scripts.push(Script { lines, ending: endings[variant.ending] })
  }

  for followed in scripts {
    for calls in [copy followed.lines, changed(followed.lines, slips)] {
      // A hasty caller does all its part before it looks at anything.
      hasty = calls.filter(call => call.step is :input(_) | :cue(_))
      for joins_bytes in [false, true] {
        check(scripts, calls, true, joins_bytes)
        check(scripts.reversed(), calls, false, joins_bytes)
        check(scripts, hasty, false, joins_bytes)
      }
    }
  }
}
