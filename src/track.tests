fn hears(text: Str) -> Step { :input(:exact(text.bytes)) }

fn says(text: Str) -> Step { :output(:stdout, text.bytes) }

// Returns the output that has become due.
fn Track.said(edit self) -> Text {
  var text = ""
  while @advance() is some(at) {
    if @steps[at] is :output(_, bytes) { text.add(bytes.utf8_lossy()) }
  }

  text
}

test "a reply waits for the last byte of its input" {
  var track = Track.new([says("> "), hears("ab"), says("1"), hears("c"), says("2")])
  expect track.said() == "> "
  expect track.hear("a") == 1 and track.said() == ""
  expect track.hear("b") == 1 and track.said() == "1" and not track.is_finished()
  expect track.hear("cd") == 1 and track.said() == "2" and track.is_finished()
}

test "a reply waits for the end of input, and for each signal" {
  term = Cue.signal(:term)
  var track = Track.new([hears("a"), :cue(:close(:stdin)), says("1"), :cue(term), :cue(term)])
  expect not track.allows(:close(:stdin)) and not track.allows(:signal(:int))
  expect track.hear("a") == 1 and track.said() == ""

  track.notice(term)
  expect track.said() == "" and track.early_cue() == term
  track.notice(:close(:stdin))
  expect track.said() == "1" and track.early_cue() is none and not track.is_finished()
  track.notice(term)
  expect track.said() == "" and track.is_finished() and not track.allows(term)
}

test "input that the helper left unread may be anything, but only after what it read" {
  var track = Track.new([hears("ab"), :more_input])
  expect track.hear("ax") == 1
  expect track.hear("bxyz") == 4 and track.hear("more") == 4
}

test "input that comes after some was skipped never joins a mark, however it's split" {
  var track = Track.new([:input(:mark(:number, none)), :cue(:close(:stdin)), :more_input])
  for chunk in "12x3".bytes.chunks(each(1..=4)) { expect track.hear(chunk) == chunk.size }
  expect track.input.heard == "12".bytes
}
