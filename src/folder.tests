import sim
import system { FakeDisk }

with Fs, Disk, FileInfo, FileControl = FakeDisk.new()

fn saying(text: Str) -> Recording {
  Recording { helper: "calc", steps: [:output(:stdout, text.bytes)], ending: :exited(0) }
}

fn recordings() -> List<Recording> { load("tapes").map(saved => saved.recording) }

test "each different conversation is kept, once" {
  io.make_folders("tapes")
  for text in ["a", "b", "a"] { save("tapes", none, saying(text)) }
  found = recordings()
  expect found.size == 2 and found.has(saying("a")) and found.has(saying("b"))
}

test "a named recording is replaced" {
  io.make_folders("tapes")
  for text in ["a", "b"] { save("tapes", "sum", saying(text)) }
  expect load("tapes") == [Saved { name: "sum.rec", recording: saying("b") }]
}

test "recording the same thing again keeps the tester's edits" {
  io.make_folders("tapes")
  save("tapes", none, saying("a"))
  io.save("tapes/{load("tapes")[0].name}", notation.write(saying("edited")))
  save("tapes", none, saying("a"))
  expect recordings() == [saying("edited")]
}

test "other files are ignored, but a damaged recording isn't" {
  io.make_folders("tapes")
  io.save("tapes/notes.txt", "hello")
  expect recordings() == []
  io.save("tapes/bad.rec", "hello")
  expect recordings() fails Failure {
    message: "tapes/bad.rec, line 1: expected `standin recording 1`",
    ..,
  }
}

test "after crashes, disk faults and a power cut, each recording is whole" {
  io.make_folders("tapes")
  save("tapes", "sum", saying("old"))
  simulate(() => sim.with_crashes(() => {
    save("tapes", "sum", saying("new")) catch _ {}
    save("tapes", none, saying("other")) catch _ {}
  }))

  Disk.restart(Sim.below(9))
  found = recordings()
  expect found.count(one => one == saying("old") or one == saying("new")) == 1
  expect found.count(one => one == saying("other")) == found.size - 1
}
