// The summary of a recording that `list` prints.
import ./folder { Saved }
import ./notation
import ./recording { Stream }

pub fn describe(saved: Saved) -> Text {
  recording = saved.recording
  sizes = Stream.all.map(stream => "{stream.name} {byte_count(recording.steps, stream)}")
  command = "{recording.helper} {notation.arguments_text(recording.arguments)}"
  "{saved.name}\n  {command}\n  bytes: {sizes.join(", ")}; {notation.ending_text(recording.ending)}\n"
}

fn byte_count(steps: [recording.Step], stream: Stream) -> Int {
  steps.sum(step => match step {
    :input(:exact(bytes)) if stream is :stdin => bytes.size
    :output(sink, bytes) if sink == stream => bytes.size
    else => 0
  })
}
