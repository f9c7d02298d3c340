// A folder of recordings, with a file for each.
import codec
import io
import sha256
import system
import ./failure { Failure }
import ./notation
import ./recording { Recording }

const extension = ".rec"

pub data Saved { name: Text, recording: Recording }

pub fn load_file(path: Path) -> Recording {
  notation.parse(io.read(path)) catch notation.SyntaxError(e) {
    fail Failure { message: "{path}, line {e.line_number}: {e.problem}" }
  }
}

// Returns the recordings in order of name. A damaged one isn't skipped, since another could then
// answer in its place.
pub fn load(folder: Path) -> List<Saved> {
  io.list_names(folder)
    .filter(name => name.ends_with(extension) and not name.starts_with("."))
    .map(name => Saved { name, recording: load_file("{folder}/{name}") })
}

// Saves atomically. With a name, it replaces the recording of that name. Otherwise the name comes
// from the contents, so that runs at the same time don't collide and a repeat adds nothing.
pub fn save(folder: Path, name: Str?, recording: Recording) {
  text = notation.write(recording)
  if name is some(chosen) { return io.save("{folder}/{chosen}{extension}", text) }

  // A file that's already there may have been edited since, so it's kept.
  io.save_new(
    "{folder}/{name_for(recording.helper, text)}",
    text,
  ) catch io.Error { reason: :exists, .. } {}
}

fn name_for(helper: Str, text: Str) -> Text {
  digest = codec.hex(sha256.sha256(text))
  "{helper.trim_chars(".").first_bytes(100)}-{digest[..16]}{extension}"
}
