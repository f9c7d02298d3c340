// What one recording has released but the caller hasn't been given yet.
//
// Two recordings of the same behavior can differ in how their writes were split, and in how
// stdout and stderr were interleaved. So they're compared a stream at a time.
import ./recording { Ending, Sink, Stream }

pub type Act = write(Sink, List<u8>) | close(Stream) | end(Ending)

// Writes are kept small, so that removing the start of one is cheap.
const max_write_bytes = 65536

pub type Owed { acts: Deque<Act> = Deque() }

pub fn Owed.new() -> Owed { Owed {} }

pub fn Owed.is_empty(self) -> Bool { @acts.is_empty() }

pub fn Owed.first(self) -> read Act? { @acts.first() }

pub fn Owed.add_write(edit self, sink: Sink, bytes: [u8]) {
  for chunk in bytes.chunks(max_write_bytes) { @acts.push_back(:write(sink, copy chunk)) }
}

pub fn Owed.add_close(edit self, stream: Stream) { @acts.push_back(:close(stream)) }

pub fn Owed.add_end(edit self, ending: Ending) { @acts.push_back(:end(ending)) }

fn Act.concerns(self, stream: Stream) -> Bool {
  match self {
    :write(sink, _) => sink == stream
    :close(closed) => closed == stream
    :end(_) => true
  }
}

fn Owed.find(self, stream: Stream) -> Int? {
  for at, act in @acts {
    if act.concerns(stream) { return at }
  }

  none
}

// Returns as much of `proposed` as this recording would do next too, if there's any.
pub fn Owed.common_part(self, proposed: Act) -> Act? {
  match proposed {
    :write(sink, bytes) => {
      :write(_, own) = @acts[try @find(sink)] else return none
      size = common_size(bytes, own)
      if size > 0 { :write(sink, copy bytes[..size]) } else { none }
    }
    // An ending closes every stream.
    :close(stream) => if @acts[try @find(stream)] is :write(_, _) { none } else { proposed }
    :end(_) => if try @acts.first() == proposed { proposed } else { none }
  }
}

fn common_size(a: [u8], b: [u8]) -> Int {
  var size = 0
  while size < a.size and size < b.size and a[size] == b[size] { size += 1 }
  size
}

// Crosses off an act that `common_part` has accepted in full.
pub fn Owed.cross_off(edit self, done: Act) {
  match done {
    :write(sink, bytes) => {
      at = @find(sink) else panic("the write was owed")
      if edit @acts[at] is :write(_, own) and own.size > bytes.size {
        return own.remove_range(0, bytes.size)
      }

      @remove(at)
    }
    :close(stream) => {
      at = @find(stream) else panic("the close was owed")
      if @acts[at] is :close(_) { @remove(at) }
    }
    :end(_) => @acts.clear()
  }
}

fn Owed.remove(edit self, at: Int) {
  if at == 0 { @acts.pop_front() } else { @acts.remove(at) }
}

test "each stream is compared by itself" {
  var owed = Owed.new()
  owed.add_write(:stderr, "warning")
  owed.add_write(:stdout, "abc")
  owed.add_end(:exited(0))
  expect owed.common_part(:write(:stdout, "abx".bytes)) == :write(:stdout, "ab".bytes)
  expect owed.common_part(:write(:stdout, "warning".bytes)) is none
  expect owed.common_part(each(Act.close(:stdout), Act.end(:exited(0)))) is none

  owed.cross_off(:write(:stdout, "ab".bytes))
  expect owed.common_part(:write(:stdout, "cd".bytes)) == :write(:stdout, "c".bytes)
  owed.cross_off(:write(:stdout, "c".bytes))
  expect owed.common_part(:close(:stdout)) == :close(:stdout)
  owed.cross_off(:close(:stdout))
  owed.cross_off(:write(:stderr, "warning".bytes))
  expect owed.common_part(:end(:exited(1))) is none
  expect owed.common_part(:end(:exited(0))) == :end(:exited(0))
}
