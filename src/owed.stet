// What one recording has released but the caller hasn't been given yet.
//
// Two recordings of the same behavior can differ in how their writes were split, and in how
// stdout and stderr were interleaved. So they're compared a stream at a time.
import ./recording { Ending, Sink, Stream }

pub type Act = write(Sink, List<u8>) | close(Stream) | end(Ending)

pub spec fn Act.bytes_on(self, sink: Sink) -> [u8] {
  if self is :write(own, bytes) and own == sink { bytes } else { [] }
}

// All that these acts write to one output.
pub spec fn written(acts: [Act], sink: Sink) -> [u8] { acts.flat_map(act => act.bytes_on(sink)) }

// Whether this is the whole act, or the start of it if it's a write.
pub spec fn Act.is_part_of(self, whole: Act) -> Bool {
  :write(sink, bytes) = self else return self == whole
  whole is :write(own_sink, own) and own_sink == sink and bytes.is_prefix_of(own)
}

// Writes are kept small, so that removing the start of one is cheap.
const max_write_bytes = 65536

pub type Owed { acts: Deque<Act> = Deque() }
  // Nothing follows an ending.
  claim every at in 0..@acts.size - 1 { @acts.items()[at] is not :end(_) }

pub spec fn Owed.all(self) -> [Act] { @acts.items() }

// Whether nothing on the act's stream has to come before it.
pub spec fn Owed.has_next(self, act: Act) -> Bool {
  match act {
    :write(sink, _) => @position(sink) is some(at) and act.is_part_of(@all()[at])
    :close(stream) => @position(stream) is some(at) and (@all()[at] == act or @all()[at] is :end(_))
    :end(_) => @all().first() == act
  }
}

pub spec fn Owed.has_end(self) -> Bool {
  any act in @all() { act is :end(_) }
}

spec fn Owed.position(self, stream: Stream) -> Int? {
  @all().find_where(act => act.concerns(stream))
}

pub fn Owed.new() -> Owed {
  claim result.all().is_empty()

  Owed {}
}

pub fn Owed.is_empty(self) -> Bool { @acts.is_empty() }

pub fn Owed.first(self) -> read Act? { @acts.first() }

pub fn Owed.add_write(edit self, sink: Sink, bytes: [u8]) {
  proved require not @has_end()
  claim every other: Sink {
    written(@all(), other)
      == written((old self).all(), other) + if other == sink { bytes } else { [] }
  }

  claim every act in @all() { act is :write(_, _) or (old self).all().has(act) }

  var start = 0
  while start < bytes.size {
    chunk = bytes[start..].first_items(max_write_bytes)
    @acts.push_back(:write(sink, copy chunk))
    start += chunk.size
  }
}

pub fn Owed.add_close(edit self, stream: Stream) {
  proved require not @has_end()
  claim @all() == (old self).all() + [Act.close(stream)]

  @acts.push_back(:close(stream))
}

pub fn Owed.add_end(edit self, ending: Ending) {
  proved require not @has_end()
  claim @all() == (old self).all() + [Act.end(ending)]

  @acts.push_back(:end(ending))
}

fn Act.concerns(self, stream: Stream) -> Bool {
  match self {
    :write(sink, _) => sink == stream
    :close(closed) => closed == stream
    :end(_) => true
  }
}

fn Owed.find(self, stream: Stream) -> Int? {
  claim result == @position(stream)

  for at, act in @acts {
    if act.concerns(stream) { return at }
  }

  none
}

// Returns as much of `proposed` as this recording would do next too, if there's any.
pub fn Owed.common_part(self, proposed: Act) -> Act? {
  claim if result is some(act) { act.is_part_of(proposed) and @has_next(act) }

  match proposed {
    :write(sink, bytes) => {
      :write(_, own) = @acts[try @find(sink)] else return none
      size = common_size(bytes, own)
      if size > 0 { :write(sink, copy bytes[..size]) } else { none }
    }
    // An ending closes every stream.
    :close(stream) => if @acts[try @find(stream)] is :write(_, _) { none } else { proposed }
    :end(_) => if try @acts.first() == proposed { proposed } else { none }
  }
}

fn common_size(a: [u8], b: [u8]) -> Int {
  claim 0 <= result <= min(a.size, b.size) and a[..result] == b[..result]

  var size = 0
  while size < a.size and size < b.size and a[size] == b[size] { size += 1 }
  size
}

// Crosses off an act that `common_part` has accepted in full.
pub fn Owed.cross_off(edit self, done: Act) {
  proved require @has_next(done)

  // Just its bytes go, from the front of their stream.
  claim every sink: Sink {
    written((old self).all(), sink) == done.bytes_on(sink) + written(@all(), sink)
  }

  claim every act in @all() { act is :write(_, _) or (old self).all().has(act) }
  claim if done is :end(_) { @all().is_empty() }

  match done {
    :write(sink, bytes) => {
      at = @find(sink) else panic("the write was owed")

      // Nothing before `at` is on this stream, so the bytes at `at` are its first.
      spec before = @all()
      prove every other: Sink {
        written(before, other)
          == written(before[..at], other)
            + before[at].bytes_on(other)
            + written(before[at + 1..], other)
      } by {
        written_around(before, at, other)
      }

      proof nothing_written(before[..at], sink)
      if edit @acts[at] is :write(_, own) and own.size > bytes.size {
        own.remove_range(0, bytes.size)
        prove @all()[..at] == before[..at] and @all()[at + 1..] == before[at + 1..]
        prove every other: Sink {
          written(@all(), other)
            == written(before[..at], other)
              + @all()[at].bytes_on(other)
              + written(before[at + 1..], other)
        } by {
          written_around(@all(), at, other)
        }
      } else {
        @remove(at)
        prove before[at] == done
      }
    }
    :close(stream) => {
      at = @find(stream) else panic("the close was owed")
      if @acts[at] is :close(_) { @remove(at) }
    }
    :end(_) => @acts.clear()
  }
}

fn Owed.remove(edit self, at: Int) {
  require 0 <= at < @acts.size
  claim @all() == (old self).all()[..at] + (old self).all()[at + 1..]

  if at == 0 { @acts.pop_front() } else { @acts.remove(at) }
}

proof fn written_around(acts: [Act], at: Int, sink: Sink) {
  require 0 <= at < acts.size
  claim written(acts, sink)
    == written(acts[..at], sink) + acts[at].bytes_on(sink) + written(acts[at + 1..], sink)
}

proof fn nothing_written(acts: [Act], sink: Sink) {
  require every act in acts { not act.concerns(sink) }
  claim written(acts, sink).is_empty()
}

test "each stream is compared by itself" {
  var owed = Owed.new()
  owed.add_write(:stderr, "warning")
  owed.add_write(:stdout, "abc")
  owed.add_end(:exited(0))
  expect owed.common_part(:write(:stdout, "abx".bytes)) == :write(:stdout, "ab".bytes)
  expect owed.common_part(:write(:stdout, "warning".bytes)) is none
  expect owed.common_part(each(Act.close(:stdout), Act.end(:exited(0)))) is none

  owed.cross_off(:write(:stdout, "ab".bytes))
  expect owed.common_part(:write(:stdout, "cd".bytes)) == :write(:stdout, "c".bytes)
  owed.cross_off(:write(:stdout, "c".bytes))
  expect owed.common_part(:close(:stdout)) == :close(:stdout)
  owed.cross_off(:close(:stdout))
  owed.cross_off(:write(:stderr, "warning".bytes))
  expect owed.common_part(:end(:exited(1))) is none
  expect owed.common_part(:end(:exited(0))) == :end(:exited(0))
}
