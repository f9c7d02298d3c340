// A stream that's written to without ever waiting. What it has no room for is queued.
import net { ConnId }
import ./pipe

pub type Flushed = idle | progressed | broken

// A pipe is a fixed number of pages, and a write that doesn't fit in the last one starts another.
// Relaying groups bytes differently from how they were written, so output that fitted without us
// could fill the pipe with half-empty pages, and hang a caller that reads only after the exit. So
// each page is finished by a write of its own.
const page_bytes = 4096

// Once the reader has taken some, we can't know where the pages begin. So a part of the first page
// may be wasted, and up to a page among the rest.
const max_waste_bytes = 2 * page_bytes

const usual_pipe_bytes = 16 * page_bytes

pub type Outlet {
  pub readonly conn: ConnId,
  queue: List<u8> = [],
  sent: Size = 0,  // how much of the queue has been written
  page_fill: Int = 0,
} where sent <= queue.size

pub fn Outlet.new(conn: ConnId) -> Outlet { Outlet { conn } }

pub fn Outlet.backlog(self) -> Int { @queue.size - @sent }

spec fn Outlet.unsent(self) -> [u8] { @queue[@sent..] }

spec fn accepted(writes: [CallOf<Net.write_some>]) -> [u8] {
  writes.flat_map(write => if write.result is some(:sent(count)) {
    write.args.bytes.first_items(max(count, 0))
  } else {
    []
  })
}

pub fn Outlet.add(edit self, bytes: [u8]) {
  claim @unsent() == (old self).unsent() + bytes

  // Waiting until half has been sent keeps the copying in proportion to the data.
  if @sent > @backlog() {
    done = replace(edit @sent, 0)
    @queue.remove_range(0, done)
  }

  @queue.extend(bytes)
}

// Writes what there's room for. If the reader has gone, the rest is dropped.
pub fn Outlet.flush(edit self) -> Flushed {
  // No byte is lost, repeated or moved, however little the stream takes at a time.
  claim result is :broken or accepted(Net.write_some.calls) + @unsent() == (old self).unsent()

  var flushed = Flushed.idle
  while @backlog() > 0 {
    invariant accepted(Net.write_some.calls) + @unsent() == (old self).unsent()

    size = if @page_fill == 0 { @backlog() } else { min(@backlog(), page_bytes - @page_fill) }
    :sent(count) = Net.write_some(@conn, @queue[@sent..@sent + size]) else {
      @sent = @queue.size
      return :broken
    }

    if count == 0 { break }
    @sent += count
    @page_fill = (@page_fill + count) % page_bytes
    flushed = :progressed
  }

  flushed
}

// Empties the queue, for someone else to write.
pub fn Outlet.take_unsent(edit self) -> List<u8> {
  claim result == (old self).unsent() and @unsent().is_empty()

  @queue.split_off(@sent)
}

// Whether we've written enough to fill a pipe, and the rest might fit if it wasted no room.
pub fn Outlet.nearly_fits(self) -> Bool {
  0 < @backlog() <= max_waste_bytes
    and Net.bytes_written(@conn) >= usual_pipe_bytes - max_waste_bytes
}

// Takes back what's unread in its pipe, which is at `path`, and writes that again as whole pages.
pub fn Outlet.repack(edit self, path: Path) -> Flushed {
  self = Outlet { conn: @conn, queue: concat([pipe.take_unread(path), @queue[@sent..]]) }
  @flush()
}
