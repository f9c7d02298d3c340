// A stream that's written to without ever waiting. What it has no room for is queued.
import net { ConnId }

pub type Flushed = idle | progressed | broken

pub type Outlet {
  pub readonly conn: ConnId,
  queue: List<u8> = [],
  sent: Size = 0,  // how much of the queue has been written
} where sent <= queue.size

pub fn Outlet.new(conn: ConnId) -> Outlet { Outlet { conn } }

pub fn Outlet.backlog(self) -> Int { @queue.size - @sent }

pub fn Outlet.add(edit self, bytes: [u8]) {
  // Waiting until half has been sent keeps the copying in proportion to the data.
  if @sent > @backlog() {
    done = replace(edit @sent, 0)
    @queue.remove_range(0, done)
  }

  @queue.extend(bytes)
}

// Writes what there's room for. If the reader has gone, the rest is dropped.
pub fn Outlet.flush(edit self) -> Flushed {
  var flushed = Flushed.idle
  while @backlog() > 0 {
    :sent(count) = Net.write_some(@conn, @queue[@sent..]) else {
      @sent = @queue.size
      return :broken
    }

    if count == 0 { break }
    @sent += count
    flushed = :progressed
  }

  flushed
}
