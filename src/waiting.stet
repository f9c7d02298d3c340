// The one place where recording and replay wait. Nothing else blocks, so no stream can hold up
// another.
import exec
import net { ConnId }
import sockets { SignalQueue }
import tasks
import unix { SignalKind }
import ./recording { Stream }

// The most that's read at once, which is what a pipe holds by default.
pub const chunk_bytes = 65536

pub type Arrival = bytes(List<u8>) | nothing | ended

// Returns what has arrived on a stream, without waiting.
pub fn read_arrived(conn: ConnId) -> Arrival {
  var bytes = List<u8>()
  match Net.read_some(conn, edit bytes, chunk_bytes) {
    :ok(0) => :nothing
    :ok(_) => :bytes(bytes)
    :closed | :broken => :ended
  }
}

pub data Watch {
  readable: List<ConnId> = [],
  writable: List<ConnId> = [],
  // Streams that we have nothing to write to, but whose reader may close them.
  closable: List<(Stream, ConnId)> = [],
  child: exec.ChildId? = none,  // one that may exit
  limit: Duration = forever,
}

// Shortens the wait to at most this long.
pub fn Watch.limit_to(edit self, limit: Duration) { @limit = min(@limit, limit) }

pub data Wakeup { signal: SignalKind?, closed: List<Stream> }

// Waits for a signal, for anything in the watch, or for its time limit.
pub fn wait(watch: Watch, signals: SignalQueue) -> Wakeup {
  (_, _, closed, signal) = tasks.race(
    () => tasks.limit_waits(watch.limit, () => wait_for_streams(watch)),
    () => wait_for_exit(watch.child),
    () => wait_for_closing(watch.closable),
    () => signals.next(),
  )
  Wakeup { signal, closed }
}

fn wait_for_streams(watch: Watch) {
  if watch.readable.is_empty() and watch.writable.is_empty() {
    _ = tasks.sleep(forever)
  } else {
    _ = Net.wait_for_any(watch.readable, watch.writable)
  }
}

fn wait_for_exit(child: exec.ChildId?) {
  if child is some(id) { _ = Exec.wait_without_reaping(id) } else { _ = tasks.sleep(forever) }
}

fn wait_for_closing(streams: [(Stream, ConnId)]) -> List<Stream> {
  if streams.is_empty() { _ = tasks.sleep(forever) }

  results = tasks.map(streams, ((stream, conn)) => {
    has_closed = Net.wait_for_close(conn) is :closed
    tasks.cancel_siblings()
    (stream, has_closed)
  })

  results.filter(result => result.1).map(result => result.0)
}
