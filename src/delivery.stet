// Follows completions from the ring to their consumers' systems, so that a stop can say how many
// may be lost.
import net
import tasks
import server/listener
import ./ledger { Deliveries }
import ./linger

pub const shutdown_timeout = 4s

// The listener resets the sessions that are still running 0.6 s before its timeout.
const delivery_timeout = shutdown_timeout - 700ms

// Call this just before a completion's line is sent, with no other reply held back.
pub fn begin(socket: net.ConnId, line: Str) {
  start = Size(Net.bytes_written(socket))
  Deliveries.add(socket, start, start + line.size)
}

// Sends the replies that are held back, and notes how far the writes have got.
pub fn flush(edit connection: listener.Connection) {
  connection.flush()
  Deliveries.note_written(connection.socket, Size(Net.bytes_written(connection.socket)))
}

// Call this after any other reply to a consumer. Nothing tells how much of a write was sent before
// a stop cut it off, so replies aren't batched until the completions ahead of them have arrived.
pub fn follow_reply(edit connection: listener.Connection) {
  if not Deliveries.has(connection.socket) { return }

  flush(edit connection)
  _ = update(connection.socket)
}

// Drops what has arrived from the count, and returns whether this consumer has more on its way.
fn update(socket: net.ConnId) -> Bool {
  Deliveries.note_unacked(socket, Size(Net.unacked_bytes(socket)))
  Deliveries.has(socket)
}

// Waits until a departing consumer's system has all that it was sent, or a stop runs out of time.
// If the socket were closed sooner, one more request would reset it, and discard what hadn't left
// yet.
pub fn finish(socket: net.ConnId, is_aborted: Bool) {
  if not is_aborted {
    linger.wait_while(socket, () => Net.unacked_bytes(socket) > 0 and not listener.is_draining())
  }

  // It has everything, or it has died.
  if not listener.is_stopping() {
    Deliveries.forget(socket)
    return
  }

  // A stop may cancel an idle session at once, but what its consumer reads in time isn't lost.
  time_left = begin_stop() - Clock.monotonic()
  if time_left > 0s {
    tasks.uncanceled(time_left, () => linger.wait_while(socket, () => update(socket)))
  }

  _ = update(socket)
}

// Returns the deadline for deliveries. The first call leaves out the consumers that are already
// dead, whose sessions may not have noticed yet.
pub fn begin_stop() -> MonotonicTime {
  if Deliveries.deadline() is some(deadline) { return deadline }

  deadline = Clock.monotonic() + delivery_timeout
  Deliveries.set_deadline(deadline)
  for socket in Deliveries.sockets() {
    if Net.is_open(socket) and Net.peek(socket) is :broken { Deliveries.forget(socket) }
  }

  deadline
}
