// Ends the connection of a client that's been refused. The listener would keep it for seconds if
// the client went on sending, and enough such clients would fill the room that's left for others.
import net
import tasks
import server/listener
import ./backlog
import ./delivery
import ./linger
import ./seats { Role }

// How long a client has to finish what it was sending, before that would reset its connection.
const grace = 300ms

// A client that isn't a consumer is given up on if it reads nothing for this long, as in any write.
const patience = listener.Options {}.write_timeout

// Whether the client's system has every reply, and the client has sent nothing further.
pub fn has_nothing_to_lose(edit connection: listener.Connection) -> Bool {
  delivery.flush(edit connection)
  Net.unacked_bytes(connection.socket) == 0
    and connection.buffered_size() == 0
    and Net.peek(connection.socket) is :quiet
}

// Says goodbye to a client that has no seat, and closes at once.
pub fn turn_away(edit connection: listener.Connection, goodbye: Str) {
  connection.flush()
  _ = Net.write(connection.socket, goodbye)

  // Closing with unread input would reset the connection, so drop what was sent ahead.
  var ignored = List<u8>()
  for _ in 0..backlog.max_size by backlog.small_size {
    if Net.read_some(connection.socket, edit ignored, backlog.small_size) is not :ok(1..) { break }
    ignored.clear()
  }

  Net.close(connection.socket)
}

// Closes a connection whose goodbye has been sent, once its client's system has every reply. Any
// sooner, and a reset could discard an `ok` or a completion. The client keeps its seat meanwhile.
pub fn let_go(socket: net.ConnId, role: Role?) {
  // A client that has a seat isn't shown the end yet, since that tells it that the seat is free.
  if role is none { Net.shutdown(socket) }
  tasks.limit_waits(grace, () => linger.drop_input(socket))

  if role is some(:consumer(_)) {
    delivery.finish(socket, is_aborted: false)
  } else {
    await_replies(socket)
  }

  // A stop keeps everyone out anyway, and the listener gives the replies what time is left.
  if listener.is_stopping() { return }

  Net.shutdown(socket)
  Net.close(socket)
}

fn await_replies(socket: net.ConnId) {
  var fewest = Net.unacked_bytes(socket), deadline = Clock.monotonic() + patience
  linger.wait_while(socket, () => {
    unacked = Net.unacked_bytes(socket)
    if unacked < fewest {
      fewest = unacked
      deadline = Clock.monotonic() + patience
    }

    unacked > 0 and Clock.monotonic() < deadline and not listener.is_draining()
  })
}
