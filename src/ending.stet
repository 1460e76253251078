// How a connection ends. There are three ways:
// - `turn_away` closes at once on a client that's refused a seat, if that can't cost it a reply.
// - `let_go` closes on any other refused client, as soon as its system has every reply.
// - `leave_to_listener` is for a client that wasn't refused, as after a hang-up or at a stop.
//
// The listener would keep a refused client for seconds if it went on sending, and enough such
// clients would fill the room that's left for others. That's why the first two close it themselves.
import net
import tasks
import server/listener
import ./backlog
import ./delivery
import ./ledger { Deliveries }
import ./linger
import ./protocol { Goodbye }
import ./seats { Role, Seat }

// Why the server won't go on with a client. Whatever finds that out fails with one of these.
pub table Refusal | goodbye: Goodbye {
  bad_request     | :bad_request
  no_seat         | :busy
  too_much_input  | :busy
}

// How long a client has to finish what it was sending, before that would reset its connection.
const grace = 300ms

// A client that isn't a consumer is given up on if it reads nothing for this long, as in any write.
const patience = listener.Options {}.write_timeout

// Ends a connection for a reason that the listener gave. Two of its reasons are refusals.
pub fn end(edit connection: listener.Connection, take seat: Seat?, reason: listener.EndReason) {
  match reason {
    :too_long => refuse(edit connection, seat, :bad_request)
    :full if seat is not none => refuse(edit connection, seat, :too_much_input)
    else => leave_to_listener(connection.socket, seat?.role, reason)
  }
}

// Says goodbye and closes the connection. It only fails if the connection breaks first.
pub fn refuse(edit connection: listener.Connection, take seat: Seat?, refusal: Refusal) {
  // A bad request gets one reply, which says so.
  claim listener.Connection.send.calls.size <= 1
  claim if succeeds and refusal is :bad_request {
    any listener.Connection.send(_, bytes) returned _ { bytes == "bye bad-request\n" }
  }

  role = seat?.role
  {
    // Seats are short, so a client only keeps its own if closing at once could cost it a reply.
    if refusal is :no_seat and (seat is none or has_nothing_to_lose(edit connection)) {
      _ = take seat  // It's free by the time that the client sees its goodbye.
      turn_away(edit connection, refusal.goodbye)
    } else {
      let_go(edit connection, role, refusal.goodbye)
    }
  } catch reason {
    leave_to_listener(connection.socket, role, reason)
  }
}

// ## Closing at once

// Whether the client's system has every reply, and the client has sent nothing further.
fn has_nothing_to_lose(edit connection: listener.Connection) -> Bool {
  delivery.flush(edit connection)
  Net.unacked_bytes(connection.socket) == 0
    and connection.buffered_size() == 0
    and Net.peek(connection.socket) is :quiet
}

fn turn_away(edit connection: listener.Connection, goodbye: Goodbye) {
  Deliveries.forget(connection.socket)
  connection.flush()
  _ = Net.write(connection.socket, goodbye.line)

  // Closing with unread input would reset the connection, so drop what was sent ahead.
  var ignored = List<u8>()
  for _ in 0..backlog.max_size by backlog.small_size {
    if Net.read_some(connection.socket, edit ignored, backlog.small_size) is not :ok(1..) { break }
    ignored.clear()
  }

  Net.close(connection.socket)
}

// ## Closing once the replies have arrived

// Closing any sooner could reset the connection, and discard an `ok` or a completion. The client
// keeps its seat meanwhile.
fn let_go(edit connection: listener.Connection, role: Role?, goodbye: Goodbye) {
  socket = connection.socket
  linger.while_dropping_input(socket, () => {
    connection.send(goodbye.line)
    delivery.flush(edit connection)
  })

  // A client that has a seat isn't shown the end yet, since that tells it that the seat is free.
  if role is none { Net.shutdown(socket) }
  tasks.limit_waits(grace, () => linger.drop_input(socket))

  if role is some(:consumer(_)) {
    delivery.finish(socket, is_aborted: false)
  } else {
    await_replies(socket)
  }

  // A stop keeps everyone out anyway, and the listener gives the replies what time is left.
  if listener.is_stopping() { return }

  Net.shutdown(socket)
  Net.close(socket)
}

fn await_replies(socket: net.ConnId) {
  var fewest = Net.unacked_bytes(socket), deadline = Clock.monotonic() + patience
  linger.wait_while(socket, () => {
    unacked = Net.unacked_bytes(socket)
    if unacked < fewest {
      fewest = unacked
      deadline = Clock.monotonic() + patience
    }

    unacked > 0 and Clock.monotonic() < deadline and not listener.is_draining()
  })
}

// ## Leaving it to the listener

// Always fails with `reason`. The listener then calls `send_goodbye`, and closes the connection.
fn leave_to_listener(socket: net.ConnId, role: Role?, reason: listener.EndReason) {
  if role is some(:consumer(_)) { delivery.finish(socket, is_aborted: reason is :aborted) }
  fail reason
}

// Tells the client why its connection is ending, if it can still be told.
pub fn send_goodbye(socket: net.Conn, reason: listener.EndReason) {
  goodbye: Goodbye = match reason {
    :full => :busy  // The listener had no connection or no memory for a client that has no seat.
    :idle => :idle
    :draining => :stopping
    :stopped(_) | :closed | :aborted => return
    :too_long => return  // `end` takes this for a refusal, so the listener never sees it.
  }

  _ = Net.write(socket, goodbye.line)
}
