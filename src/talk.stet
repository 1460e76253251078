// Handles one connection: it reads each request, carries it out, and sends the reply.
import tasks
import server/listener
import server/waiters
import ./backlog { Backlog }
import ./completion { Completion, Form }
import ./consumer_wait
import ./delivery
import ./ending { Refusal }
import ./ledger { Deliveries }
import ./producer_wait
import ./protocol
import ./relay { Relay }
import ./seats { Role, Seat, Seating }

// Every connection ends with a failure, which is a Refusal or else the listener's own reason.
pub fn handle_connection(edit connection: listener.Connection) {
  // A client that's refused is told so, and nothing more that it sent is carried out.
  claim after answer_request(_, _, _) failed Refusal(refusal) {
    ending.refuse(_, _, refusal) called
  }

  claim before answer_request(_, _, _) { answer_request never failed }

  var seat: Seat? = none  // A client has a seat from its first submit, put or pop on.
  {
    var unread = Backlog.new()
    loop { answer_request(edit connection, edit unread, edit seat) }
  } catch failure {
    match failure {
      Refusal(refusal) => ending.refuse(edit connection, seat, refusal)
      listener.EndReason(reason) => ending.end(edit connection, seat, reason)
    }
  }
}

fn is_consumer(seat: Seat?) -> Bool { seat?.role is some(:consumer(_)) }

// Reads one line and replies to it.
fn answer_request(edit connection: listener.Connection, edit unread: Backlog, edit seat: Seat?) {
  // The ring changes only as the line asked, and only once.
  claim next_line.calls.size <= 1 and offer.calls.size <= 1 and pop.calls.size <= 1
  claim before offer(_, _, completion, patience) {
    last next_line returned line
      and (protocol.parse_request(line) == :put(completion, patience)
        or (protocol.parse_request(line) == :submit(completion) and patience == 0s))
  }

  claim before pop(_, _, form) {
    last next_line returned line and protocol.parse_request(line) == :pop(form)
  }

  // Only a client that has a seat gets to the ring, and one that's refused a seat doesn't.
  claim before Relay.submit(_) {
    old seat is not none or Seating.take_seat(_, :producer) returned some(_)
  }

  claim before pop(_, _, form) {
    (old seat)?.role == :consumer(form)
      or Seating.take_seat(_, :consumer(form)) returned some(_)
      or Seating.assign(_, :consumer(form)) returned true
  }

  // The line gets one reply, which comes from carrying it out.
  claim listener.Connection.send.calls.size <= 1
  claim if succeeds {
    last next_line returned line and match protocol.parse_request(line) {
      some(:submit(_) | :put(_, _)) => offer returned _
      some(:pop(_)) => pop returned _
      some(:status) => any Relay.status() returned status { has_sent(protocol.status_line(status)) }
      none => false
    }
  }

  // A line that isn't a request is refused, and its only reply is the goodbye.
  claim if last next_line returned line and protocol.parse_request(line) is none {
    fails Refusal.bad_request and listener.Connection.send never called
  }

  connection.mark_idle()
  line = next_line(edit connection, edit unread)

  // A bad line closes the connection, since the client may be speaking some other protocol.
  request = protocol.parse_request(line) else fail Refusal.bad_request

  match request {
    :submit(completion) => offer(edit connection, edit seat, completion, patience: 0s)
    :put(completion, patience) => offer(edit connection, edit seat, completion, patience)
    :pop(form) => {
      if seat?.role != :consumer(form) { become_consumer(edit connection, edit seat, form) }
      pop(edit connection, edit unread, form)
    }
    :status => connection.send(protocol.status_line(Relay.status()))
  }

  if is_consumer(seat) and request is not :pop(_) { delivery.follow_reply(edit connection) }
}

spec fn has_sent(reply: [u8]) -> Bool {
  any listener.Connection.send(_, bytes) returned _ { bytes == reply }
}

// What was read during a wait comes before anything that's still in the connection.
fn next_line(edit connection: listener.Connection, edit unread: Backlog) -> List<u8> {
  if unread.is_empty() { return connection.read_line(protocol.max_line_size) }
  consumer_wait.next_line_sent_ahead(edit connection, edit unread)
}

// Fails if the client would be past a limit in this role. It then keeps any seat that it had.
fn take_seat(edit seat: Seat?, role: Role) {
  if edit seat is some(held) {
    if not held.change_role(role) { fail Refusal.no_seat }
  } else {
    seat = Seating.take_seat(tasks.current_unit(), role) else fail Refusal.no_seat
  }
}

fn become_consumer(edit connection: listener.Connection, edit seat: Seat?, form: Form) {
  take_seat(edit seat, :consumer(form))

  // Giving up on a consumer that's slow to read would discard the completions on their way to it.
  connection.write_timeout = forever
}

// Carries out a submit or a put. `patience` is the longest that it may wait for room.
fn offer(
  edit connection: listener.Connection,
  edit seat: Seat?,
  completion: Completion,
  patience: Duration,
) {
  // This completion is offered to the ring once, and the reply says whether it was taken.
  claim before Relay.submit(offered) { offered == completion and Relay.submit never called }
  claim before listener.Connection.send(_, reply) {
    is_accepted = Relay.submit returned true or producer_wait.wait_for_room returned true
    Relay.submit returned _ and reply == if is_accepted { "ok\n" } else { "full\n" }
  }

  // If it was refused, it waits once, unless it may not wait or comes from a consumer.
  spec is_patient = patience > 0s and not is_consumer(old seat)
  claim producer_wait.wait_for_room.calls.size <= 1
  claim before producer_wait.wait_for_room(_, offered, limit) {
    is_patient and Relay.submit returned false and offered == completion and limit == patience
  }

  claim before listener.Connection.send(_, _) {
    not is_patient or Relay.submit returned true or producer_wait.wait_for_room returned _
  }

  claim after producer_wait.wait_for_room(_, _, _) returned _ { listener.Connection.send called }
  claim if succeeds { listener.Connection.send.calls.size == 1 }

  // The ring is about to be lost, so the producer had better keep this one.
  if listener.is_stopping() { fail listener.EndReason.draining }

  // A consumer never waits for room, since it may be the one that has to make it.
  may_wait = patience > 0s and not is_consumer(seat)
  if seat is none { take_seat(edit seat, :producer) }

  is_accepted = Relay.submit(completion)
    or (may_wait and producer_wait.wait_for_room(edit connection, completion, patience))
  connection.send(if is_accepted { "ok\n" } else { "full\n" })
}

// Sends the next completion, as soon as there's one for this consumer.
fn pop(edit connection: listener.Connection, edit unread: Backlog, form: Form) {
  // It takes one completion at most, and only after it has looked for a hang-up.
  claim before Relay.pop(_, _) { last consumer_wait.has_hung_up returned false }
  claim before Relay.pop(_, _) { not (Relay.pop returned some(_)) }

  // It asks for just the sizes that its consumer did, and waits in just their queues.
  claim before Relay.pop(_, asked) { asked == form }
  claim before waiters.wait_in_queue(_, keys, _, _, _, _) { keys == relay.keys_for(form) }

  // It sends only what it took, and never ends without trying to send that.
  claim before listener.Connection.send(_, line) {
    any Relay.pop(_, _) returned popped {
      popped is some(completion) and line == protocol.completion_line(completion)
    }
  }

  claim after Relay.pop(_, _) returned some(_) { listener.Connection.send called }
  claim if succeeds { listener.Connection.send.calls.size == 1 }

  // It counts what it took as on its way, once, before a write that could be cut off.
  claim before listener.Connection.send(_, _) { Deliveries.add.calls.size == 1 }
  claim Deliveries.add.calls.size == listener.Connection.send.calls.size

  connection.flush()

  // The queue only notices a hang-up by a consumer that has to wait. Without this, the requests
  // that a dead consumer left behind would take completions that nobody reads.
  if consumer_wait.has_hung_up(edit connection) { fail listener.EndReason.closed }

  completion = Relay.pop(tasks.current_unit(), form)
    else consumer_wait.wait_for_completion(edit connection, edit unread, form)
  reply = protocol.completion_line(completion)
  delivery.begin(connection.socket, reply)
  connection.send(reply)

  // This is now the only copy, so don't hold it back for the replies to later requests.
  delivery.flush(edit connection)
}
