// Handles one connection: it reads each request, carries it out, and sends the reply.
import net
import tasks
import server/listener
import server/waiters
import ./completion { Completion }
import ./protocol
import ./relay { Relay }

pub const options: listener.Options = listener.Options {
  files_per_connection: 0,
  shutdown_timeout: 4s,
  limits: tasks.Limits { cpu: :per_slice(10s), memory: 1 << 20 },
}

const bad_request = "bye bad-request\n"
const never_woken = tasks.Notify.new()

// A waiting consumer keeps its connection until a producer submits something. If consumers held
// every connection, no producer could get in, and they'd wait forever.
pub fn max_waiting_consumers() -> Int { options.effective_max_connections() * 3 / 4 }

pub fn handle_connection(edit connection: listener.Connection, max_waiting: Int) {
  loop {
    connection.mark_idle()
    line = connection.read_line(protocol.max_line_size)

    // A bad line closes the connection, since the client may be speaking some other protocol.
    request = protocol.parse_request(line) else return connection.send(bad_request)
    match request {
      :submit(completion) => submit(edit connection, completion)
      :pop => pop(edit connection, max_waiting)
      :status => connection.send(protocol.status_line(Relay.status()))
    }
  }
}

fn submit(edit connection: listener.Connection, completion: Completion) {
  // The ring is about to be lost, so the producer had better keep this one.
  if listener.is_stopping() { fail listener.EndReason.draining }

  connection.send(if Relay.submit(completion) { "ok\n" } else { "full\n" })
}

// Waits in line for the next completion, and sends it.
fn pop(edit connection: listener.Connection, max_waiting: Int) {
  connection.flush()

  // The line only notices a hang-up by a consumer that has to wait. Without this, the requests that
  // a dead consumer left behind would take completions that nobody reads.
  if has_hung_up(edit connection) { fail listener.EndReason.closed }
  if Relay.status().waiting >= max_waiting { fail listener.EndReason.full }

  popped = waiters.wait_in_queue(
    edit connection,
    [relay.consumer_key],
    forever,
    waiters.WaitOptions {},
    query => Relay.answer_consumer(query),
    _ => Relay.pop(),
  )

  // With no timeout, only a shutdown ends the wait empty-handed.
  completion = popped else fail listener.EndReason.draining
  connection.send(protocol.completion_line(completion))

  // This is now the only copy, so don't hold it back for the replies to later requests.
  connection.flush()
}

fn has_hung_up(edit connection: listener.Connection) -> Bool {
  connection.wait_for(never_woken, 0s, () => false) is :peer_closed
}

// Tells the client why its connection is ending, if it can still be told.
pub fn send_goodbye(socket: net.Conn, reason: listener.EndReason) {
  goodbye = match reason {
    :too_long => bad_request
    :full => "bye busy\n"
    :idle => "bye idle\n"
    :draining => "bye stopping\n"
    :stopped(_) | :closed | :aborted => return
  }

  _ = Net.write(socket, goodbye)
}
