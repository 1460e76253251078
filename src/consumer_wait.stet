// A consumer's wait for a completion. All that it sends meanwhile is read into its backlog, to find
// a hang-up behind it, and is answered from there afterwards.
import net
import tasks
import server/listener
import server/waiters
import ./backlog { Backlog }
import ./completion { Completion, Form }
import ./ending { Refusal }
import ./intake { Intake }
import ./protocol
import ./relay { Relay }

const never_woken = tasks.Notify.new()

// Only a wait reports a hang-up and leaves the input in place, so this is a wait of no time. It has
// to be given a key and a condition, and neither ever ends it.
pub fn has_hung_up(edit connection: listener.Connection) -> Bool {
  connection.wait_for(never_woken, 0s, () => false) is :peer_closed
}

// Joins the consumers' queues, and returns the completion that it pops when its turn comes.
//
// TCP holds a hang-up back until the input ahead of it has been read, and `wait_in_queue` would
// stop reading at a fixed size. So it's told to read nothing, and a second task reads everything.
pub fn wait_for_completion(
  edit connection: listener.Connection,
  edit unread: Backlog,
  form: Form,
) -> Completion {
  unread.add(connection.buffered())
  connection.skip(connection.buffered_size())

  socket = connection.socket
  popped = tasks.cancel_when_with(
    edit unread,
    () => waiters.wait_in_queue(
      edit connection,
      relay.keys_for(form),
      forever,
      waiters.WaitOptions { read_ahead_bytes: 0, max_keys: relay.keys_per_consumer },
      query => Relay.answer_consumer(query),
      _ => Relay.pop(tasks.current_unit(), form),
    ),
    input => read_ahead(socket, edit input),
  ) catch reason {
    if unread.is_too_large() { fail Refusal.too_much_input }
    fail reason
  }

  // With no timeout, only a shutdown ends the wait empty-handed.
  popped else fail listener.EndReason.draining
}

// Returns, and so cancels the wait, only if the backlog is over its limit.
fn read_ahead(socket: net.ConnId, edit unread: Backlog) {
  var intake = Intake(socket), input = List<u8>()
  while not unread.is_too_large() {
    if not intake.read(edit input) {
      _ = tasks.sleep(forever)  // The wait sees a hang-up for itself, now that it has arrived.
      return
    }

    unread.add(input)
  }
}

// Takes the oldest line from a backlog that isn't empty.
pub fn next_line_sent_ahead(
  edit connection: listener.Connection,
  edit unread: Backlog,
) -> List<u8> {
  // Unlike a read, taking from the backlog never waits. Without this, a long one could keep the
  // other clients from their turns, and wouldn't notice that a stop has canceled it.
  if not tasks.yield_now() { fail listener.EndReason.draining }

  loop {
    if unread.take_line() is some(line) {
      if line.size > protocol.max_line_size { fail Refusal.bad_request }
      return line
    }

    // The wait ended partway through a line.
    room = protocol.max_line_size + "\r".size - unread.size()
    if room < 0 { fail Refusal.bad_request }
    unread.add(connection.read_until('\n', room) + ['\n'])
  }
}
