// A producer's wait for room. Nothing is read from it meanwhile, so TCP slows down one that sends
// ahead, and that takes none of the server's memory.
import net
import tasks
import server/listener
import ./completion { Completion }
import ./relay { Relay }

// Takes a producer out of the queue if its session ends before its wait does.
unique type QueueEntry { producer: tasks.UnitId } cleanup Relay.leave(producer)

type Outcome = accepted | timed_out | stopping | cut_off

// Puts the record in the queue, and returns whether the ring accepted it before `patience` ran out.
// It fails if the server stops first, or the connection is reset.
pub fn wait_for_room(
  edit connection: listener.Connection,
  completion: Completion,
  patience: Duration,
) -> Bool {
  claim before Relay.join(_, offered) { offered == completion and Relay.join never called }

  // The answer is the queue's own. A record that was accepted never leads to a goodbye.
  claim if succeeds { Relay.leave.calls.size == 1 and Relay.leave returned result }
  claim if Relay.leave returned true { succeeds or fails :aborted }

  producer = tasks.current_unit()
  entry = QueueEntry { producer }
  turn = Relay.join(producer, completion)

  // The time has to run out even if the producer isn't reading its earlier replies.
  socket = connection.socket
  (_, outcome) = tasks.all(
    () => connection.flush(),
    () => {
      otherwise = tasks.cancel_when(() => await_turn(turn, patience), () => await_reset(socket))

      // The record may have been accepted just as the wait ended for another reason.
      if Relay.leave(producer) { Outcome.accepted } else { otherwise }
    },
  )

  entry.cancel_cleanup()
  match outcome {
    :accepted => true
    :timed_out => false
    :stopping => fail listener.EndReason.draining
    :cut_off => fail listener.EndReason.aborted
  }
}

// Returns the outcome for a record that turns out not to have been accepted.
fn await_turn(turn: tasks.Notify, patience: Duration) -> Outcome {
  if turn.wait_until(patience, () => Relay.is_wait_over(tasks.current_unit())) { return :stopping }
  if tasks.is_canceled() { :cut_off } else { :timed_out }
}

// Also returns if the task is canceled.
fn await_reset(socket: net.ConnId) {
  _ = Net.wait_for_close(socket)

  // That may only have been its sending side, and nothing wakes a task for a later reset.
  while Net.peek(socket) is not :broken and tasks.sleep(time_between_looks()) is :woke {}
}

// It grows with the queue, so that thousands of dead producers don't keep the server busy.
fn time_between_looks() -> Duration { max(100ms, 100us * Relay.blocked()) }
