// A producer's wait for room. Nothing is read from it meanwhile, so TCP slows down one that sends
// ahead, and that takes none of the server's memory.
import tasks
import server/listener
import ./completion { Completion }
import ./relay { Relay }

// Takes a producer out of the line if its session ends before its wait does.
unique type Place { producer: tasks.UnitId } cleanup Relay.leave(producer)

// Puts the record in line, and returns whether the ring accepted it before `patience` ran out.
pub fn wait_in_line(
  edit connection: listener.Connection,
  completion: Completion,
  patience: Duration,
) -> Bool {
  producer = tasks.current_unit()
  place = Place { producer }
  turn = Relay.join(producer, completion)

  // The time has to run out even if the producer isn't reading its earlier replies.
  (_, is_accepted) = tasks.all(
    () => connection.flush(),
    () => {
      _ = turn.wait_until(patience, () => Relay.has_accepted(producer))
      Relay.leave(producer)
    },
  )

  place.cancel_cleanup()
  is_accepted
}
