// The producers that are waiting for room, first to last. Their records wait here, and go into the
// ring in the same step that makes room. So the line never depends on a producer's session, which
// may be stuck in a write.
must not panic

import tasks
import server/listener
import ./completion { Completion }
import ./ring { Ring }

// `turn` is woken when its wait is over.
pub data Waiter { producer: tasks.UnitId, completion: Completion, turn: tasks.Notify }

pub type Line {
  waiters: Deque<Waiter> = Deque(),
  accepted: Set<tasks.UnitId> = Set(),  // their records are in the ring, and they're yet to be told
  is_closed: Bool = false,
}

pub fn Line.new() -> Line { Line {} }

pub fn Line.size(self) -> Size { @waiters.size }

pub fn Line.is_wait_over(self, producer: tasks.UnitId) -> Bool {
  @is_closed or @accepted.has(producer)
}

pub fn Line.join(edit self, waiter: Waiter) { @waiters.push_back(waiter) }

// Moves records from the front of the line into the ring, until one doesn't fit.
pub fn Line.admit(edit self, edit ring: Ring) {
  if @waiters.is_empty() { return }

  // A pop may be carried out after SIGTERM, and before the task that watches for it has run.
  if listener.is_stopping() { @close() }
  if @is_closed { return }

  while @waiters.first() is some(first) and ring.push(first.completion) {
    _ = @accepted.add(first.producer)
    first.turn.wake_all()
    @waiters.pop_front()
  }
}

// Accepts no more records, since the ring is about to be lost, and tells those who are waiting.
pub fn Line.close(edit self) {
  if @is_closed { return }

  @is_closed = true
  for waiter in @waiters { waiter.turn.wake_all() }
}

// Ends a producer's wait, and returns whether its record was accepted. If not, it's dropped.
pub fn Line.leave(edit self, producer: tasks.UnitId) -> Bool {
  if @accepted.swap_remove(producer) { return true }

  for index in 0..@waiters.size {
    if @waiters[index].producer == producer {
      @waiters.remove(index)
      break
    }
  }

  false
}
