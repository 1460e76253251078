// The producers that are waiting for room, first to last. Their records wait here, and go into the
// ring in the same step that makes room. So the queue never depends on a producer's session, which
// may be stuck in a write.
must not panic

import tasks
import server/listener
import ./completion { Completion }
import ./ring { Ring }

// `turn` is woken when its wait is over.
pub data WaitingPut { producer: tasks.UnitId, completion: Completion, turn: tasks.Notify }

pub type ProducerQueue {
  puts: Deque<WaitingPut> = Deque(),
  accepted: Set<tasks.UnitId> = Set(),  // their records are in the ring, and they're yet to be told
  pub readonly is_closed: Bool = false,
}
  // Only a stop closes it, and then for good.
  claim every method except [admit, close] { @is_closed == old @is_closed }

pub fn ProducerQueue.new() -> ProducerQueue { ProducerQueue {} }

pub fn ProducerQueue.size(self) -> Size { @puts.size }

pub fn ProducerQueue.is_wait_over(self, producer: tasks.UnitId) -> Bool {
  @is_closed or @accepted.has(producer)
}

pub fn ProducerQueue.join(edit self, put: WaitingPut) {
  claim @waiting() == old @waiting() + [put]

  @puts.push_back(put)
}

// Moves records from the front of the queue into the ring, until one doesn't fit.
pub fn ProducerQueue.admit(edit self, edit ring: Ring) {
  claim @has_moved_up(old @waiting(), old ring.pending(), ring.pending())
  claim @is_held_up_by(ring)
  claim ring.capacity() == old ring.capacity()

  // A producer's record counts as accepted exactly if it went into the ring.
  claim every producer: tasks.UnitId {
    @has_accepted(producer)
      == ((old self).has_accepted(producer) or @has_passed(old @waiting(), producer))
  }

  // Nothing goes in once a stop has begun.
  claim before Ring.push(_, _) { not old @is_closed and listener.is_stopping returned false }
  claim @is_closed == (old @is_closed or listener.is_stopping returned true)

  if @puts.is_empty() { return }

  // A pop may be carried out after SIGTERM, and before the task that watches for it has run.
  if listener.is_stopping() { @close() }
  if @is_closed { return }

  spec before = self
  spec pending = ring.pending()
  while @puts.first() is some(first) and ring.push(first.completion) {
    invariant @has_moved_up(before.waiting(), pending, ring.pending())

    _ = @accepted.add(first.producer)
    first.turn.wake_all()
    @puts.pop_front()
  }
}

// Accepts no more records, since the ring is about to be lost, and tells those who are waiting.
pub fn ProducerQueue.close(edit self) {
  claim @is_closed

  if @is_closed { return }

  @is_closed = true
  for put in @puts { put.turn.wake_all() }
}

// Ends a producer's wait, and returns whether its record was accepted. If not, it's dropped.
pub fn ProducerQueue.leave(edit self, producer: tasks.UnitId) -> Bool {
  claim result == (old self).has_accepted(producer)
  claim @waiting() == if result { old @waiting() } else { without(old @waiting(), producer) }
  claim every other: tasks.UnitId {
    @has_accepted(other) == ((old self).has_accepted(other) and other != producer)
  }

  if @accepted.swap_remove(producer) { return true }

  for index in 0..@puts.size {
    if @puts[index].producer == producer {
      @puts.remove(index)
      break
    }
  }

  false
}

// ## For the claims

pub spec fn ProducerQueue.waiting(self) -> [WaitingPut] { @puts.items() }

pub spec fn ProducerQueue.has_accepted(self, producer: tasks.UnitId) -> Bool {
  @accepted.has(producer)
}

// Whether the first in the queue, if there is one, has a reason to wait.
pub spec fn ProducerQueue.is_held_up_by(self, ring: Ring) -> Bool {
  @is_closed or @waiting().size == 0 or not ring.has_room_for(@waiting()[0].completion)
}

// Whether this is the queue `waiting`, less some at its front whose records were added in order to
// the ring's completions, taking those from `before` to `after`.
pub spec fn ProducerQueue.has_moved_up(
  self,
  waiting: [WaitingPut],
  before: [Completion],
  after: [Completion],
) -> Bool {
  count = waiting.size - @waiting().size
  count >= 0
    and @waiting() == waiting[count..]
    and after == before + waiting[..count].map(put => put.completion)
}

// Whether the producer was among those at the front of `waiting` that have since gone.
pub spec fn ProducerQueue.has_passed(self, waiting: [WaitingPut], producer: tasks.UnitId) -> Bool {
  any index in 0..waiting.size {
    index < waiting.size - @waiting().size and waiting[index].producer == producer
  }
}

pub spec fn without(waiting: [WaitingPut], producer: tasks.UnitId) -> [WaitingPut] {
  index = waiting.find_where(put => put.producer == producer) else return waiting
  waiting[..index] + waiting[index + 1..]
}
