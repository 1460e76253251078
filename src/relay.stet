// The state that all connections share: the ring, and the clients that are queued for it. It's
// edited in place, since a draft would copy the ring. A panic here would end the server, and lose
// the ring.
must not panic

import tasks
import server/waiters
import ./completion { Completion, Form }
import ./producer_queue { ProducerQueue, WaitingPut }
import ./ring { Capacity, Ring }

// Consumers wait in a queue for each size, under these keys.
const short_key = "short"
const long_key = "long"

// The queues only give one count, of all their entries, and a plain pop has two. So that the count
// is always twice the number of consumers, one that wants a single size also waits under one of
// these keys, which are never served.
const unserved_keys: [[u8]; 2] = ["unserved 1", "unserved 2"]

pub const keys_per_consumer = 2

pub table keys_for(form: Form) -> [[u8]; keys_per_consumer] {
  :plain => [short_key, long_key]
  :short => [short_key, unserved_keys[0]]
  :long  => [long_key, unserved_keys[1]]
}

pub shared port Relay = State {
  submit,
  join,
  is_wait_over,
  blocked,
  leave,
  close_producer_queue,
  pop,
  answer_consumer,
  status,
}

pub type State {
  pub readonly ring: Ring,
  producers: ProducerQueue = ProducerQueue.new(),
  consumers: waiters.Waiters = waiters.Waiters.new(),
}
  claim every method { @ring.capacity() == old @ring.capacity() }

  // Until a stop, the first producer in the queue is never left waiting while there's room for it.
  claim @producers.is_held_up_by(@ring)

  // So a producer never waits on an empty ring, where no pop could ever help it.
  claim @producers.is_closed or @producers.size() == 0 or @ring.pending().size > 0

// What an operator sees. The sizes and offsets are in bytes.
pub data Status {
  used: Size,
  capacity: Size,
  head: Size,
  tail: Size,
  waiting: Int,
  oldest: Completion?,
  blocked: Size,
}

pub fn new(capacity: Capacity) -> State {
  claim result.ring.capacity() == capacity and result.ring.pending().size == 0

  State { ring: Ring.new(capacity) }
}

// Returns false if the ring has no room, or a producer is waiting for some.
pub fn State.submit(edit self, completion: Completion) -> Bool {
  claim @ring.pending()
    == if result { old @ring.pending() + [completion] } else { old @ring.pending() }

  // It's refused exactly when there's a queue or no room, and then the ring is as it was.
  claim result == (old @producers.size() == 0 and (old @ring).has_room_for(completion))
  claim result or identical(@ring, old @ring)
  claim identical(@producers, old @producers)

  // Until a stop, no producer is turned away while there's room for any record and its padding.
  claim if old @ring.used_bytes() + 48 <= old @ring.capacity() { result or @producers.is_closed }

  // Nobody sleeps through a new completion.
  claim if result { @has_woken_a_consumer() }

  is_accepted = @producers.size() == 0 and @ring.push(completion)
  @wake_next_consumer()
  is_accepted
}

// Adds a record to the queue for room. Returns a key that's woken when its wait is over.
pub fn State.join(edit self, producer: tasks.UnitId, completion: Completion) -> tasks.Notify {
  claim @follows(
    old self,
    old @ring.pending(),
    old @producers.waiting() + [WaitingPut { producer, completion, turn: result }],
  )
  claim if @ring.pending().size > 0 { @has_woken_a_consumer() }

  turn = tasks.Notify.new()
  @producers.join(WaitingPut { producer, completion, turn })
  @producers.admit(edit @ring)
  @wake_next_consumer()
  turn
}

pub fn State.is_wait_over(self, producer: tasks.UnitId) -> Bool {
  @producers.is_wait_over(producer)
}

// How many producers are in the queue. `status` is slower, since it has to count the consumers.
pub fn State.blocked(self) -> Size { @producers.size() }

// Ends a producer's wait, and returns whether its record was accepted. If not, it never will be.
pub fn State.leave(edit self, producer: tasks.UnitId) -> Bool {
  spec waiting = old @producers.waiting()
  spec others = if result { waiting } else { producer_queue.without(waiting, producer) }
  claim result == (old @producers).has_accepted(producer)
  claim @producers.has_moved_up(others, old @ring.pending(), @ring.pending())
  claim every other: tasks.UnitId {
    @producers.has_accepted(other)
      == ((other != producer and (old @producers).has_accepted(other))
        or @producers.has_passed(others, other))
  }

  claim if @ring.pending().size > 0 { @has_woken_a_consumer() }

  is_accepted = @producers.leave(producer)
  @producers.admit(edit @ring)
  @wake_next_consumer()
  is_accepted
}

pub fn State.close_producer_queue(edit self) {
  claim @producers.is_closed and @producers.waiting() == old @producers.waiting()
  claim identical(@ring, old @ring)

  @producers.close()
}

// Returns none if the ring is empty, its oldest completion is of the wrong size, or another
// consumer is ahead of this one in the queue for that size.
pub fn State.pop(edit self, consumer: tasks.UnitId, form: Form) -> Completion? {
  // Only the first that's queued for the oldest completion is served, or a newcomer if nobody is.
  claim match (old @ring.pending()).first() {
    some(oldest) => {
      first = (old @consumers).first(key_of(oldest))
      is_next = first is none or first == consumer
      result == if is_next and form.takes(oldest) { oldest } else { none }
    }
    none => result is none
  }

  // A request for one size is never answered with the other.
  claim if result is some(popped) and form is :short { popped.to_bytes().size == 16 }
  claim if result is some(popped) and form is :long { popped.to_bytes().size == 32 }

  // It leaves exactly the rest, and behind them any records from the front of the producers' queue.
  spec rest = (old @ring.pending())[if result is none { 0 } else { 1 }..]
  claim @follows(old self, rest, old @producers.waiting())

  // If that leaves a completion, the next consumer can have it.
  claim if result is not none and @ring.pending().size > 0 { @has_woken_a_consumer() }

  oldest = try @ring.oldest()
  if not form.takes(oldest) { return none }
  if @consumers.first(key_of(oldest)) is some(front) and front != consumer { return none }

  completion = @ring.pop()
  @producers.admit(edit @ring)
  @wake_next_consumer()
  completion
}

pub fn State.status(self) -> Status {
  claim result.oldest == @ring.pending().first()
  claim result.used == @ring.used_bytes() and result.capacity == @ring.capacity()
  claim result.head == @ring.head() and result.tail == @ring.tail()
  claim any waiters.Waiters.count(_) returned count { result.waiting == count / 2 }
  claim result.blocked == @producers.waiting().size
  claim result.used <= result.capacity
  claim result.head % 16 == 0 and result.head < result.capacity
  claim result.tail % 16 == 0 and result.tail < result.capacity

  Status {
    used: @ring.used_bytes(),
    capacity: @ring.capacity(),
    head: @ring.head(),
    tail: @ring.tail(),
    waiting: @consumers.count() / keys_per_consumer,
    oldest: @ring.oldest(),
    blocked: @producers.size(),
  }
}

pub fn State.answer_consumer(edit self, query: waiters.Query) -> waiters.Reply {
  claim identical(@ring, old @ring) and identical(@producers, old @producers)

  oldest = @ring.oldest()
  @consumers.answer(query, key => open_turns(key, oldest))
}

fn State.wake_next_consumer(edit self) {
  oldest = @ring.oldest()
  @consumers.wake(short_key, open_turns(short_key, oldest))
  @consumers.wake(long_key, open_turns(long_key, oldest))
}

// Consumers take their turns one at a time, however many completions there are. If several were
// woken together, a later one could pop first and get the older completion.
fn open_turns(key: [u8], oldest: Completion?) -> Size {
  claim result <= 1
  claim (result == 1) == match oldest {
    some(:short(_)) => key == short_key
    some(:long(_, _)) => key == long_key
    none => false
  }

  if oldest is some(completion) and key == key_of(completion) { 1 } else { 0 }
}

fn key_of(completion: Completion) -> [u8] {
  // A consumer is queued for a completion exactly if it can take it.
  claim every form: Form { keys_for(form).has(result) == form.takes(completion) }

  if completion is :short(_) { short_key } else { long_key }
}

// Whether the ring and the queue are `pending` and `waiting`, after some records have moved from
// the front of the queue into the ring. Just those producers have been accepted since `before`.
spec fn State.follows(self, before: State, pending: [Completion], waiting: [WaitingPut]) -> Bool {
  @producers.has_moved_up(waiting, pending, @ring.pending()) and every producer: tasks.UnitId {
    @producers.has_accepted(producer)
      == (before.producers.has_accepted(producer) or @producers.has_passed(waiting, producer))
  }
}

// Whether the queue for the oldest completion was told that its first consumer may take a turn.
spec fn State.has_woken_a_consumer(self) -> Bool {
  @ring.pending().first() is some(oldest)
    and any waiters.Waiters.wake(_, key, turns) returned _ { key == key_of(oldest) and turns == 1 }
}
