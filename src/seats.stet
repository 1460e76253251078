// Shares out the connections. A consumer can wait forever, and a producer can retry forever, so if
// either kind held every connection, the other could never get in to unblock it. The same goes for
// consumers that want one size, while the oldest completion is of the other.
must not panic

import tasks
import ./completion { Form }

// A client is a producer from its first submit or put until its first pop, and then a consumer,
// which has the form of its latest pop.
pub type Role = producer | consumer(Form)

pub shared port Seating = Seats { take_seat, assign, free_seat }

pub type Seats {
  max_connections: Size,
  producers: Set<tasks.UnitId> = Set(),

  // The consumers, waiting or not.
  plain: Set<tasks.UnitId> = Set(),
  short: Set<tasks.UnitId> = Set(),
  long: Set<tasks.UnitId> = Set(),
}
  // Each kind keeps to three quarters of the connections, and an operator has one left.
  claim 4 * @producers.size <= 3 * @max_connections
  claim 4 * (@plain.size + @short.size + @long.size) <= 3 * @max_connections
  claim @producers.size + @plain.size + @short.size + @long.size <= max(@max_connections - 1, 0)

  // If the consumers all ask for one size, there's a seat for another. With under nine connections
  // the producers may leave only one seat, and that can't be kept from the first consumer.
  claim if @plain.size == 0 and (@short.size == 0) != (@long.size == 0) {
    fits(@max_connections, @producers.size, @short.size + @long.size + 1)
      or (@max_connections < 9 and @short.size + @long.size == 1)
  }

  claim every method { @max_connections == old @max_connections }

// A client's share of the connections. It's given back however the connection ends.
pub unique type Seat { holder: tasks.UnitId, pub readonly role: Role }
  cleanup Seating.free_seat(holder)

// Returns false if that would take the client past a limit, and it then keeps the role that it had.
pub fn Seat.change_role(edit self, role: Role) -> Bool {
  claim @role == if result { role } else { old @role }

  if not Seating.assign(@holder, role) { return false }
  @role = role
  true
}

pub fn Seats.new(max_connections: Size) -> Seats { Seats { max_connections } }

// Returns none if that would take the client past a limit.
pub fn Seats.take_seat(edit self, holder: tasks.UnitId, role: Role) -> Seat? {
  claim Seats.assign.calls.size == 1
  claim if result is none {
    Seats.assign(_, holder, role) returned false
  } else {
    Seats.assign(_, holder, role) returned true
  }

  claim if result is some(seat) { seat.holder == holder and seat.role == role }

  if @assign(holder, role) { Seat { holder, role } } else { none }
}

// Counts the client under this role, instead of any other, unless that would take it past a limit.
pub fn Seats.assign(edit self, holder: tasks.UnitId, role: Role) -> Bool {
  claim result == may_seat(@max_connections, (old self).others(holder), role)

  // However many there are of the other kind, the first of this kind gets in. With under five
  // connections the shares wouldn't allow that, but no server that can answer has so few.
  spec consumers = old @plain.size + old @short.size + old @long.size
  spec same_kind = if role is :producer { old @producers.size } else { consumers }
  claim if same_kind == 0 and @max_connections >= 5 { result }

  // However many ask for one size, and however many producers there are, the other size gets in.
  claim if role is :consumer(form) and @max_connections >= 9 {
    if form is not :long and old @long.size == consumers { result }
  }

  claim if role is :consumer(form) and @max_connections >= 9 {
    if form is not :short and old @short.size == consumers { result }
  }

  // Nobody else's seat changes, and nor does this client's if it's refused.
  claim every client: tasks.UnitId, kind: Role {
    @holds(client, kind)
      == if result and client == holder { kind == role } else { (old self).holds(client, kind) }
  }

  if not may_seat(@max_connections, @others(holder), role) { return false }

  @free_seat(holder)
  _ = match role {
    :producer => @producers.add(holder)
    :consumer(:plain) => @plain.add(holder)
    :consumer(:short) => @short.add(holder)
    :consumer(:long) => @long.add(holder)
  }

  true
}

pub fn Seats.free_seat(edit self, holder: tasks.UnitId) {
  claim every client: tasks.UnitId, kind: Role {
    @holds(client, kind) == ((old self).holds(client, kind) and client != holder)
  }

  _ = @producers.swap_remove(holder)
  _ = @plain.swap_remove(holder)
  _ = @short.swap_remove(holder)
  _ = @long.swap_remove(holder)
}

// How many clients have each role.
data Counts { producers: Size, plain: Size, short: Size, long: Size }

fn Counts.consumers(self) -> Int { @plain + @short + @long }

fn Seats.others(self, client: tasks.UnitId) -> Counts {
  Counts {
    producers: size_without(@producers, client),
    plain: size_without(@plain, client),
    short: size_without(@short, client),
    long: size_without(@long, client),
  }
}

fn size_without(clients: Set<tasks.UnitId>, client: tasks.UnitId) -> Size {
  if clients.has(client) { clients.size - 1 } else { clients.size }
}

// Whether a client may have this role beside the others.
fn may_seat(max_connections: Size, others: Counts, role: Role) -> Bool {
  proved require 4 * max(others.producers, others.consumers()) <= 3 * max_connections

  // It's refused exactly if it's past a share, or would take a last seat that's kept from it.
  spec all_producers = others.producers + if role is :producer { 1 } else { 0 }
  spec all_consumers = others.consumers() + if role is :producer { 0 } else { 1 }
  spec takes_last_seat = fits(max_connections, others.producers, others.consumers() + 1)
    and not fits(max_connections, all_producers, all_consumers + 1)
  spec is_kept = (others.short > others.long and role is :producer | :consumer(:short))
    or (others.long > others.short and role is :producer | :consumer(:long))
  claim result
    == (fits(max_connections, all_producers, all_consumers) and not (takes_last_seat and is_kept))

  (producers, consumers) = (others.producers, others.consumers())
  share = max_connections * 3 / 4
  free = max_connections - 1 - producers - consumers
  if free <= 0 { return false }

  // While more ask for one size, a consumer's last seat is kept for one that can take the other.
  for_consumers = min(free, share - consumers)
  match role {
    :producer =>
      producers < share and not (free == 1 and for_consumers == 1 and others.short != others.long)
    :consumer(:plain) => for_consumers > 0
    :consumer(:short) => for_consumers > if others.short > others.long { 1 } else { 0 }
    :consumer(:long) => for_consumers > if others.long > others.short { 1 } else { 0 }
  }
}

// Whether each kind has at most three quarters of the connections, and one is left for an operator.
spec fn fits(max_connections: Int, producers: Int, consumers: Int) -> Bool {
  4 * max(producers, consumers) <= 3 * max_connections and producers + consumers < max_connections
}

spec fn Seats.holds(self, client: tasks.UnitId, role: Role) -> Bool {
  match role {
    :producer => @producers.has(client)
    :consumer(:plain) => @plain.has(client)
    :consumer(:short) => @short.has(client)
    :consumer(:long) => @long.has(client)
  }
}
