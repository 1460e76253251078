// Shares out the connections. A consumer can wait forever, and a producer can retry forever, so if
// either kind held every connection, the other could never get in to unblock it.
must not panic

import tasks

// A client is a producer from its first submit until its first pop, and then a consumer.
pub type Role = producer | consumer

pub shared port Seating = Seats { take_seat, free_seat }

pub type Seats {
  max_connections: Size,
  producers: Set<tasks.UnitId> = Set(),
  consumers: Set<tasks.UnitId> = Set(),  // waiting or not
}
  // Each kind keeps to three quarters of the connections, and an operator has one left.
  claim 4 * @producers.size <= 3 * @max_connections and 4 * @consumers.size <= 3 * @max_connections
  claim @producers.size + @consumers.size <= max(@max_connections - 1, 0)
  claim every method { @max_connections == old @max_connections }

// A client's share of the connections. It's given back however the connection ends.
pub unique type Seat { holder: tasks.UnitId, pub readonly role: Role }
  cleanup Seating.free_seat(holder)

pub fn Seats.new(max_connections: Size) -> Seats { Seats { max_connections } }

// Returns none if that would take the client past a limit.
pub fn Seats.take_seat(edit self, holder: tasks.UnitId, role: Role) -> Seat? {
  spec same_kind = if role is :producer { old @producers.size } else { old @consumers.size }
  claim (result is not none)
    == (4 * (same_kind + 1) <= 3 * @max_connections
      and old @producers.size + old @consumers.size + 1 < @max_connections)

  // However many there are of the other kind, the first of this kind gets in. With under five
  // connections the shares wouldn't allow that, but no server that can answer has so few.
  claim if same_kind == 0 and @max_connections >= 5 { result is not none }

  // The seat is counted under its role, and nobody else's changes.
  claim if result is some(seat) { seat.holder == holder and seat.role == role }
  claim every client: tasks.UnitId, kind: Role {
    @holds(client, kind)
      == ((old self).holds(client, kind)
        or (result is not none and client == holder and kind == role))
  }

  if @producers.size + @consumers.size >= @max_connections - 1 { return none }

  edit holders = if role is :producer { @producers } else { @consumers }
  if holders.size >= @max_connections * 3 / 4 { return none }
  _ = holders.add(holder)
  Seat { holder, role }
}

pub fn Seats.free_seat(edit self, holder: tasks.UnitId) {
  claim every client: tasks.UnitId, kind: Role {
    @holds(client, kind) == ((old self).holds(client, kind) and client != holder)
  }

  _ = @producers.swap_remove(holder)
  _ = @consumers.swap_remove(holder)
}

spec fn Seats.holds(self, client: tasks.UnitId, role: Role) -> Bool {
  if role is :producer { @producers.has(client) } else { @consumers.has(client) }
}
