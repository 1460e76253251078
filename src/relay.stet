// The state that all connections share. It's edited in place, since a draft would copy the ring.
import ./completion { Completion }
import ./ring { Capacity, Ring }

pub shared port Relay = State { submit }

pub type State { pub readonly ring: Ring }

pub fn new(capacity: Capacity) -> State { State { ring: Ring.new(capacity) } }

// Returns false if the ring has no room.
pub fn State.submit(edit self, completion: Completion) -> Bool { @ring.push(completion) }
