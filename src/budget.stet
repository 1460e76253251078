// Shares out the memory that the ring leaves. The runtime stops a connection that runs short, which
// would lose the completions on their way to it, so clients are refused before it comes to that.
import ./backlog
import ./ring { Capacity }

// The most that a connection holds, with its buffers full and a small backlog.
pub const connection_memory = 256 << 10

// The most that a large backlog adds, counting its spare capacity.
const backlog_memory = 4 * backlog.max_size

// Near the limit, the runtime lets one connection hold only an eighth of the memory that's free.
const headroom = 8

// How many of each the server may have at once.
pub data Budget { connections: Int, large_backlogs: Int }

// Returns none if the ring leaves too little of `memory_limit` to serve anyone.
pub fn plan(memory_limit: Size, capacity: Capacity) -> Budget? {
  // If they all hold their most, that fits beside the ring, with headroom for the largest.
  claim if result is some(budget) {
    largest = if budget.large_backlogs > 0 { backlog_memory } else { connection_memory }
    budget.connections * connection_memory
        + budget.large_backlogs * backlog_memory
        + headroom * largest
      <= spare_memory(memory_limit, capacity)
  }

  // A ring that takes no more than half of the memory is served, if there's 16 MiB at least.
  claim if memory_limit >= 16 << 20 and capacity <= memory_limit / 2 {
    result is some(budget) and budget.connections >= memory_limit / (2 << 20)
  }

  half = spare_memory(memory_limit, capacity) / 2
  if half < headroom * connection_memory { return none }
  Budget {
    connections: half / connection_memory,
    large_backlogs: max(half / backlog_memory - headroom, 0),
  }
}

// The runtime stops work at 7/8 of the limit, and keeps 1/16 for itself (`stet doc serving.Split`).
// A slot of the ring takes 17 bytes, with its kind.
fn spare_memory(memory_limit: Size, capacity: Capacity) -> Int {
  memory_limit / 16 * 13 - capacity / 16 * 17
}
