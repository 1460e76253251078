// Counts the completions that have left the ring and may not have reached their consumers' systems.
// One stays counted until there's a reason to drop it, so a session that's killed hides nothing.
import net
import ./protocol { min_completion_line_size }

pub shared port Deliveries = Ledger {
  add,
  note_written,
  note_unacked,
  forget,
  has,
  sockets,
  total,
  deadline,
  set_deadline,
}

// What's on its way to one consumer. The offsets count all the bytes of its replies.
data Transit {
  socket: net.ConnId,
  count: Size,
  end: Size,      // where its last completion ends
  written: Size,  // where the last write that's known to have finished ends
}

pub type Ledger {
  transits: Map<net.ConnKey, Transit> = Map(),
  deadline: MonotonicTime? = none,  // when a stop gives up on them, once it has begun
}

pub fn Ledger.new() -> Ledger { Ledger {} }

// Counts a completion, whose line is about to be written from `start` to `end`.
pub fn Ledger.add(edit self, socket: net.ConnId, start: Size, end: Size) {
  claim @total() == (old self).total() + 1

  key = socket.key()
  count = @transits.get(key)?.count else 0
  @transits[key] = Transit { socket, count: count + 1, end, written: start }
}

pub fn Ledger.note_written(edit self, socket: net.ConnId, written: Size) {
  claim @total() == (old self).total()

  if edit @transits.get(socket.key()) is some(transit) { transit.written = written }
}

// Drops the completions that have surely arrived, given how many bytes haven't been acknowledged.
pub fn Ledger.note_unacked(edit self, socket: net.ConnId, unacked: Size) {
  claim if (old @transits).get(socket.key()) is some(before) {
    @total() - (old self).total()
      == max_missing(before.count, before.end - (before.written - unacked)) - before.count
  }

  key = socket.key()
  edit transit = @transits.get(key) else return
  transit.count = max_missing(transit.count, transit.end - transit.written + unacked)
  if transit.count == 0 { _ = @transits.swap_remove(key) }
}

pub fn Ledger.forget(edit self, socket: net.ConnId) { _ = @transits.swap_remove(socket.key()) }

pub fn Ledger.has(self, socket: net.ConnId) -> Bool { @transits.has(socket.key()) }

pub fn Ledger.sockets(self) -> List<net.ConnId> { @transits.map((_, transit) => transit.socket) }

pub fn Ledger.total(self) -> Int { @transits.values().sum(transit => transit.count) }

pub fn Ledger.deadline(self) -> MonotonicTime? { @deadline }

pub fn Ledger.set_deadline(edit self, deadline: MonotonicTime) { @deadline = deadline }

// How many of a consumer's last `count` completions can be missing, if the last of them ends
// `bytes` beyond what has arrived.
fn max_missing(count: Size, bytes: Int) -> Size {
  claim result <= count
  claim (result == 0) == (count == 0 or bytes <= 0)

  if bytes <= 0 { 0 } else { min(count, bytes.ceil_div(min_completion_line_size)) }
}

// That's never too low. Behind the oldest missing completion come others, which take up `sizes`
// bytes each with the replies between them.
pub proof fn covers_what_is_missing(count: Size, bytes: Int, sizes: [Int]) {
  require sizes.size < count, sizes.sum() < bytes
  require every size in sizes { size >= min_completion_line_size }
  claim max_missing(count, bytes) >= sizes.size + 1
}
