// The requests that a consumer sends while it waits, which have to be read to find a hang-up behind
// them. Pops at the front are only counted, so any number of them can be kept.
import tasks
import ./byte_queue { ByteQueue }
import ./protocol

// The most that's kept from the first request on that isn't a pop.
pub const max_size = 1 << 20

// To keep more than this, a backlog needs a permit, and there are only as many as memory allows.
pub const small_size = 16 << 10

pub shared port Permits = PermitPool { take_permit, give_back }

pub type PermitPool { max_holders: Int, holders: Set<tasks.UnitId> = Set() }

pub unique type Permit { holder: tasks.UnitId } cleanup Permits.give_back(holder)

pub fn PermitPool.new(max_holders: Int) -> PermitPool { PermitPool { max_holders } }

pub fn PermitPool.take_permit(edit self, holder: tasks.UnitId) -> Permit? {
  if @holders.size < @max_holders and @holders.add(holder) { Permit { holder } } else { none }
}

pub fn PermitPool.give_back(edit self, holder: tasks.UnitId) { _ = @holders.swap_remove(holder) }

pub type Backlog {
  pops: Int = 0,
  input: ByteQueue = ByteQueue.new(),  // what's behind those pops
  permit: Permit? = none,
}

pub fn Backlog.new() -> Backlog { Backlog {} }

pub fn Backlog.is_empty(self) -> Bool { @pops == 0 and @input.rest().is_empty() }

// The bytes that it keeps, which leaves out the pops that it has counted.
pub fn Backlog.size(self) -> Size { @input.size() }

pub fn Backlog.is_too_large(self) -> Bool {
  @size() > (if @permit is none { small_size } else { max_size })
}

pub fn Backlog.add(edit self, input: [u8]) {
  @input.add(input)
  while size_of_leading_pop(@input.rest()) is some(size) {
    @drop_front(size)
    @pops += 1
  }

  if @size() > small_size and @permit is none {
    @permit = Permits.take_permit(tasks.current_unit())
  }
}

// Removes the oldest whole line, and returns it without its LF or CR LF.
pub fn Backlog.take_line(edit self) -> List<u8>? {
  if @pops > 0 {
    @pops -= 1
    return copy "pop".bytes
  }

  text = @input.rest()[..try @input.rest().find('\n')]
  line = copy without_cr(text)
  @drop_front(text.size + 1)
  line
}

fn Backlog.drop_front(edit self, count: Size) {
  @input.drop_front(count)
  if @size() <= small_size { @permit = none }
}

// Returns the size of the first line with its ending, if it's whole and is a pop.
fn size_of_leading_pop(input: [u8]) -> Size? {
  end = try input.first_items(protocol.max_line_size + "\r\n".size).find('\n')
  line = without_cr(input[..end])
  is_pop =
    line.size <= protocol.max_line_size and protocol.parse_request(line) is some(:pop(:plain))
  if is_pop { end + 1 } else { none }
}

fn without_cr(text: [u8]) -> [u8] { text.strip_suffix("\r") else text }
