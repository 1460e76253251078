// The requests that a consumer sends while it waits, which have to be read to find a hang-up behind
// them. Pops at the front are only counted, so any number of one form can be kept.
import tasks
import ./byte_queue { ByteQueue }
import ./completion { Form }
import ./pop_queue { PopQueue }
import ./protocol

// The most that's kept: the pops' changes of form, and all from the first other request on.
pub const max_size = 1 << 20

// To keep more than this, a backlog needs a permit, and there are only as many as memory allows.
pub const small_size = 16 << 10

pub shared port Permits = PermitPool { take_permit, give_back }

pub type PermitPool { max_holders: Int, holders: Set<tasks.UnitId> = Set() }

pub unique type Permit { holder: tasks.UnitId } cleanup Permits.give_back(holder)

pub fn PermitPool.new(max_holders: Int) -> PermitPool { PermitPool { max_holders } }

pub fn PermitPool.take_permit(edit self, holder: tasks.UnitId) -> Permit? {
  if @holders.size < @max_holders and @holders.add(holder) { Permit { holder } } else { none }
}

pub fn PermitPool.give_back(edit self, holder: tasks.UnitId) { _ = @holders.swap_remove(holder) }

pub type Backlog {
  pops: PopQueue = PopQueue.new(),
  input: ByteQueue = ByteQueue.new(),  // what's behind those pops
  permit: Permit? = none,
}

pub fn Backlog.new() -> Backlog { Backlog {} }

pub fn Backlog.is_empty(self) -> Bool { @pops.is_empty() and @input.rest().is_empty() }

// The bytes that it keeps.
pub fn Backlog.size(self) -> Size { @pops.size() + @input.size() }

pub fn Backlog.is_too_large(self) -> Bool {
  @size() > (if @permit is none { small_size } else { max_size })
}

pub fn Backlog.add(edit self, input: [u8]) {
  @input.add(input)
  while leading_pop(@input.rest()) is some((form, size)) {
    count = repeats(@input.rest(), size)
    @input.drop_front(count * size)
    @pops.add(form, count)
  }

  @release_permit_if_small()
  if @size() > small_size and @permit is none {
    @permit = Permits.take_permit(tasks.current_unit())
  }
}

// Removes the oldest whole line, and returns it without its LF or CR LF.
pub fn Backlog.take_line(edit self) -> List<u8>? {
  if @pops.take_oldest() is some(form) {
    @release_permit_if_small()
    return copy pop_line(form).bytes
  }

  text = @input.rest()[..try @input.rest().find('\n')]
  line = copy without_cr(text)
  @input.drop_front(text.size + 1)
  @release_permit_if_small()
  line
}

fn Backlog.release_permit_if_small(edit self) {
  if @size() <= small_size { @permit = none }
}

// If the first line is whole and is a pop, returns its form, and its size with its ending.
fn leading_pop(input: [u8]) -> (Form, Size)? {
  end = try input.first_items(protocol.max_line_size + "\r\n".size).find('\n')
  line = without_cr(input[..end])
  if line.size > protocol.max_line_size { return none }
  if protocol.parse_request(line) is some(:pop(form)) { (form, end + 1) } else { none }
}

// Counts the copies of its first `size` bytes that the input begins with, rounded down to a power
// of two. For a worker that's fed one line without end, that's far faster than parsing each.
fn repeats(input: [u8], size: Size) -> Size {
  var count = 1
  while input[count * size..].starts_with(input[..count * size]) { count *= 2 }
  count
}

table pop_line(form: Form) -> Str {
  :plain => "pop"
  :short => "pop short"
  :long  => "pop long"
}

fn without_cr(text: [u8]) -> [u8] { text.strip_suffix("\r") else text }
