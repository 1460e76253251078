// The forms of the pops that a consumer has sent ahead, in order. A run of one form is only
// counted, so it may be any length, and only a change of form takes room.
import leb128
import ./byte_queue { ByteQueue }
import ./completion { Form }

data Run { form: Form = :plain, count: Int = 0 }

pub type PopQueue {
  first: Run = Run {},                  // what's left of the run that's being taken
  middle: ByteQueue = ByteQueue.new(),  // a varint for each run, with its form in the low two bits
  last: Run = Run {},                   // the run that's being added to
}

pub fn PopQueue.new() -> PopQueue { PopQueue {} }

pub fn PopQueue.is_empty(self) -> Bool { @first.count == 0 and @size() == 0 and @last.count == 0 }

// The bytes that it keeps.
pub fn PopQueue.size(self) -> Size { @middle.size() }

pub fn PopQueue.add(edit self, form: Form, count: Size) {
  if form != @last.form {
    if @last.count > 0 { @middle.add(packed(@last)) }
    @last = Run { form }
  }

  @last.count += count
}

pub fn PopQueue.take_oldest(edit self) -> Form? {
  if @is_empty() { return none }

  if @first.count == 0 { @first = @take_run() }
  @first.count -= 1
  @first.form
}

fn PopQueue.take_run(edit self) -> Run {
  if @size() == 0 { return replace(edit @last, Run {}) }

  var end = 0
  number = Int(leb128.read(@middle.rest(), edit end) else panic("runs are stored whole"))
  @middle.drop_front(end)
  Run { form: Form.all[number % 4], count: number / 4 }
}

fn packed(run: Run) -> List<u8> {
  var bytes = List<u8>()
  leb128.put(edit bytes, u64(4 * run.count + Int(run.form)))
  bytes
}
