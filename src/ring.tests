import ./model { Model }

fn block(byte: u8) -> Block { [byte; 16] }

fn short(id: u8) -> Completion { :short(block(id)) }

fn long(id: u8) -> Completion { :long(block(id), block(~id)) }

test "short and long completions are laid side by side" {
  var ring = Ring.new(64)
  expect ring.push(short(1))
  expect ring.push(long(2))
  expect ring.slots == [:short(block(1)), :long(block(2)), :extra_status(block(~2)), :free]
}

test "a long completion is refused where only a short one fits" {
  var ring = Ring.new(48)
  expect ring.push(long(1))
  before = ring
  expect not ring.push(long(2))
  expect ring == before
  expect ring.push(short(3))
  expect not ring.push(short(4))
}

// Returns an empty ring of four slots whose head and tail are at the last one.
fn ring_at_last_slot() -> Ring {
  var ring = Ring.new(64)
  for id in 0..3 {
    expect ring.push(short(u8(id))) and ring.pop() == short(u8(id))
  }

  ring
}

test "padding goes before a long completion that would wrap, and is never popped" {
  var ring = ring_at_last_slot()
  expect ring.push(long(1))
  expect ring.slots == [:long(block(1)), :extra_status(block(~1)), :free, :padding]
  expect (ring.head(), ring.tail(), ring.used_bytes()) == (48, 32, 48)

  expect ring.oldest() == long(1)
  expect ring.pop() == long(1)
  expect ring.pop() is none
  expect (ring.head(), ring.tail(), ring.used_bytes()) == (32, 32, 0)
}

test "a short completion takes the last slot without padding" {
  var ring = ring_at_last_slot()
  expect ring.push(short(1))
  expect ring.slots == [:free, :free, :free, :short(block(1))]
  expect ring.tail() == 0
}

test "two free slots at opposite ends don't hold a long completion, and get no padding" {
  var ring = Ring.new(64)
  expect ring.push(short(1)) and ring.push(long(2)) and ring.pop() == short(1)
  before = ring
  expect not ring.push(long(3))
  expect ring == before
}

type Step = push(Completion) | pop

fn expect_same_as_model(capacity: Capacity, steps: [Step]) {
  var ring = Ring.new(capacity), model = Model<Completion> { capacity }
  for step in steps {
    match step {
      :push(completion) => {
        size = if completion is :short(_) { 16 } else { 32 }
        expect ring.push(completion) == model.submit(completion, size)
      }
      :pop => expect ring.pop() == model.pop()
    }

    expect ring.oldest() == model.oldest()
    expect (ring.head(), ring.tail(), ring.used_bytes()) == (model.head, model.tail(), model.used())
  }
}

type SlotCount = Int where 3 <= it <= 12

test "the ring agrees with the model" (slot_count: SlotCount, steps: List<Step>) {
  expect_same_as_model(slot_count * 16, steps)
}

test "every run of eight steps on the smallest rings agrees with the model" {
  for slot_count in 3..=5 {
    for run in 0..3.pow(8) {
      steps = List.filled_by(8, index => match run / 3.pow(index) % 3 {
        0 => Step.push(short(u8(index)))
        1 => Step.push(long(u8(index)))
        else => Step.pop
      })

      expect_same_as_model(slot_count * 16, steps)
    }
  }
}
