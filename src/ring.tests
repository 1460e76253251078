fn block(byte: u8) -> Block { [byte; 16] }

fn short(id: u8) -> Completion { :short(block(id)) }

fn long(id: u8) -> Completion { :long(block(id), block(~id)) }

test "short and long completions are laid side by side" {
  var ring = Ring.new(64)
  expect ring.push(short(1))
  expect ring.push(long(2))
  expect ring.slots == [:short(block(1)), :long(block(2)), :extra_status(block(~2)), :free]
}

test "a long completion is refused where only a short one fits" {
  var ring = Ring.new(48)
  expect ring.push(long(1))
  before = ring
  expect not ring.push(long(2))
  expect ring == before
  expect ring.push(short(3))
  expect not ring.push(short(4))
}
