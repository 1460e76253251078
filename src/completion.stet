// The records that producers submit. The relay never looks inside one.

pub const block_size = 16

pub type Block = [u8; block_size]

// A long completion's second block is its extra status.
pub type Completion = short(Block) | long(Block, Block)

// The sizes that a pop asks for. A plain one takes either.
pub type Form = plain | short | long

pub fn Form.takes(self, completion: Completion) -> Bool {
  spec size = completion.to_bytes().size
  claim result == (self is :plain or size == if self is :short { 16 } else { 32 })

  match self {
    :plain => true
    :short => completion is :short(_)
    :long => completion is :long(_, _)
  }
}

// Returns none unless there are exactly 16 or 32 bytes.
pub fn Completion.from_bytes(bytes: [u8]) -> Completion? {
  claim (result is not none) == (bytes.size == 16 or bytes.size == 32)
  claim if result is some(completion) { completion.to_bytes() == bytes }

  if bytes.size == block_size { return :short(block_at(bytes, 0)) }
  if bytes.size == 2 * block_size {
    return :long(block_at(bytes, 0), block_at(bytes, block_size))
  }

  none
}

fn block_at(bytes: [u8], start: Size) -> Block {
  require start + block_size <= bytes.size
  claim result[..] == bytes[start..start + block_size]

  var block: Block = [0; block_size]
  for index in 0..block_size { block[index] = bytes[start + index] }
  block
}

pub fn Completion.to_bytes(self) -> List<u8> {
  match self {
    :short(block) => copy block[..]
    :long(block, extra_status) => concat([block[..], extra_status[..]])
  }
}
