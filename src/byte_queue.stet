// Bytes that are added at the back and dropped from the front, which frees their memory.

pub type ByteQueue { pub readonly bytes: List<u8> = [], start: Size = 0 } where start <= bytes.size
  // It never keeps more of the bytes that were dropped than of those that are left.
  claim @start <= @bytes.size - @start

pub fn ByteQueue.new() -> ByteQueue { ByteQueue {} }

pub fn ByteQueue.rest(self) -> [u8] { @bytes[@start..] }

pub fn ByteQueue.size(self) -> Size { @rest().size }

pub fn ByteQueue.add(edit self, bytes: [u8]) { @bytes.extend(bytes) }

pub fn ByteQueue.drop_front(edit self, count: Size) {
  require count <= @size()

  // Freeing what's been dropped copies the rest, so wait until that's the smaller part.
  end = @start + count
  if end <= @bytes.size - end {
    @start = end
  } else {
    @start = 0
    @bytes = copy @bytes[end..]
  }
}
