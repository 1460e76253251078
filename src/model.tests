// A plain model of the ring for tests, written from SPEC.md. It calls none of the ring's code.

// `bytes` is the space that the entry takes, with the padding before it.
data Entry<T> { record: T, bytes: Int }

pub data Model<T> { capacity: Int, head: Int = 0, entries: List<Entry<T>> = [] }

pub fn Model.used(self) -> Int { @entries.sum(entry => entry.bytes) }

pub fn Model.tail(self) -> Int { (@head + @used()) % @capacity }

pub fn Model.oldest<T: Copy + Owned>(self) -> T? { @entries.first()?.record }

pub fn Model.submit(edit self, take record: T, size: Int) -> Bool {
  space_to_end = @capacity - @tail()
  bytes = if size > space_to_end { space_to_end + size } else { size }
  if @used() + bytes > @capacity { return false }
  @entries.push(Entry { record, bytes })
  true
}

pub fn Model.pop(edit self) -> T? {
  if @entries.is_empty() { return none }
  entry = @entries.remove(0)
  @head = (@head + entry.bytes) % @capacity
  entry.record
}
