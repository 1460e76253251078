// A plain model of the ring for tests, written from SPEC.md. It calls none of the ring's code.

// `bytes` is the space that the entry takes, with the padding before it.
data Entry<T> { record: T, bytes: Int }

pub data Model<T> { capacity: Int, head: Int = 0, entries: List<Entry<T>> = [] }

pub fn Model.used(self) -> Int { @entries.sum(entry => entry.bytes) }

pub fn Model.tail(self) -> Int { (@head + @used()) % @capacity }

pub fn Model.oldest<T: Copy + Owned>(self) -> T? { @entries.first()?.record }

pub fn Model.submit(edit self, take record: T, size: Int) -> Bool {
  space_to_end = @capacity - @tail()
  bytes = if size > space_to_end { space_to_end + size } else { size }
  if @used() + bytes > @capacity { return false }
  @entries.push(Entry { record, bytes })
  true
}

pub fn Model.pop(edit self) -> T? {
  if @entries.is_empty() { return none }
  entry = @entries.remove(0)
  @head = (@head + entry.bytes) % @capacity
  entry.record
}

pub data Put { producer: Int, record: Text }

// `size` is the bytes that it asked for, or none if it takes either size.
pub data Pop { consumer: Int, size: Int? }

pub table PopRequest | text: Str   | size: Int? {
  either             | "pop"       | none
  short              | "pop short" | 16
  long               | "pop long"  | 32
}

// The ring of records in hex, and the clients that are queued for it, first to last.
pub data RelayModel {
  ring: Model<Text>,
  waiting: List<Pop> = [],
  blocked: List<Put> = [],
  accepted: List<Int> = [],  // producers that are owed an `ok`
}

pub fn RelayModel.new(capacity: Int) -> RelayModel { RelayModel { ring: Model<Text> { capacity } } }

// Returns the reply.
pub fn RelayModel.submit(edit self, record: Str) -> Text {
  if @blocked.is_empty() and @ring.submit(record, record.size / 2) { "ok\n" } else { "full\n" }
}

pub fn RelayModel.put(edit self, producer: Int, record: Str) {
  @blocked.push(Put { producer, record })
  @accept_what_fits()
}

pub fn RelayModel.has_put(self, producer: Int) -> Bool {
  @accepted.has(producer) or @blocked.any(put => put.producer == producer)
}

// Returns the reply to a put whose wait ends now.
pub fn RelayModel.end_put(edit self, producer: Int) -> Text {
  reply = if @accepted.has(producer) { "ok\n" } else { "full\n" }
  @accepted.retain(other => other != producer)
  @blocked.retain(put => put.producer != producer)
  @accept_what_fits()
  reply
}

fn RelayModel.accept_what_fits(edit self) {
  while @blocked.first() is some(put) and @ring.submit(put.record, put.record.size / 2) {
    @accepted.push(@blocked.remove(0).producer)
  }
}

pub fn RelayModel.join(edit self, consumer: Int, request: PopRequest) {
  @waiting.push(Pop { consumer, size: request.size })
}

pub fn RelayModel.has_pop(self, consumer: Int) -> Bool {
  @waiting.any(pop => pop.consumer == consumer)
}

// The consumer that has waited longest, of those that could take the oldest completion.
pub fn RelayModel.next_consumer(self) -> Int? {
  size = (try @ring.oldest()).size / 2
  @waiting.first_where(pop => pop.size is none or pop.size == size)?.consumer
}

// Returns the consumer's reply, or none if it isn't its turn.
pub fn RelayModel.serve(edit self, consumer: Int) -> Text? {
  if @next_consumer() != consumer { return none }
  record = try @ring.pop()
  @leave(consumer)
  @accept_what_fits()
  "completion {record}\n"
}

pub fn RelayModel.leave(edit self, consumer: Int) {
  @waiting.retain(pop => pop.consumer != consumer)
}

pub fn RelayModel.status(self) -> Text {
  "used={@ring.used()} capacity={@ring.capacity} head={@ring.head} tail={@ring.tail()} "
    + "waiting={@waiting.size} oldest={@ring.oldest() else "none"} blocked={@blocked.size}\n"
}
