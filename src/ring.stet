// The ring, as a row of 16-byte slots. A short completion takes one slot, and a long one takes two
// that are side by side. Positions are kept in slots, so a byte offset can't be misaligned.
must not panic

import ./completion { Block, Completion, block_size }

// A long completion that arrives at the last slot needs three slots, counting its padding. A
// smaller ring could refuse it forever, even when empty.
const min_slots = 3
const max_slots = 1 << 26  // 1 GiB

// The ring's size in bytes.
pub type Capacity = Int
  where min_slots * block_size <= it <= max_slots * block_size and it % block_size == 0,
    "must be a multiple of 16, from 48 to 1073741824"

// A slot's kind is kept beside its 16 bytes and not in them, so no record can pass for padding.
pub type Slot = free | short(Block) | long(Block) | extra_status(Block) | padding

pub type Ring {
  pub readonly slots: List<Slot>,
  head_slot: Size = 0,
  used_slots: Size = 0,  // including padding
} where min_slots <= slots.size <= max_slots and head_slot < slots.size and used_slots <= slots.size
  // The slots in use run from the head to the tail, and all the others are free.
  claim every index in 0..@slots.size {
    (@slots[index] is :free) == (distance_to(index, @head_slot, @slots.size) >= @used_slots)
  }

  // No entry straddles the end: a long one's second half is always in the very next slot.
  claim every index in 0..@slots.size {
    if @slots[index] is :long(_) {
      index + 1 < @slots.size and @slots[index + 1] is :extra_status(_)
    }
  }

  // A second half never stands alone, and the head is never inside an entry.
  claim every index in 0..@slots.size {
    if @slots[index] is :extra_status(_) {
      index > 0 and @slots[index - 1] is :long(_) and index != @head_slot
    }
  }

  // Padding only fills the last slot, ahead of a long entry that would have wrapped.
  claim every index in 0..@slots.size {
    if @slots[index] is :padding {
      index == @slots.size - 1 and @slots[0] is :long(_) and @head_slot != 0
    }
  }

// How many slots `index` is past the head, going around the ring.
spec fn distance_to(index: Int, head: Int, slot_count: Int) -> Int {
  if index >= head { index - head } else { index + slot_count - head }
}

// The completions in the ring, oldest first.
pub spec fn Ring.pending(self) -> [Completion] { completions_in(@slots, @head_slot, @used_slots) }

// The bytes that a completion takes if it arrives at `offset`, with any padding in front of it.
pub spec fn Ring.space_at(self, offset: Int, completion: Completion) -> Int {
  size = if completion is :short(_) { 16 } else { 32 }
  space_to_end = @capacity() - offset
  if size > space_to_end { space_to_end + size } else { size }
}

pub spec fn Ring.has_room_for(self, completion: Completion) -> Bool {
  @used_bytes() + @space_at(@tail(), completion) <= @capacity()
}

pub fn Ring.new(capacity: Capacity) -> Ring {
  claim result.capacity() == capacity and result.used_bytes() == 0
  claim result.pending().size == 0

  Ring { slots: List.filled(capacity / block_size, Slot.free) }
}

fn Ring.tail_slot(self) -> Size { slot_after(@head_slot, @used_slots, @slots.size) }

// Returns the slot that's `distance` past `start`, going around the ring at most once.
fn slot_after(start: Size, distance: Size, slot_count: Size) -> Size {
  proved require start < slot_count and distance <= slot_count

  if distance < slot_count - start { start + distance } else { distance - (slot_count - start) }
}

// Adds a completion at the tail. Returns false, and changes nothing, if there's no room for it.
pub fn Ring.push(edit self, completion: Completion) -> Bool {
  // It goes behind all the others, which stay as they were.
  claim @pending() == if result { old @pending() + [completion] } else { old @pending() }

  // It's refused exactly when it doesn't fit, along with the padding that it would need.
  spec needed = (old self).space_at(old @tail(), completion)
  claim result == (old self).has_room_for(completion)
  claim if result { @used_bytes() == old @used_bytes() + needed } else { identical(self, old self) }
  claim @capacity() == old @capacity() and @head() == old @head()

  // No producer is shut out for good.
  claim if old @is_empty() { result }

  spec before = self
  tail = @tail_slot()
  free_slots = @slots.size - @used_slots
  match completion {
    :short(block) => {
      if free_slots < 1 { return false }
      @slots[tail] = :short(block)
      @used_slots += 1
    }
    :long(block, extra_status) => {
      would_wrap = tail == @slots.size - 1
      needed_slots = if would_wrap { 3 } else { 2 }
      if free_slots < needed_slots { return false }

      if would_wrap { @slots[tail] = :padding }
      start = if would_wrap { 0 } else { tail }
      @slots[start] = :long(block)
      @slots[start + 1] = :extra_status(extra_status)
      @used_slots += needed_slots
    }
  }

  proof same_completions(before.slots, @slots, @head_slot, before.used_slots)

  // The new slots, three at most, hold just this completion.
  prove @pending() == before.pending() + [completion] by {
    unfold completions_in(@slots, @head_slot, @used_slots) 4
  }

  true
}

pub fn Ring.is_empty(self) -> Bool {
  claim result == (@pending().size == 0)

  proof starts_with_oldest(self)  // Padding is never in the ring by itself.
  @used_slots == 0
}

// Returns the completion that `pop` would, and leaves it in the ring.
pub fn Ring.oldest(self) -> Completion? {
  claim result == @pending().first()

  proof starts_with_oldest(self)
  if @is_empty() { return none }

  start = if @slots[@head_slot] is :padding { 0 } else { @head_slot }
  match @slots[start] {
    :short(block) => :short(block)
    :long(block) => {
      :extra_status(extra_status) = @slots[start + 1] else panic("a long entry has two slots")
      :long(block, extra_status)
    }
    :free | :extra_status(_) | :padding => panic("the head is at the start of an entry")
  }
}

// Removes the oldest completion, along with any padding in front of it.
pub fn Ring.pop(edit self) -> Completion? {
  // It returns the first of the pending completions, and leaves exactly the rest.
  claim result == (old @pending()).first()
  claim old @pending() == if result is some(popped) { [popped] + @pending() } else { @pending() }
  claim @capacity() == old @capacity() and @tail() == old @tail()

  // It gives back all the space that the completion took.
  claim if result is some(popped) {
    @used_bytes() == old @used_bytes() - @space_at(old @head(), popped)
  } else {
    identical(self, old self)
  }

  spec before = self
  completion = try @oldest()
  freed_slots = match completion {
    :short(_) => 1
    :long(_, _) => if @slots[@head_slot] is :padding { 3 } else { 2 }
  }

  for distance in 0..freed_slots {
    @slots[slot_after(@head_slot, distance, @slots.size)] = :free
  }

  @head_slot = slot_after(@head_slot, freed_slots, @slots.size)
  @used_slots -= freed_slots
  proof split_completions(before.slots, before.head_slot, freed_slots, @used_slots)

  // The slots behind the freed ones hold what they did before.
  proof same_completions(before.slots, @slots, @head_slot, @used_slots)

  // The freed slots, three at most, held just this completion.
  prove completions_in(before.slots, before.head_slot, freed_slots) == [completion]

  completion
}

// The offset in bytes of the first slot in use, or of the tail if the ring is empty.
pub fn Ring.head(self) -> Size {
  claim result % 16 == 0 and result < @capacity()

  @head_slot * block_size
}

// The offset in bytes just past the newest entry. At the end of the ring, it goes back to 0.
pub fn Ring.tail(self) -> Size {
  claim result % 16 == 0 and result < @capacity()
  claim result == (@head() + @used_bytes()) % @capacity()

  @tail_slot() * block_size
}

// This counts padding too.
pub fn Ring.used_bytes(self) -> Size {
  claim result <= @capacity()

  @used_slots * block_size
}

pub fn Ring.capacity(self) -> Size { @slots.size * block_size }

// ## What the slots hold, for the claims

spec fn wrapped(index: Int, slot_count: Int) -> Int {
  if index < slot_count { index } else { index - slot_count }
}

// The completion that starts at a slot, if one does.
spec fn completion_at(slots: [Slot], index: Int) -> [Completion] {
  match slots.get(index) {
    some(:short(block)) => [Completion.short(block)]
    some(:long(block)) if slots.get(index + 1) is some(:extra_status(extra_status)) => [
      Completion.long(block, extra_status),
    ]
    else => []
  }
}

// The completions that start in the `count` slots from `start` on, going around the ring.
spec fn completions_in(slots: [Slot], start: Int, count: Int) -> [Completion] {
  if count <= 0 { return [] }
  completions_in(slots, start, count - 1)
    + completion_at(slots, wrapped(start + count - 1, slots.size))
}

// Writing outside a run of slots doesn't change what the run holds.
proof fn same_completions(a: [Slot], b: [Slot], start: Int, count: Int) {
  require a.size == b.size and 0 <= start < a.size and count <= a.size
  require every index in 0..a.size {
    if distance_to(index, start, a.size) < count {
      completion_at(a, index) == completion_at(b, index)
    }
  }

  claim completions_in(a, start, count) == completions_in(b, start, count)

  if count > 0 { same_completions(a, b, start, count - 1) }
}

// A run of slots can be read in two parts.
proof fn split_completions(slots: [Slot], start: Int, first: Int, rest: Int) {
  require 0 <= start < slots.size and first >= 0 and rest >= 0 and first + rest <= slots.size
  claim completions_in(slots, start, first + rest)
    == completions_in(slots, start, first)
      + completions_in(slots, wrapped(start + first, slots.size), rest)

  if rest > 0 { split_completions(slots, start, first, rest - 1) }
}

// The first pending completion is at the head, or just past the padding there.
proof fn starts_with_oldest(ring: Ring) {
  spec is_padded = ring.slots[ring.head_slot] is :padding
  spec start = if is_padded { 0 } else { ring.head_slot }
  claim if ring.used_slots > 0 {
    ring.pending().size > 0 and completion_at(ring.slots, start) == [ring.pending()[0]]
  }

  if ring.used_slots > 0 {
    first = if is_padded { 2 } else { 1 }
    split_completions(ring.slots, ring.head_slot, first, ring.used_slots - first)
  }
}
