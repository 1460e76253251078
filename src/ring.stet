// The ring, as a row of 16-byte slots. A short completion takes one slot, and a long one takes two
// that are side by side. Positions are kept in slots, so a byte offset can't be misaligned.
import ./completion { Block, Completion, block_size }

// A long completion that arrives at the last slot needs three slots, counting its padding. A
// smaller ring could refuse it forever, even when empty.
const min_slots = 3
const max_slots = 1 << 26  // 1 GiB

// The ring's size in bytes.
pub type Capacity = Int
  where min_slots * block_size <= it <= max_slots * block_size and it % block_size == 0,
    "must be a multiple of 16, from 48 to 1073741824"

// A slot's kind is kept beside its 16 bytes and not in them, so no record can pass for padding.
pub type Slot = free | short(Block) | long(Block) | extra_status(Block) | padding

pub type Ring {
  pub readonly slots: List<Slot>,
  head_slot: Size = 0,
  used_slots: Size = 0,  // including padding
} where min_slots <= slots.size <= max_slots and head_slot < slots.size and used_slots <= slots.size

pub fn Ring.new(capacity: Capacity) -> Ring {
  Ring { slots: List.filled(capacity / block_size, Slot.free) }
}

fn Ring.tail_slot(self) -> Size { slot_after(@head_slot, @used_slots, @slots.size) }

// Returns the slot that's `distance` past `start`, going around the ring at most once.
fn slot_after(start: Size, distance: Size, slot_count: Size) -> Size {
  if distance < slot_count - start { start + distance } else { distance - (slot_count - start) }
}

// Adds a completion at the tail. Returns false, and changes nothing, if there's no room for it.
pub fn Ring.push(edit self, completion: Completion) -> Bool {
  tail = @tail_slot()
  free_slots = @slots.size - @used_slots
  match completion {
    :short(block) => {
      if free_slots < 1 { return false }
      @slots[tail] = :short(block)
      @used_slots += 1
    }
    :long(block, extra_status) => {
      would_wrap = tail == @slots.size - 1
      needed_slots = if would_wrap { 3 } else { 2 }
      if free_slots < needed_slots { return false }

      if would_wrap { @slots[tail] = :padding }
      start = if would_wrap { 0 } else { tail }
      @slots[start] = :long(block)
      @slots[start + 1] = :extra_status(extra_status)
      @used_slots += needed_slots
    }
  }

  true
}

pub fn Ring.is_empty(self) -> Bool { @used_slots == 0 }

// Returns the completion that `pop` would, and leaves it in the ring.
pub fn Ring.oldest(self) -> Completion? {
  if @is_empty() { return none }

  start = if @slots[@head_slot] is :padding { 0 } else { @head_slot }
  match @slots[start] {
    :short(block) => :short(block)
    :long(block) => {
      :extra_status(extra_status) = @slots[start + 1] else panic("a long entry has two slots")
      :long(block, extra_status)
    }
    :free | :extra_status(_) | :padding => panic("the head is at the start of an entry")
  }
}

// Removes the oldest completion, along with any padding in front of it.
pub fn Ring.pop(edit self) -> Completion? {
  completion = try @oldest()
  freed_slots = match completion {
    :short(_) => 1
    :long(_, _) => if @slots[@head_slot] is :padding { 3 } else { 2 }
  }

  for distance in 0..freed_slots {
    @slots[slot_after(@head_slot, distance, @slots.size)] = :free
  }

  @head_slot = slot_after(@head_slot, freed_slots, @slots.size)
  @used_slots -= freed_slots
  completion
}

// The offset in bytes of the first slot in use, or of the tail if the ring is empty.
pub fn Ring.head(self) -> Size { @head_slot * block_size }

// The offset in bytes just past the newest entry. At the end of the ring, it goes back to 0.
pub fn Ring.tail(self) -> Size { @tail_slot() * block_size }

// This counts padding too.
pub fn Ring.used_bytes(self) -> Size { @used_slots * block_size }

pub fn Ring.capacity(self) -> Size { @slots.size * block_size }
