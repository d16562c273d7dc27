// Why a ring with counters that wrap is a queue.
part of lanes

spec fn is_ring_size(size: Int) -> Bool {
  opaque

  claim if result { 1 <= size <= max_slots }

  1 <= size <= max_slots and size & (size - 1) == 0
}

// Where the lot is that's `index` places behind the front.
spec fn slot_of(taken: u32, index: Int, size: Int) -> Int {
  opaque

  claim if is_ring_size(size) { 0 <= result < size }

  if 0 <= index <= max_slots and 1 <= size <= max_slots { (taken + index) & (size - 1) } else { 0 }
}

proof fn slots_differ(taken: u32, low: Int, high: Int, size: Int) {
  require is_ring_size(size), 0 <= low < high < size
  claim slot_of(taken, low, size) != slot_of(taken, high, size) by bits
}

proof fn slot_of_counter(taken: u32, added: u32, size: Int) {
  require is_ring_size(size), added -% taken <= size
  claim slot_of(taken, added -% taken, size) == added & (size - 1) by bits
}

proof fn slot_moves_up(taken: u32, index: Int, size: Int) {
  require is_ring_size(size), 0 <= index < size
  claim slot_of(taken +% 1, index, size) == slot_of(taken, index + 1, size) by bits
}

proof fn slot_doubles(taken: u32, index: Int, size: Int) {
  require is_ring_size(size), 2 * size <= max_slots, 0 <= index < size
  claim slot_of(taken, index, 2 * size) == slot_of(taken, index, size)
    or slot_of(taken, index, 2 * size) == slot_of(taken, index, size) + size by bits
}
