// A table from numbers to numbers. If its keys are all small they're its indexes, and otherwise
// it's a hash table. Either way, a lookup seldom has a branch that's hard to predict.

const unused = -1

data Slot { key: Int = unused, value: Int = 0 }

// A key's first slot is `key *% multiplier >> shift`. At most half of a hash table's slots are
// used.
pub type Counts {
  slots: List<Slot>,
  multiplier: u64,
  shift: Int where 0 <= it <= 63,
  size: Size = 0,
}

// Every key has to be below `key_count`.
pub fn Counts.new(key_count: Size) -> Counts {
  if key_count <= 1 << 13 {
    return Counts { slots: List.filled(key_count, Slot {}), multiplier: 1, shift: 0 }
  }

  Counts { slots: List.filled(16, Slot {}), multiplier: 0x9e37_79b9_7f4a_7c15, shift: 60 }
}

// Returns 0 for a key that was never added.
pub inline fn Counts.get(self, key: Size) -> Int { @slots[@find(key)].value }

pub inline fn Counts.add(edit self, key: Size, amount: Int) {
  at = @find(key)
  if @slots[at].key == unused { @insert(key, amount) } else { @slots[at].value += amount }
}

pub fn Counts.add_all(edit self, other: Counts) {
  // The keys come in order of hash, so they'd pile up in a table that had to grow as they came.
  @make_room(@size + other.size)
  for slot in other.slots {
    if slot.key != unused { @add(slot.key, slot.value) }
  }
}

// In order of key.
pub fn Counts.entries(self) -> List<(Size, Int)> {
  used = @slots.filter(slot => slot.key != unused).sorted_by(slot => slot.key)
  used.map(slot => (Size(slot.key), slot.value))
}

inline fn Counts.find(self, key: Size) -> Size {
  var at = Size((u64(key) *% @multiplier) >> @shift)
  while @slots[at].key != key and @slots[at].key != unused { at = (at + 1) % @slots.size }
  at
}

fn Counts.insert(edit self, key: Size, value: Int) {
  @size += 1
  @make_room(@size)
  @slots[@find(key)] = Slot { key, value }
}

inline fn Counts.make_room(edit self, key_count: Size) {
  if @shift == 0 or key_count * 2 <= @slots.size { return }
  bits = (key_count * 2 - 1).bit_width()
  @shift = 64 - bits
  for slot in replace(edit @slots, List.filled(1 << bits, Slot {})) {
    if slot.key != unused { @slots[@find(slot.key)] = slot }
  }
}

test "it agrees with a Map" (additions: List<(u8, u8)>, is_sparse: Bool) {
  spacing = if is_sparse { 1 << 30 } else { 1 }
  var counts = Counts.new(256 * spacing), model = Map<Size, Int>()
  for (number, amount) in additions {
    key: Size = Int(number) * spacing
    expect counts.get(key) == (model.get(key) else 0)
    counts.add(key, amount)
    model.get_or_insert(key, 0) += amount
  }

  expect counts.entries() == model.map((key, value) => (key, value)).sorted()
}

// If keys pile up in one part of a table on the way, this takes too many steps to be allowed.
test "adding one table to another takes a few steps for each key, whatever their sizes" {
  (own_size, other_size, spacing) = (each(0, 1000, 500_000), each(1000, 1_000_000), each(1, 1024))
  var counts = Counts.new(1 << 40), other = Counts.new(1 << 40)
  for number in 0..own_size { counts.add(number * spacing, 1) }
  for number in 0..other_size { other.add((own_size / 2 + number) * spacing, 2) }
  counts.add_all(other)

  expect counts.size == max(own_size, own_size / 2 + other_size)
  expect counts.slots.sum(slot => slot.value) == own_size + 2 * other_size
  expect counts.get(own_size / 2 * spacing) == Int(own_size > 0) + 2
}
