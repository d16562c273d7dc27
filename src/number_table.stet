// A table from numbers to numbers. If its keys are all small they're its indexes, and otherwise
// it's a hash table. Either way, a lookup seldom has a branch that's hard to predict.

const unused = -1

data Slot { key: Int = unused, value: Int = 0 }

// A key's first slot is `key *% multiplier >> shift`. At most half of a hash table's slots are
// used.
pub type NumberTable {
  slots: List<Slot>,
  multiplier: u64,
  shift: Int where 0 <= it <= 63,
  size: Size = 0,
}

// Every key has to be below `key_count`.
pub fn NumberTable.new(key_count: Size) -> NumberTable {
  if key_count <= 1 << 13 {
    return NumberTable { slots: List.filled(key_count, Slot {}), multiplier: 1, shift: 0 }
  }

  NumberTable { slots: List.filled(16, Slot {}), multiplier: 0x9e37_79b9_7f4a_7c15, shift: 60 }
}

// Returns 0 for a key that it doesn't have.
pub inline fn NumberTable.get(self, key: Size) -> Int { @slots[@find(key)].value }

pub fn NumberTable.put(edit self, key: Size, value: Int) {
  at = @find(key)
  if @slots[at].key == unused { @insert(key, value) } else { @slots[at].value = value }
}

pub inline fn NumberTable.add(edit self, key: Size, amount: Int) {
  at = @find(key)
  if @slots[at].key == unused { @insert(key, amount) } else { @slots[at].value += amount }
}

pub fn NumberTable.add_all(edit self, other: NumberTable) {
  // The keys come in order of hash, so they'd pile up in a table that had to grow as they came.
  @make_room(@size + other.size)
  for slot in other.slots {
    if slot.key != unused { @add(slot.key, slot.value) }
  }
}

// In order of key.
pub fn NumberTable.entries(self) -> List<(Size, Int)> {
  used = @slots.filter(slot => slot.key != unused).sorted_by(slot => slot.key)
  used.map(slot => (Size(slot.key), slot.value))
}

inline fn NumberTable.find(self, key: Size) -> Size {
  var at = Size((u64(key) *% @multiplier) >> @shift)
  while @slots[at].key != key and @slots[at].key != unused { at = (at + 1) % @slots.size }
  at
}

fn NumberTable.insert(edit self, key: Size, value: Int) {
  @size += 1
  @make_room(@size)
  @slots[@find(key)] = Slot { key, value }
}

inline fn NumberTable.make_room(edit self, key_count: Size) {
  if @shift == 0 or key_count * 2 <= @slots.size { return }
  bits = (key_count * 2 - 1).bit_width()
  @shift = 64 - bits
  for slot in replace(edit @slots, List.filled(1 << bits, Slot {})) {
    if slot.key != unused { @slots[@find(slot.key)] = slot }
  }
}

test "a NumberTable agrees with a Map" (changes: List<(u8, u8, Bool)>, is_sparse: Bool) {
  spacing = if is_sparse { 1 << 30 } else { 1 }
  var numbers = NumberTable.new(256 * spacing), model = Map<Size, Int>()
  for (number, amount, is_added) in changes {
    key: Size = Int(number) * spacing
    expect numbers.get(key) == (model.get(key) else 0)
    if is_added {
      numbers.add(key, amount)
      model.get_or_insert(key, 0) += amount
    } else {
      numbers.put(key, amount)
      model[key] = amount
    }
  }

  expect numbers.entries() == model.map((key, value) => (key, value)).sorted()
}

// If keys pile up in one part of a table on the way, this takes too many steps to be allowed.
test "adding one table to another takes a few steps for each key, whatever their sizes" {
  (own_size, other_size, spacing) = (each(0, 1000, 500_000), each(1000, 1_000_000), each(1, 1024))
  var numbers = NumberTable.new(1 << 40), other = NumberTable.new(1 << 40)
  for number in 0..own_size { numbers.add(number * spacing, 1) }
  for number in 0..other_size { other.add((own_size / 2 + number) * spacing, 2) }
  numbers.add_all(other)

  expect numbers.size == max(own_size, own_size / 2 + other_size)
  expect numbers.slots.sum(slot => slot.value) == own_size + 2 * other_size
  expect numbers.get(own_size / 2 * spacing) == Int(own_size > 0) + 2
}
