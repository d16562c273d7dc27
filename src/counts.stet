// A hash table from numbers to numbers. Unlike in a Map, neighboring keys almost never collide, so
// a lookup has no branch that's hard to predict.

const unused = -1

data Slot { key: Int = unused, value: Int = 0 }

// At most half of the slots are used. There are 2^(64 - shift) of them.
pub type Counts { slots: List<Slot>, shift: Int where 1 <= it <= 63, size: Size = 0 }

pub fn Counts.new() -> Counts { Counts { slots: List.filled(16, Slot {}), shift: 60 } }

// Returns 0 for a key that was never added.
pub inline fn Counts.get(self, key: Size) -> Int { @slots[@find(key)].value }

pub inline fn Counts.add(edit self, key: Size, amount: Int) {
  at = @find(key)
  if @slots[at].key == unused { @insert(key, amount) } else { @slots[at].value += amount }
}

// In order of key.
pub fn Counts.entries(self) -> List<(Size, Int)> {
  used = @slots.filter(slot => slot.key != unused).sorted_by(slot => slot.key)
  used.map(slot => (Size(slot.key), slot.value))
}

inline fn Counts.find(self, key: Size) -> Size {
  var at = Size((u64(key) *% 0x9e37_79b9_7f4a_7c15) >> @shift)
  while @slots[at].key != key and @slots[at].key != unused { at = (at + 1) % @slots.size }
  at
}

fn Counts.insert(edit self, key: Size, value: Int) {
  @size += 1
  if @size * 2 > @slots.size {
    @shift -= 1
    for slot in replace(edit @slots, List.filled(@size * 4 - 4, Slot {})) {
      if slot.key != unused { @slots[@find(slot.key)] = slot }
    }
  }

  @slots[@find(key)] = Slot { key, value }
}

test "it agrees with a Map" (additions: List<(u8, u8)>, spacing: u32) {
  var counts = Counts.new(), model = Map<Size, Int>()
  for (number, amount) in additions {
    key: Size = Int(number) * Int(spacing)
    expect counts.get(key) == (model.get(key) else 0)
    counts.add(key, amount)
    model.get_or_insert(key, 0) += amount
  }

  expect counts.entries() == model.map((key, value) => (key, value)).sorted()
}
