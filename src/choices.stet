// The trucks that parcels may choose at one depot for one destination, best first. Each is a
// position among the depot's departures.
//
// There may be a list for every pair of depots. Most of its positions are close together and
// rising, so they're kept as bits.

// It has `first + n` for each bit n that's set, from the lowest up. At least one is.
data Stretch { first: u32, bits: u32 }

pub type Choices { stretches: List<Stretch> = [] }

pub fn Choices.new() -> Choices { Choices {} }

pub inline fn Choices.add(edit self, position: u32) {
  if edit @stretches.last() is some(last) {
    offset = Int(position) - last.first
    if 0 < offset < 32 and last.bits >> offset == 0 {
      last.bits |= u32(1) << offset
      return
    }
  }

  @stretches.push(Stretch { first: position, bits: 1 })
}

// A place in a list of choices. `passed` has the bits of its stretch that are behind it.
pub type ChoiceCursor { stretch: u32 = 0, passed: u32 = 0 }

pub fn ChoiceCursor.new() -> ChoiceCursor { ChoiceCursor {} }

// Moves the cursor on to the first choice that will do, and returns that.
pub inline fn Choices.seek(self, edit cursor: ChoiceCursor, will_do: fn(u32) -> Bool) -> u32? {
  while @stretches.get(cursor.stretch) is some(stretch) {
    left = stretch.bits & ~cursor.passed
    if left == 0 {
      cursor = ChoiceCursor { stretch: cursor.stretch + 1 }
      continue
    }

    offset = left.trailing_zeros()
    position = stretch.first + u32(offset)
    if will_do(position) { return position }
    cursor.passed |= u32(1) << offset
  }

  none
}
