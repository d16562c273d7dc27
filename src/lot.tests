type Pace = u16 where 1 <= it <= max_pace

test "a climb gives the rises of its stairs" (pace: Pace, phase: u16, start: LotSize) {
  stairs = Stairs { phase: phase % (2 * max_pace), pace }
  var climb = stairs.climb_from(u32(start - 1))
  for index in start - 1..max_lot { expect climb.next() == stairs.rise(index) }
}
