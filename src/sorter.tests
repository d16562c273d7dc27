import ./lot { LotSize }

test "a turn gives the minute in which each parcel is sorted" (earlier: u16, size: LotSize) {
  rate = each(1, 7, 59, 60, 61, 431, 3839, 3840, 3841, 9000, 2_000_000_000)
  var sorter = Sorter.new(rate)
  sorter.sort(5, earlier)
  turn = sorter.next_turn(5)
  queued = List.filled_by(3 * max_lot, i => ((earlier + i + 1) * 60).ceil_div(rate))
  rises = queued[..max_lot].map(minutes => minutes - turn.queued)
  expect List.filled_by(max_lot, i => turn.stairs().rise(i)) == rises
  expect turn.stairs().count_within(u32(size - 1), max_lot) == rises.count(rise => rise < size)
  expect min(turn.in_first_minute(), 3 * max_lot) == queued.count(minutes => minutes == turn.queued)
  for count in [size, 3 * size] {
    expect turn.total_queued(u32(count)) == queued[..count].sum()
  }
}
