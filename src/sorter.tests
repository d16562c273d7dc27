import ./lot { LotSize, max_lot }

test "a lot's stairs give the minute in which each parcel is sorted" (
  earlier: u16,
  count: LotSize,
) {
  rate = each(1, 7, 59, 60, 61, 431, 3839, 3840, 3841, 9000, 2_000_000_000)
  var sorter = Sorter.new(rate)
  sorter.sort(5, earlier)
  Turn { queued, stairs } = sorter.next_turn(5)
  rises = List.filled_by(max_lot, i => ((earlier + i + 1) * 60).ceil_div(rate) - queued)
  expect List.filled_by(max_lot, i => stairs.rise(i)) == rises
  expect stairs.total(count) == rises[..count].sum()
  expect min(stairs.count_within(count - 1), max_lot) == rises.count(rise => rise < count)
}
