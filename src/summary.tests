type FewMinutes = Int where 0 <= it <= 5

test "the warmest parcels are the start of a full sort" (
  warm: List<FewMinutes>,
  count: FewMinutes,
) {
  finishes = List.filled_by(warm.size, i => {
    Finish { parcel: u32(i), depot: 0, ending: :delivered, minute: 0, warm: warm[i] }
  })

  // Two threads each see some of the parcels, latest first.
  var summary = Summary.new(2, count), other = Summary.new(2, count)
  for finish in reverse finishes {
    if finish.parcel % 3 == 0 { summary.add(finish) } else { other.add(finish) }
  }

  summary.merge(other)
  expect summary.warmest() == finishes.sorted_by(finish => -finish.warm).first_items(count)
  expect summary.parcels == warm.size and summary.warm_minutes == warm.sum()
  expect summary.flagged == warm.count(minutes => minutes > 2)
}
