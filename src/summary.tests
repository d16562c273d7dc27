import ./lot { Stairs }

type Few = Int where 0 <= it <= 5

test "the warmest parcels are the start of a full sort" (shapes: List<(Few, Few, Few)>, top: Few) {
  lots = List.filled_by(shapes.size, i => {
    (warm, more, phase) = shapes[i]
    FinishedLot {
      first: u32(i * 6),
      count: u32(1 + more),
      depot: 0,
      is_stranded: i % 4 == 0,
      minute: 0,
      warm,
      first_stairs: Stairs { phase: u16(phase * 60), pace: 200 },
      last_stairs: Stairs { phase: 0, pace: 130 },
    }
  })

  // Two threads each see some of the parcels, latest first.
  var summary = Summary.new(2, top), other = Summary.new(2, top)
  for lot in reverse lots {
    if lot.first % 9 == 0 { summary.add(lot) } else { other.add(lot) }
  }

  summary.merge(other)
  finishes = lots.flat_map(lot => List.filled_by(lot.count, index => lot.parcel(index)))
  expect summary.warmest() == finishes.sorted_by(finish => -finish.warm).first_items(top)
  expect summary.parcels == finishes.size
  expect summary.stranded == finishes.count(finish => finish.is_stranded)
  expect summary.flagged == finishes.count(finish => finish.warm > 2)
}
