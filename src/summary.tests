type FewMinutes = Int where 0 <= it <= 5

test "the warmest parcels are the start of a full sort" (
  warm: List<FewMinutes>,
  count: FewMinutes,
) {
  finishes = List.filled_by(warm.size, i => {
    Finish { parcel: u32(i), depot: 0, ending: :delivered, minute: 0, warm: warm[i] }
  })

  expect warmest(finishes.reversed(), count)
    == finishes.sorted_by(finish => -finish.warm).first_items(count)
}
