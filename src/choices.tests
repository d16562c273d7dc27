test "choices come back in the order that they were added" (positions: List<u8>, is_rising: Bool) {
  added = if is_rising { positions.sorted() } else { positions }
  var choices = Choices.new()
  for position in added { choices.add(position) }

  var cursor = ChoiceCursor.new(), seen = List<u8>()
  expect choices.seek(edit cursor, _ => true) == added.first().map(first => u32(first))
  end = choices.seek(edit cursor, position => {
    seen.push(u8(position))
    false
  })

  expect end is none and seen == added
  expect choices.seek(edit cursor, _ => true) is none
}

test "consecutive choices take two bits each" {
  var choices = Choices.new()
  for position in 0..3200 { choices.add(u32(position)) }
  expect choices.stretches.size == 100
}
