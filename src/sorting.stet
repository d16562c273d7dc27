// Copies `items` to `sorted`, in order of a key that's in `0..key_count`. Ties keep their order.
// It's a counting sort, unless most of the keys would go unused.
pub inline fn sort_into<T: Plain>(
  items: [T],
  key_count: Size,
  edit sorted: List<T>,
  key: fn(T) -> Int,
) {
  if items.is_empty() or key_count > 8 * items.size {
    sorted.clear()
    sorted.extend(items)
    sorted.sort_by_int(key)
    return
  }

  var places = List.filled(key_count, 0), total = 0
  for item in items { places[key(item)] += 1 }
  for edit place in places { total += replace(edit place, total) }

  sorted.truncate(items.size)
  sorted.grow_to(items.size, items[0])
  for item in items {
    edit place = places[key(item)]
    sorted[place] = item
    place += 1
  }
}

test "it's a stable sort" (items: List<(u8, Int)>, stale: List<(u8, Int)>, is_dense: Bool) {
  var sorted = copy stale
  key_count = if is_dense { 4 } else { 256 }
  sort_into(items, key_count, edit sorted, item => Int(item.0) % key_count)
  expect sorted == items.sorted_by(item => Int(item.0) % key_count)
}
