part proofs/sorting

// Copies `items` to `sorted`, in order of a key that's in `0..key_count`. Ties keep their order.
// It's a counting sort, unless most of the keys would go unused.
pub inline fn sort_into<T: Plain>(
  items: [T],
  key_count: Size,
  edit sorted: List<T>,
  key: fn(T) -> Int,
) {
  claim sorted.size == items.size and has_all(sorted, items) and has_all(items, sorted)
  claim every j in 0..sorted.size {
    every i in 0..j {
      key(sorted[i]) < key(sorted[j])
        or (key(sorted[i]) == key(sorted[j]) and appears_before(items, sorted[i], sorted[j]))
    }
  }

  if items.is_empty() or key_count > 8 * items.size {
    sorted.clear()
    sorted.extend(items)
    sorted.sort_by_int(key)
    return
  }

  var places = List.filled(key_count, 0), total = 0
  for at, item in items {
    invariant places.size == key_count
    invariant every k in 0..key_count { places[k] == count_equal(items.map(key), at, k) }
    invariant every i in 0..at { 0 <= key(items[i]) < key_count }

    places[key(item)] += 1
  }

  proof none_below_zero(items.map(key), items.size)
  for at, edit place in places {
    invariant total == count_below(items.map(key), items.size, at)
    invariant every k in 0..at { places[k] == count_below(items.map(key), items.size, k) }
    invariant every k in at..key_count { places[k] == count_equal(items.map(key), items.size, k) }

    total += replace(edit place, total)
  }

  sorted.truncate(items.size)
  sorted.grow_to(items.size, items[0])
  proof all_have_places(items.map(key))
  for at, item in items {
    invariant places.size == key_count and sorted.size == items.size
    invariant every k in 0..key_count {
      places[k] == count_below(items.map(key), items.size, k) + count_equal(items.map(key), at, k)
    }

    invariant every i in 0..at { identical(sorted[place_of(items.map(key), i)], items[i]) }

    edit place = places[key(item)]
    prove place == place_of(items.map(key), at)
    sorted[place] = item
    place += 1
  }

  proof placing_keeps_items(items, sorted, items.map(key))
  proof placing_sorts(items, sorted, items.map(key), key)
}

pub spec fn has_all<T: Exact>(list: [T], items: [T]) -> Bool {
  every item in items {
    any other in list { identical(other, item) }
  }
}

test "`sort_into` is a stable sort" (
  items: List<(u8, Int)>,
  stale: List<(u8, Int)>,
  is_dense: Bool,
) {
  var sorted = copy stale
  key_count = if is_dense { 4 } else { 256 }
  sort_into(items, key_count, edit sorted, item => Int(item.0) % key_count)
  expect sorted == items.sorted_by(item => Int(item.0) % key_count)
}
