// Why a counting sort gives every item a place of its own, in order.
part of sorting

spec fn count_below(keys: [Int], end: Int, key: Int) -> Int {
  decreases end
  claim 0 <= result <= max(end, 0)

  if end <= 0 or end > keys.size {
    0
  } else {
    count_below(keys, end - 1, key) + Int(keys[end - 1] < key)
  }
}

spec fn count_equal(keys: [Int], end: Int, key: Int) -> Int {
  decreases end
  claim result == count_below(keys, end, key + 1) - count_below(keys, end, key)
  claim result >= 0

  if end <= 0 or end > keys.size {
    0
  } else {
    count_equal(keys, end - 1, key) + Int(keys[end - 1] == key)
  }
}

// Where the item at that position belongs.
spec fn place_of(keys: [Int], at: Int) -> Int {
  opaque

  key = keys.get(at) else return 0
  count_below(keys, keys.size, key) + count_equal(keys, at, key)
}

proof fn none_below_zero(keys: [Int], end: Int) {
  require every key in keys { key >= 0 }
  claim count_below(keys, end, 0) == 0

  if end > 0 { none_below_zero(keys, end - 1) }
}

spec fn goes_first(keys: [Int], i: Int, j: Int) -> Bool {
  0 <= i < keys.size
    and 0 <= j < keys.size
    and (keys[i] < keys[j] or (keys[i] == keys[j] and i < j))
}

spec fn has_places(keys: [Int]) -> Bool {
  (every i in 0..keys.size { 0 <= place_of(keys, i) < keys.size }) and every i in 0..keys.size {
    every j in 0..keys.size {
      if goes_first(keys, i, j) { place_of(keys, i) < place_of(keys, j) }
    }
  }
}

proof fn all_have_places(keys: [Int]) { claim has_places(keys) }

// The position of the item that belongs at a place.
spec fn source_of(keys: [Int], place: Int) -> Int {
  opaque

  range_list(0, keys.size).find_where(at => place_of(keys, at) == place) else 0
}

proof fn all_have_sources(keys: [Int]) {
  claim every place in 0..keys.size {
    0 <= source_of(keys, place) < keys.size and place_of(keys, source_of(keys, place)) == place
  }

  all_have_places(keys)
  pigeonhole_in_range(range_list(0, keys.size), at => place_of(keys, at), 0, keys.size)
}

// Whether each item of `sorted` is the one that belongs at its place.
spec fn is_placed<T: Exact>(items: [T], sorted: [T], keys: [Int]) -> Bool {
  keys.size == items.size
    and sorted.size == items.size
    and every at in 0..items.size { identical(sorted.get(place_of(keys, at)), items.get(at)) }
}

proof fn has_source(keys: [Int], place: Int) {
  require 0 <= place < keys.size
  claim 0 <= source_of(keys, place) < keys.size and place_of(keys, source_of(keys, place)) == place

  all_have_sources(keys)
}

proof fn placing_keeps_items<T: Exact>(items: [T], sorted: [T], keys: [Int]) {
  require is_placed(items, sorted, keys)
  claim has_all(sorted, items) and has_all(items, sorted)

  prove every place in 0..sorted.size {
    any item in items { identical(item, sorted[place]) }
  } by {
    has_source(keys, place)
  }
}

proof fn placing_sorts<T: Exact>(items: [T], sorted: [T], keys: [Int], key: fn(T) -> Int) {
  require is_placed(items, sorted, keys)
  require every at in 0..items.size { keys[at] == key(items[at]) }
  claim every j in 0..sorted.size {
    every i in 0..j {
      key(sorted[i]) < key(sorted[j])
        or (key(sorted[i]) == key(sorted[j]) and appears_before(items, sorted[i], sorted[j]))
    }
  } by {
    has_source(keys, i)
    has_source(keys, j)
  }
}
