// Why a counting sort gives every item a place of its own, in order.
part of sorting

spec fn count_below(keys: [Int], end: Int, key: Int) -> Int {
  decreases end
  claim 0 <= result <= max(end, 0)

  if end <= 0 or end > keys.size {
    0
  } else {
    count_below(keys, end - 1, key) + Int(keys[end - 1] < key)
  }
}

spec fn count_equal(keys: [Int], end: Int, key: Int) -> Int {
  decreases end
  claim result == count_below(keys, end, key + 1) - count_below(keys, end, key)
  claim result >= 0

  if end <= 0 or end > keys.size {
    0
  } else {
    count_equal(keys, end - 1, key) + Int(keys[end - 1] == key)
  }
}

// Where the item at that position belongs.
spec fn place_of(keys: [Int], at: Int) -> Int {
  opaque

  key = keys.get(at) else return 0
  count_below(keys, keys.size, key) + count_equal(keys, at, key)
}

proof fn none_below_zero(keys: [Int], end: Int) {
  require every key in keys { key >= 0 }
  claim count_below(keys, end, 0) == 0

  if end > 0 { none_below_zero(keys, end - 1) }
}

proof fn more_below_a_larger_key(keys: [Int], end: Int, low: Int, high: Int) {
  require low <= high
  claim count_below(keys, end, low) <= count_below(keys, end, high)

  if end > 0 { more_below_a_larger_key(keys, end - 1, low, high) }
}

proof fn more_equal_later(keys: [Int], at: Int, end: Int) {
  require 0 <= at < end <= keys.size
  claim count_equal(keys, at, keys[at]) < count_equal(keys, end, keys[at])

  if at < end - 1 { more_equal_later(keys, at, end - 1) }
}

spec fn goes_first(keys: [Int], i: Int, j: Int) -> Bool {
  0 <= i < keys.size
    and 0 <= j < keys.size
    and (keys[i] < keys[j] or (keys[i] == keys[j] and i < j))
}

proof fn places_are_in_order(keys: [Int], i: Int, j: Int) {
  require goes_first(keys, i, j)
  claim place_of(keys, i) < place_of(keys, j)

  if keys[i] == keys[j] {
    more_equal_later(keys, i, j)
  } else {
    more_equal_later(keys, i, keys.size)
    more_below_a_larger_key(keys, keys.size, keys[i] + 1, keys[j])
  }
}

spec fn has_places(keys: [Int]) -> Bool {
  (every i in 0..keys.size { 0 <= place_of(keys, i) < keys.size }) and every i in 0..keys.size {
    every j in 0..keys.size {
      if goes_first(keys, i, j) { place_of(keys, i) < place_of(keys, j) }
    }
  }
}

proof fn all_have_places(keys: [Int]) {
  claim has_places(keys)

  prove every i in 0..keys.size { 0 <= place_of(keys, i) < keys.size } by {
    more_equal_later(keys, i, keys.size)
  }

  prove every i in 0..keys.size {
    every j in 0..keys.size {
      if goes_first(keys, i, j) { place_of(keys, i) < place_of(keys, j) }
    }
  } by {
    places_are_in_order(keys, i, j)
  }
}

// The position of the item that belongs at a place.
spec fn source_of(keys: [Int], place: Int) -> Int {
  opaque

  range_list(0, keys.size).find_where(at => place_of(keys, at) == place) else 0
}

proof fn all_have_sources(keys: [Int]) {
  claim every place in 0..keys.size {
    0 <= source_of(keys, place) < keys.size and place_of(keys, source_of(keys, place)) == place
  }

  all_have_places(keys)
  pigeonhole_in_range(range_list(0, keys.size), at => place_of(keys, at), 0, keys.size)
}

// Whether each item of `sorted` is the one that belongs at its place.
spec fn is_placed<T: Exact>(items: [T], sorted: [T], keys: [Int]) -> Bool {
  keys.size == items.size
    and sorted.size == items.size
    and every at in 0..items.size { identical(sorted.get(place_of(keys, at)), items.get(at)) }
}

proof fn has_source(keys: [Int], place: Int) {
  require 0 <= place < keys.size
  claim 0 <= source_of(keys, place) < keys.size and place_of(keys, source_of(keys, place)) == place

  all_have_sources(keys)
}

proof fn sources_are_in_order(keys: [Int], low: Int, high: Int) {
  require 0 <= low < high < keys.size
  claim goes_first(keys, source_of(keys, low), source_of(keys, high))

  has_source(keys, low)
  has_source(keys, high)
  (i, j) = (source_of(keys, low), source_of(keys, high))
  if goes_first(keys, j, i) { places_are_in_order(keys, j, i) }
}

proof fn placing_keeps_items<T: Exact>(items: [T], sorted: [T], keys: [Int]) {
  require is_placed(items, sorted, keys)
  claim has_all(sorted, items) and has_all(items, sorted)

  prove every at in 0..items.size {
    any item in sorted { identical(item, items[at]) }
  } by {
    prove sorted.get(place_of(keys, at)) is some(item) and identical(item, items[at])
  }

  prove every place in 0..sorted.size {
    any item in items { identical(item, sorted[place]) }
  } by {
    has_source(keys, place)
    prove identical(items[source_of(keys, place)], sorted[place])
  }
}

proof fn placing_sorts<T: Exact>(items: [T], sorted: [T], keys: [Int], key: fn(T) -> Int) {
  require is_placed(items, sorted, keys)
  require every at in 0..items.size { keys[at] == key(items[at]) }
  claim every j in 0..sorted.size {
    every i in 0..j {
      key(sorted[i]) < key(sorted[j])
        or (key(sorted[i]) == key(sorted[j]) and appears_before(items, sorted[i], sorted[j]))
    }
  } by {
    has_source(keys, i)
    has_source(keys, j)
    sources_are_in_order(keys, i, j)
    prove identical(sorted[i], items[source_of(keys, i)])
      and identical(sorted[j], items[source_of(keys, j)])
  }
}
