import random

test "periods and windows give the events of a sorted list" (seed: Int) {
  var rng = random.new(seed), all = List<Times>(), expected = List<(Int, Int)>()
  for id in 0..rng.below(5) {
    first = [0, 0, 40, 900_000_000][rng.below(4)] + rng.below(9)
    interval = [1, 2, 3, 6, 30, 500_000][rng.below(6)]
    count = 1 + rng.below([1, 150][rng.below(2)])
    all.push(Times { first: u32(first), interval: u32(interval), count: u32(count) })
    for i in 0..count { expected.push((first + i * interval, id)) }
  }

  // A narrow window is soon left behind, as a wide one would be by a large timetable.
  var repeats = Repeats.new(all), events = List<(Int, Int)>()
  while repeats.next_minute() < end_of_time {
    now = repeats.next_minute()
    due = repeats.due(now).map(event => (now, Int(event.id)))
    events.extend(due)
    repeats.width = Width.new()
    repeats.remove_first(due.size)
  }

  expect events == expected.sorted()
}
