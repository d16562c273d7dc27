import random
import ./network { end_of_time }
import ./network_file

// There are enough events for windows to be both widened and narrowed.
test "an agenda gives the events of a sorted list" {
  var rng = random.new(each(0..4))
  var text = "limit 5\ndepot a rate 1\ndepot b rate 1\n", arrival_times = List<Times>()
  var expected = List<(Int, Bool, Int)>(), parcel = 0
  for i in 0..60 {
    first = [0, 70, 5000, 900_000_000][rng.below(4)] + rng.below(9)
    interval = [1, 1, 2, 30, 10_000][rng.below(5)]
    count = [1, 1, 3, 4000][rng.below(4)]
    is_own = rng.chance(0.8)
    text.add("parcels p{i} {if is_own { "a" } else { "b" }} a at {first} ")
    text.add("count 2 every {interval} until {first + (count - 1) * interval}\n")
    arrival_times.push(Times { first: u32(first), interval: u32(interval), count: u32(count) })
    for repeat in 0..count {
      expected.push((first + repeat * interval, false, i))
      if is_own { expected.push((first + repeat * interval, true, parcel)) }
      parcel += 2
    }
  }

  var agenda = Agenda.new(network_file.parse(text), [true, false], arrival_times)
  var events = List<(Int, Bool, Int)>()
  while agenda.next_minute() < end_of_time {
    now = agenda.next_minute()
    agenda.take_minute((minute, arrivals, hand_ins) => {
      for arrival in arrivals { events.push((minute, false, arrival.id)) }
      for hand_in in hand_ins { events.push((hand_in.minute, true, hand_in.first_parcel)) }
    })

    expect agenda.next_minute() > now
  }

  expect events == expected.sorted()
}
