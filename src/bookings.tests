import ./network_file

// Each parcel is a destination and the minute when it's sorted at a. Returns when each leaves, with
// the link of any first choice that was full.
fn book(trucks: Str, parcels: [(u32, Int)]) -> List<(u32?, Size?)> {
  depots = "limit 5\ndepot a rate 60\ndepot b rate 60\ndepot c rate 60\n"
  network = network_file.parse(depots + "parcels p a b at 0\nparcels q a c at 0\n" + trucks)
  journeys = Journeys.plan(network)
  var bookings = Bookings.new(network, journeys, [true, false, false])
  var booked = List<(u32?, Size?)>()
  for (destination, sorted) in parcels {
    Answer { offer, full_link } = bookings.choose(0, destination, sorted)
    if offer is some(taken) { bookings.fill(0, taken.position, 1) }
    booked.push((offer?.departs, full_link))
  }

  booked
}

const two_ways = """
  truck a b at 10 travel 5 every 20 until 30 holds 1
  truck b c at 20 travel 30 every 20 until 40
  truck a c at 20 travel 20 holds 1
  """

test "a parcel that's left behind has missed the trucks that left while it waited" {
  expect book(two_ways, [(2, 1), (2, 1), (2, 1), (1, 1)])
    == [(20, none), (30, 2), (none, 2), (10, none)]
}

test "parcels for different places share a truck's room" {
  expect book(two_ways, [(1, 11), (2, 21), (1, 30), (1, 31)])
    == [(30, none), (none, 0), (none, 0), (none, none)]
}

test "a long run of full trucks is passed only once" {
  count = 200_000
  booked = book("truck a b at 1 travel 1 every 1 until {count} holds 1", List.filled(count, (1, 1)))
  expect booked[count - 1] == (u32(count), 0)
}
