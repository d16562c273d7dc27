import ./model { World }
import ./network_file

// The arrival and the count of trucks of each truck's best journey to c, in order of departure.
fn journeys_of(lines: Str) -> List<(Int, Int)?> {
  depots = "limit 5\ndepot a rate 60\ndepot b rate 60 transfer 5\ndepot c rate 60\n"
  timetable = Timetable.new(network_file.parse(depots + lines))
  var scores = Scores.new(timetable)
  scores.work_out(2)
  List.filled_by(timetable.trips.size, number => unpack(scores.of(number)))
}

fn unpack(score: Int) -> (Int, Int)? {
  if score == no_journey { none } else { (score / score_per_minute, score % score_per_minute) }
}

test "a connection needs the whole transfer, and no more" {
  expect journeys_of("truck a b at 0 travel 10 every 1 until 1\ntruck b c at 15 travel 5")
    == [(20, 2), none, (20, 1)]
}

test "a journey waits for a later truck that arrives sooner" {
  expect journeys_of("truck a b at 0 travel 0\ntruck b c at 5 travel 50\ntruck b c at 9 travel 1")
    == [(10, 2), (55, 1), (10, 1)]
}

test "the latest times don't overflow" {
  trucks = "truck a c at 1000000000 travel 1000000000\ntruck a d at 1000000000 travel 1000000000"
  expect journeys_of("depot d rate 1 transfer 1000000000\n" + trucks) == [(2_000_000_000, 1), none]
}

// Tries every journey that the truck starts.
fn best_by_search(network: Network, trips: [Trip], trip: Trip, destination: Size) -> (Int, Int)? {
  if trip.to == destination { return (trip.arrives, 1) }
  ready = trip.arrives + network.depots[trip.to].transfer
  connections = trips.filter(next => next.from == trip.to and next.departs >= ready)
  rests = connections.filter_map(next => best_by_search(network, trips, next, destination))
  (arrives, count) = try rests.min()
  (arrives, count + 1)
}

test "the scores are those of a search through every journey" (seed: Int) {
  network = network_file.parse(World.random(seed).file())
  var short = copy network
  short.services.truncate(24)
  timetable = Timetable.new(short)
  trips = timetable.trips
  var scores = Scores.new(timetable)
  for destination in 0..network.depots.size {
    scores.work_out(destination)
    found = trips.map(trip => best_by_search(network, trips, trip, destination))
    for number, trip in trips {
      expect unpack(scores.of(number)) == found[number]

      var is_beaten = false
      for other, rival in trips {
        is_later = rival.from == trip.from and rival.departs > trip.departs
        if is_later and scores.of(other) < scores.of(number) { is_beaten = true }
      }

      expect scores.is_worth_taking(number) == (found[number] is not none and not is_beaten)
    }
  }
}
