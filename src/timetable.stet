// Lists every truck, and finds the best journey that each one starts.
//
// A transfer takes at least a minute, so a journey's trucks leave one after another. One pass from
// the last truck to the first can then score them all, for one destination.
import ./network { Network, max_trucks }

// One truck. `service` is its line of the file.
pub data Trip { service: u32, from: u32, to: u32, departs: u32, arrives: u32 }

// A truck's number is its position in `trips`. The number after the last stands for no truck.
pub type Timetable {
  // In order of departure, and then in the order of the file.
  pub readonly trips: List<Trip>,
  // The numbers of the trucks that leave each depot, in order.
  pub readonly by_depot: List<List<u32>>,
  // For each truck, the first that a journey can change to.
  onward: List<u32>,
  // For each truck, the first that leaves its depot in a later minute.
  later: List<u32>,
}

// A journey's score is its time of arrival, with its count of trucks as the last digits. So the
// lowest arrives earliest, and then has the fewest trucks.
const score_per_minute = 10 * max_trucks
pub const no_journey = 1 << 60

pub fn Timetable.new(network: Network) -> Timetable {
  trips = list_trips(network)
  var by_depot = List.filled(network.depots.size, List<u32>())
  for number, trip in trips { by_depot[trip.from].push(u32(number)) }
  onward = trips.map(trip => {
    first_from(trips, by_depot[trip.to], trip.arrives + network.depots[trip.to].transfer)
  })

  later = trips.map(trip => first_from(trips, by_depot[trip.from], Int(trip.departs) + 1))
  Timetable { trips, by_depot, onward, later }
}

fn list_trips(network: Network) -> List<Trip> {
  var trips = List<Trip>()
  trips.reserve_exact(network.truck_count())
  for number, service in network.services {
    link = network.links[service.link]
    for repeat in 0..service.departures.count {
      departs = service.departures.first + u32(repeat) * service.departures.interval
      trips.push(Trip {
        service: u32(number),
        from: u32(link.from),
        to: u32(link.to),
        departs,
        arrives: departs + u32(service.travel),
      })
    }
  }

  trips.sort_by_int(trip => trip.departs)
  trips
}

// The first of a depot's trucks that leaves in that minute or later.
fn first_from(trips: [Trip], numbers: [u32], minute: Int) -> u32 {
  numbers.get(numbers.partition_point(number => trips[number].departs < minute))
    else u32(trips.size)
}

// The journeys to one destination. It can be used for one destination after another.
pub type Scores {
  timetable: read Timetable,
  pub readonly destination: Size = 0,
  // For each truck, the lowest score of it and of those that leave its depot after it.
  best: List<Int>,
}

pub fn Scores.new(timetable: Timetable) -> Scores {
  from timetable

  Scores { timetable, best: List.filled(timetable.trips.size + 1, no_journey) }
}

pub fn Scores.work_out(edit self, destination: Size) {
  @destination = destination
  var so_far = List.filled(@timetable.by_depot.size, no_journey)
  for number, trip in reverse @timetable.trips {
    edit lowest = so_far[trip.from]
    lowest = min(lowest, @of(number))
    @best[number] = lowest
  }
}

// The score of the best journey that the truck starts.
pub inline fn Scores.of(self, number: Size) -> Int {
  trip = @timetable.trips[number]
  if trip.to == @destination { return Int(trip.arrives) * score_per_minute + 1 }
  min(@best[@timetable.onward[number]] + 1, no_journey)
}

// Whether the truck starts a journey, and none that leaves its depot in a later minute starts a
// better one. Otherwise no parcel chooses it, since those can't have turned the parcel away yet.
pub inline fn Scores.is_worth_taking(self, number: Size) -> Bool {
  score = @of(number)
  score < no_journey and score <= @best[@timetable.later[number]]
}
