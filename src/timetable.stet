// Lists every truck, and finds the best journey that each one starts.
//
// A transfer takes at least a minute, so a journey's trucks leave one after another. One pass from
// the last truck to the first can then score them all, for one destination.
//
// Proved: the arrival and the count of trucks that are worked out for a truck are those of a real
// journey that it starts, with the network's transfers, and no journey that it starts is better. A
// truck counts as worth taking exactly when it starts a journey, and no truck that leaves its depot
// later starts a better one. If a parcel is sorted within the transfer at each change, and then
// takes a best truck, it always has a journey, and arrives no later than any that its first truck
// starts.
// Only tested: listing the trucks from the file's lines, that parcels board only trucks that are
// worth taking and try them in the right order, and that a parcel which isn't left behind does take
// a best truck.
part proofs/timetable

import ./network { Depot, Network, max_trucks }

// One truck. `service` is its line of the file.
pub data Trip { service: u32, from: u32, to: u32, departs: u32, arrives: u32 }
  where departs <= arrives

// A truck's number is its position in `trips`. The number after the last stands for no truck.
pub type Timetable {
  // In order of departure, and then in the order of the file.
  pub readonly trips: List<Trip>,
  // The numbers of the trucks that leave each depot, in order.
  pub readonly by_depot: List<List<u32>>,
  // For each truck, the first that a journey can change to.
  onward: List<u32>,
  // For each truck, the first that leaves its depot in a later minute.
  later: List<u32>,
  pub readonly depots: ProofOnly<List<Depot>>,
} where trips.size <= max_trucks
  claim are_in_order(@trips) and @onward.size == @trips.size and @later.size == @trips.size
  claim every number, trip in @trips {
    is_first_from(@trips, @onward[number], trip.to, ready_at(@depots, trip))
      and is_first_from(@trips, @later[number], trip.from, trip.departs + 1)
      and @onward[number] > number
      and @later[number] > number
  }

// When a journey that takes the truck can leave the depot that it reaches.
spec fn ready_at(depots: [Depot], trip: Trip) -> Int {
  trip.arrives + (depots.get(trip.to)?.transfer else 1)
}

// Whether those trucks, by their numbers, are a journey to the destination.
pub spec fn Timetable.is_journey(self, numbers: [Int], destination: Int) -> Bool {
  numbers.size > 0
    and (every number in numbers { 0 <= number < @trips.size })
    and (every at, number in numbers {
      (@trips[number].to == destination) == (at == numbers.size - 1)
    })
    and every at in 1..numbers.size { @connects(numbers[at - 1], numbers[at]) }
}

pub spec fn Timetable.connects(self, number: Int, next: Int) -> Bool {
  @trips.get(number) is some(trip)
    and @trips.get(next) is some(other)
    and other.from == trip.to
    and other.departs >= ready_at(@depots, trip)
}

// A journey's score is its time of arrival, with its count of trucks as the last digits. So the
// lowest arrives earliest, and then has the fewest trucks.
const score_per_minute = 10 * max_trucks
pub const no_journey = 1 << 60

pub fn Timetable.new(network: Network) -> Timetable {
  require network.truck_count() <= max_trucks
  claim result.depots == network.depots

  trips = list_trips(network)
  by_depot = list_departures(trips, network.depots.size)
  onward = trips.map(trip => {
    first_from(trips, by_depot, trip.to, trip.arrives + network.depots[trip.to].transfer)
  })

  later = trips.map(trip => first_from(trips, by_depot, trip.from, Int(trip.departs) + 1))
  Timetable { trips, by_depot, onward, later, depots: proof_only(network.depots) }
}

fn list_trips(network: Network) -> List<Trip> {
  claim are_in_order(result)

  var trips = List<Trip>()
  trips.reserve_exact(network.truck_count())
  for number, service in network.services {
    link = network.links[service.link]
    for repeat in 0..service.departures.count {
      departs = service.departures.first + u32(repeat) * service.departures.interval
      trips.push(Trip {
        service: u32(number),
        from: u32(link.from),
        to: u32(link.to),
        departs,
        arrives: departs + u32(service.travel),
      })
    }
  }

  trips.sort_by_int(trip => trip.departs)
  trips
}

fn list_departures(trips: [Trip], depot_count: Size) -> List<List<u32>> {
  claim lists_departures(result, trips, trips.size)

  var by_depot = List.filled(depot_count, List<u32>())
  for number, trip in trips { by_depot[trip.from].push(u32(number)) }

  by_depot
}

// The first of a depot's trucks that leaves in that minute or later.
fn first_from(trips: [Trip], by_depot: [List<u32>], depot: u32, minute: Int) -> u32 {
  proved require are_in_order(trips), lists_departures(by_depot, trips, trips.size)
  claim is_first_from(trips, result, depot, minute)

  numbers = by_depot[depot]
  numbers.get(numbers.partition_point(number => trips[number].departs < minute))
    else u32(trips.size)
}

// The journeys to one destination. It can be used for one destination after another.
pub type Scores {
  timetable: read Timetable,
  pub readonly destination: Size = 0,
  // For each truck, the lowest score of it and of those that leave its depot after it.
  best: List<Int>,
}
  claim @best.size == @timetable.trips.size + 1 and @best[@timetable.trips.size] == no_journey

// Whether the trucks from that number on have been scored.
pub spec fn Scores.is_known_from(self, start: Int) -> Bool {
  every number, trip in @timetable.trips {
    if number >= start {
      @best.get(number) == @timetable.lowest(@destination, trip.from, number)
    }
  }
}

pub fn Scores.new(timetable: Timetable) -> Scores {
  from timetable

  Scores { timetable, best: List.filled(timetable.trips.size + 1, no_journey) }
}

pub fn Scores.work_out(edit self, destination: Size) {
  claim @destination == destination and @is_known_from(0)

  @destination = destination
  var so_far = List.filled(@timetable.by_depot.size, no_journey)
  for number, trip in reverse @timetable.trips {
    // Every truck that this one connects with has been scored already.
    invariant @destination == destination and @is_known_from(number)
    invariant every depot, lowest in so_far {
      lowest == @timetable.lowest(destination, depot, number)
    }

    edit lowest = so_far[trip.from]
    lowest = min(lowest, @of(number))
    @best[number] = lowest
  }
}

// The score of the best journey that the truck starts.
pub inline fn Scores.of(self, number: Size) -> Int {
  proved require @is_known_from(number + 1)
  claim result == @timetable.score(@destination, number)

  trip = @timetable.trips[number]
  if trip.to == @destination { return Int(trip.arrives) * score_per_minute + 1 }
  min(@best[@timetable.onward[number]] + 1, no_journey)
}

// Whether the truck starts a journey, and none that leaves its depot in a later minute starts a
// better one. Otherwise no parcel chooses it, since those can't have turned the parcel away yet.
pub inline fn Scores.is_worth_taking(self, number: Size) -> Bool {
  proved require @is_known_from(0)
  claim result
    == (@timetable.score(@destination, number) < no_journey
      and every other, rival in @timetable.trips {
        if rival.from == @timetable.trips[number].from
            and rival.departs > @timetable.trips[number].departs {
          @timetable.score(@destination, number) <= @timetable.score(@destination, other)
        }
      })

  score = @of(number)
  proof @timetable.lowest_is_least(
    @destination,
    @timetable.trips[number].from,
    @timetable.later[number],
  )
  score < no_journey and score <= @best[@timetable.later[number]]
}
