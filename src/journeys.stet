// Works out the trucks that parcels will choose among, on timetable routes.
//
// Of the trucks that are worth taking from a depot, one that leaves in an earlier minute is always
// the better. So one list, best first, serves every parcel there with the same destination. Its
// first choice is the first that hasn't left, and if that's full, its next choice is the next in
// the list.
import parallel
import ./choices { Choices }
import ./network { Network }
import ./timetable { Scores, Timetable, Trip }

pub type Journeys {
  timetable: Timetable,
  // For each destination, the choices at the depots that its parcels can get to.
  choices: List<Map<Size, Choices>>,
  // Whether each link has a truck among those.
  pub readonly is_used: List<Bool>,
}

// Returns none if no journey starts there.
pub fn Journeys.choices_at(self, depot: Size, destination: Size) -> read Choices? {
  @choices[destination].get(depot)
}

pub spec fn Journeys.trip_at(self, depot: Int, position: Int) -> Trip? {
  numbers = try @timetable.by_depot.get(depot)
  number = try numbers.get(position)
  @timetable.trips.get(number)
}

pub inline fn Journeys.departure(self, depot: Size, position: Size) -> Trip {
  claim result == @trip_at(depot, position)

  @timetable.trips[@timetable.by_depot[depot][position]]
}

pub fn Journeys.departure_count(self, depot: Size) -> Size { @timetable.by_depot[depot].size }

// The plans for some of the destinations.
data Part { choices: List<(Size, Map<Size, Choices>)> = [], is_service_used: List<Bool> }

// A part that's being planned has a score for every truck, so this bounds their memory.
const part_count = 16

pub fn Journeys.plan(network: Network) -> Journeys {
  timetable = Timetable.new(network)
  origins = origins_by_destination(network)
  wanted =
    List.filled_by(origins.size, depot => depot).filter(depot => not origins[depot].is_empty())
  parts = parallel.map(wanted.chunks(wanted.size / part_count + 1).list(), destinations => {
    var part = Part { is_service_used: List.filled(network.services.size, false) }
    var scores = Scores.new(timetable)
    for destination in destinations {
      scores.work_out(destination)
      found = list_choices(timetable, scores, origins[destination], edit part.is_service_used)
      part.choices.push((destination, found))
    }

    part
  })

  var choices = List.filled(origins.size, Map<Size, Choices>())
  var is_used = List.filled(network.links.size, false)
  for part in take parts {
    for number, service in network.services {
      if part.is_service_used[number] { is_used[service.link] = true }
    }

    for (destination, found) in take part.choices { choices[destination] = found }
  }

  Journeys { timetable, choices, is_used }
}

fn origins_by_destination(network: Network) -> List<Set<Size>> {
  var origins = List.filled(network.depots.size, Set<Size>())
  for piece in network.orders {
    for line in 0..piece.line_count() {
      order = piece.order(line)
      if order.origin != order.destination { origins[order.destination].add(order.origin) }
    }
  }

  origins
}

data Candidate { score: Int, position: u32 }

// Follows the trucks that are worth taking, from the origins on.
fn list_choices(
  timetable: Timetable,
  scores: Scores,
  origins: Set<Size>,
  edit is_service_used: [Bool],
) -> Map<Size, Choices> {
  proved require scores.is_known_from(0)

  depot_count = timetable.by_depot.size
  var is_reached = List.filled(depot_count, false), departed = List<u32>.filled(depot_count, 0)
  var candidates = List.filled(depot_count, List<Candidate>())
  for origin in origins { is_reached[origin] = true }
  for number, trip in timetable.trips {
    if is_reached[trip.from] and scores.is_worth_taking(number) {
      candidates[trip.from].push(Candidate {
        score: scores.of(number),
        position: departed[trip.from],
      })

      is_service_used[trip.service] = true
      is_reached[trip.to] = trip.to != scores.destination
    }

    departed[trip.from] += 1
  }

  var by_depot = Map<Size, Choices>()
  for depot, edit found in candidates {
    if found.is_empty() { continue }

    // Ties stay in order of departure, and then in the order of the file.
    found.sort_by_int(candidate => candidate.score)
    edit choices = by_depot.get_or_insert(depot, Choices.new())
    for candidate in found { choices.add(candidate.position) }
  }

  by_depot
}
