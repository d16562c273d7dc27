// What happens to parcels inside depots: sorting, waiting, loading and getting warm.
//
// There's no clock here. The caller says when to handle each minute, and carries the loads that go
// to other groups.
import ./agenda { Agenda, Arrival }
import ./dock { Dock, Truck }
import ./lanes { Lanes }
import ./network { Count, HandIn, Network }
import ./outcome { Detail, Ending, Finish, Outcome, Stop }
import ./routes { Routes }

// `step` is a position in Routes. `warm` is counted as far as `arrives`.
pub data Parcel { number: u32, step: u32, destination: u32, arrives: u32, warm: Int }

// A sorter handles one parcel at a time. To keep its rate exact, it counts in ticks, with
// `parcels_per_hour` ticks in a minute. So each parcel takes 60.
type Sorter { parcels_per_hour: Count, busy_until_tick: Int = 0 }

// Returns the first whole minute at which the parcel has been sorted.
inline fn Sorter.sort(edit self, arrived: Int) -> Int {
  // The threads rely on this: what arrives in a minute can't change what leaves in that minute.
  claim result > arrived

  @busy_until_tick = max(@busy_until_tick, arrived * @parcels_per_hour) + 60
  @busy_until_tick.ceil_div(@parcels_per_hour)
}

pub type Depots {
  network: read Network,
  routes: read Routes,
  detail: Detail,
  end_of_schedule: Int,
  sorters: List<Sorter>,
  // One for each link.
  docks: List<Dock>,
  pub lanes: Lanes,
  outcome: Outcome,
}

// Only the depots that `is_own` marks are simulated.
pub fn Depots.new(network: Network, routes: Routes, is_own: [Bool], detail: Detail) -> Depots {
  lanes = Lanes.new(network, routes, is_own)
  var docks = List.filled_by(network.links.size, _ => Dock.new())
  for lane, number in lanes.services {
    service = network.services[number]
    if is_own[network.links[service.link].from] {
      docks[service.link].add_service(Truck.first_of(service, number, lane))
    }
  }

  Depots {
    network,
    routes,
    detail,
    end_of_schedule: network.end_of_schedule(),
    sorters: network.depots.map(depot => Sorter { parcels_per_hour: depot.parcels_per_hour }),
    docks,
    lanes,
    outcome: Outcome.new(network, detail),
  }
}

// Handles the agenda's next minute, and returns how many events it had.
pub fn Depots.handle_minute(edit self, edit agenda: Agenda) -> Int {
  var count = 0
  agenda.take_minute((arrivals, hand_ins) => {
    for arrival in arrivals { @unload(arrival) }
    for hand_in in hand_ins { @hand_in(hand_in) }
    count = arrivals.size + hand_ins.size
  })

  count
}

fn Depots.hand_in(edit self, hand_in: HandIn) {
  HandIn { minute, first_parcel, count, origin, destination } = hand_in
  (step, link) = @routes.start(origin, destination)
  for number in first_parcel..first_parcel + count {
    @receive(
      origin,
      Parcel { number: u32(number), step, destination, arrives: minute, warm: 0 },
      link,
    )
  }
}

fn Depots.unload(edit self, arrival: Arrival) {
  depot = @lanes.all[arrival.lane].to
  while @lanes.all[arrival.lane].take_due(arrival.minute) is some(parcel) {
    @receive(depot, parcel, @routes.link_at(parcel.step, parcel.destination))
  }
}

inline fn Depots.receive(edit self, depot: Size, parcel: Parcel, link: u32) {
  sorted = @sorters[depot].sort(parcel.arrives)
  if parcel.destination == depot {
    _ = @end_stop(depot, parcel, sorted, :delivered, sorted)
  } else if @docks[link].find_truck(sorted) {
    truck = @docks[link].truck
    warm = @end_stop(depot, parcel, sorted, :departed, truck.departs) + truck.warm_ride
    arrives = truck.departs + truck.travel
    @docks[link].fill(1)
    @outcome.warm_on_trucks += truck.warm_ride
    @lanes.all[truck.lane].parcels.push_back(Parcel {
      ..parcel,
      step: parcel.step + 1,
      arrives,
      warm,
    })
  } else {
    _ = @end_stop(depot, parcel, sorted, :stranded, max(@end_of_schedule, sorted))
  }
}

// Returns the parcel's warm minutes so far.
inline fn Depots.end_stop(
  edit self,
  depot: Size,
  parcel: Parcel,
  sorted: Int,
  ending: Ending,
  ended: Int,
) -> Int {
  warm_here = (if @network.depots[depot].is_chilled { sorted } else { ended }) - parcel.arrives
  warm = parcel.warm + warm_here
  @outcome.warm_at_depot[depot] += warm_here
  if ending is not :departed {
    finish = Finish { parcel: parcel.number, depot: u32(depot), ending, minute: ended, warm }
    @outcome.summary.add(finish)
    if @detail is not :summary(_) { @outcome.finishes.push(finish) }
  }

  if @detail is :histories {
    arrived = parcel.arrives
    @outcome.stops.push(Stop {
      parcel: parcel.number,
      depot: u32(depot),
      arrived,
      sorted,
      ending,
      ended,
      warm,
    })
  }

  warm
}

// Call this after the last event.
pub fn Depots.close(take self) -> Outcome {
  if @lanes.all.any(lane => not lane.parcels.is_empty()) {
    panic("a parcel missed its truck's arrival")
  }

  take @outcome
}
