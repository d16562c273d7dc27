// What happens to parcels inside depots: sorting, waiting, loading and getting warm.
//
// There's no clock here. The caller gives each depot its events in order, and carries the loads.
import ./dock { Dock, Waiting }
import ./network { Batch, Count, HandIn, Network, Truck }
import ./outcome { Detail, Ending, Finish, Outcome, Stop }
import ./routes { Routes }

// `step` is a position in Routes.
pub data Parcel { number: u32, step: u32, destination: u32, warm: Int }

// A sorter handles one parcel at a time. To keep its rate exact, it counts in ticks, with
// `parcels_per_hour` ticks in a minute. So each parcel takes 60.
type Sorter { parcels_per_hour: Count, busy_until_tick: Int = 0 }

// Returns the first whole minute at which the parcel has been sorted.
inline fn Sorter.sort(edit self, arrived: Int) -> Int {
  // The threads rely on this: what arrives in a minute can't change what leaves in that minute.
  claim result > arrived

  @busy_until_tick = max(@busy_until_tick, arrived * @parcels_per_hour) + 60
  @busy_until_tick.ceil_div(@parcels_per_hour)
}

pub type Depots {
  network: read Network,
  routes: read Routes,
  detail: Detail,
  sorters: List<Sorter>,
  // Each link has a dock. A parcel joins it on arrival, since its sorting time is known by then.
  docks: List<Dock>,
  outcome: Outcome,
}

pub fn Depots.new(network: Network, routes: Routes, detail: Detail) -> Depots {
  Depots {
    network,
    routes,
    detail,
    sorters: network.depots.map(depot => Sorter { parcels_per_hour: depot.parcels_per_hour }),
    docks: List.filled_by(network.links.size, _ => Dock.new()),
    outcome: Outcome.new(network, detail),
  }
}

pub fn Depots.hand_in(edit self, hand_in: HandIn) {
  Batch { origin, destination, .. } = @network.batches[hand_in.batch]
  (step, link) = @routes.start(origin, destination)
  for number in hand_in.first_parcel..hand_in.first_parcel + hand_in.count {
    parcel = Parcel { number: u32(number), step, destination: u32(destination), warm: 0 }
    @receive(origin, hand_in.minute, parcel, link)
  }
}

pub fn Depots.unload(edit self, truck: Truck, parcels: [Parcel]) {
  depot = @network.links[truck.link].to
  arrives = truck.arrives()
  for parcel in parcels {
    @receive(depot, arrives, parcel, @routes.link_at(parcel.step, parcel.destination))
  }
}

inline fn Depots.receive(edit self, depot: Size, arrived: Int, parcel: Parcel, link: u32) {
  sorted = @sorters[depot].sort(arrived)
  @outcome.warm_at_depot[depot] += sorted - arrived
  warmer = Parcel { ..parcel, warm: parcel.warm + (sorted - arrived) }
  waiting = Waiting { parcel: warmer, arrived: u32(arrived), sorted }
  if parcel.destination != depot {
    @docks[link].add(waiting)
  } else {
    @finish(depot, waiting, :delivered, sorted)
  }
}

// Returns the parcels that leave on the truck, with their warm minutes as of its arrival.
pub fn Depots.load(edit self, truck: Truck) -> List<Parcel> {
  depot = @network.links[truck.link].from
  is_chilled = @network.depots[depot].is_chilled
  warm_ride = if truck.is_chilled { 0 } else { truck.travel }
  ready = @docks[truck.link].ready(truck.departs, truck.capacity)
  var parcels = List<Parcel>(), warm_waits = 0
  parcels.reserve(ready.size)
  for waiting in ready {
    warm_wait = if is_chilled { 0 } else { truck.departs - waiting.sorted }
    warm = waiting.parcel.warm + warm_wait
    warm_waits += warm_wait
    if @detail is :histories {
      @outcome.stops.push(stop_of(waiting, depot, :departed, truck.departs, warm))
    }

    parcels.push(Parcel { ..waiting.parcel, step: waiting.parcel.step + 1, warm: warm + warm_ride })
  }

  @docks[truck.link].remove_first(parcels.size)
  @outcome.warm_at_depot[depot] += warm_waits
  @outcome.warm_on_trucks += parcels.size * warm_ride
  parcels
}

// Call this after the last event. Parcels that are still waiting are stranded.
pub fn Depots.close(take self) -> Outcome {
  end = @network.end_of_schedule()
  for link in 0..@docks.size {
    depot = @network.links[link].from
    dock = replace(edit @docks[link], Dock.new())
    for waiting in dock.waiting() { @finish(depot, waiting, :stranded, max(end, waiting.sorted)) }
  }

  take @outcome
}

inline fn Depots.finish(edit self, depot: Size, waiting: Waiting, ending: Ending, minute: Int) {
  warm_wait = if @network.depots[depot].is_chilled { 0 } else { minute - waiting.sorted }
  warm = waiting.parcel.warm + warm_wait
  @outcome.warm_at_depot[depot] += warm_wait
  finish = Finish { parcel: waiting.parcel.number, depot: u32(depot), ending, minute, warm }
  @outcome.summary.add(finish)
  if @detail is not :summary(_) { @outcome.finishes.push(finish) }

  if @detail is :histories {
    @outcome.stops.push(stop_of(waiting, depot, ending, minute, warm))
  }
}

fn stop_of(waiting: Waiting, depot: Size, ending: Ending, ended: Int, warm: Int) -> Stop {
  Stop {
    parcel: waiting.parcel.number,
    depot: u32(depot),
    arrived: waiting.arrived,
    sorted: waiting.sorted,
    ending,
    ended,
    warm,
  }
}
