// Chooses trucks on timetable routes, by comparing all of a depot's departures each time.
import ./schedule { Network }

pub type Journeys {
  network: read Network,
  trucks_by_depot: List<List<Size>>,
  // For each destination, the arrival and the count of trucks of the best journey that each truck
  // starts.
  best: Map<Size, List<(Int, Int)?>> = Map(),
}

pub fn Journeys.new(network: Network) -> Journeys {
  from network

  var trucks_by_depot = List.filled(network.depots.size, List<Size>())
  for index, truck in network.trucks { trucks_by_depot[network.links[truck.link].from].push(index) }
  Journeys { network, trucks_by_depot }
}

// The first truck of the best journey that leaves in that minute or later.
pub fn Journeys.choose(
  edit self,
  depot: Size,
  destination: Size,
  minute: Int,
  refusals: [Size],
) -> Size? {
  if not @best.has(destination) { @best[destination] = @best_to(destination) }
  best = @best.get(destination) else panic("it has just been worked out")

  // Trucks are in order of departure, and then in the order of the file.
  @trucks_by_depot[depot]
    .filter(index => @network.trucks[index].departs >= minute and not refusals.has(index))
    .filter_map(index => (try best[index], index))
    .min()?.1
}

fn Journeys.best_to(self, destination: Size) -> List<(Int, Int)?> {
  var best = List<(Int, Int)?>.filled(@network.trucks.size, none)
  for index, truck in reverse @network.trucks {
    depot = @network.links[truck.link].to
    ready = truck.arrives() + @network.depots[depot].transfer
    connections = @trucks_by_depot[depot].filter(next => @network.trucks[next].departs >= ready)
    if depot == destination {
      best[index] = (truck.arrives(), 1)
    } else if connections.filter_map(next => best[next]).min() is some((arrives, count)) {
      best[index] = (arrives, count + 1)
    }
  }

  best
}
