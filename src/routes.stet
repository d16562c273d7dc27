// Works out the links that parcels will take.
//
// A depot with only one link out, or only one in, leaves no choice there. So a route is a trunk
// between two hubs, with at most one such spur at each end, and only the trunks need a search.
//
// Timetable routes have `journeys` to go by. There the fixed ones only show which parcels have no
// route at all, and give an estimate of each depot's work.
import parallel
import ./number_table { NumberTable }
import ./journeys { Journeys }
import ./network { Network, Refusal }

pub const no_link = u32.max_value()

// A depot's spurs, and the hubs at their far ends. Where it has no spur, it's its own hub.
// `previous` is the depot that `hub_in` stands for.
data Spurs { link_out: u32, hub_out: u32, link_in: u32, hub_in: u32, previous: u32 }

// `of_depot` refers to a hub by its position in `depots`.
data Hubs { depots: List<Size>, of_depot: List<Spurs> }

// `depth` counts the steps before this one in its route.
data Step { link: u32, depth: u32 }

// All of the routes lie end to end in one list, so a parcel needs only its destination and a
// position in that list, its step. Taking a link adds one to the step. A route has a step for the
// spur out, one for each link of the trunk, one for the spur in and one for the delivery.
pub type Routes {
  hubs: Hubs,
  steps: List<Step>,
  first_step_by_trunk: NumberTable,
  // How many parcels are routed over each link, whether or not they get that far.
  pub readonly parcels_per_link: List<Int>,
  pub readonly parcels_per_origin: List<Int>,
  // Whether any parcel may take each link.
  used_links: List<Bool>,
  // Only timetable routes have these. A run asks just once, in `Dispatch.new`.
  pub readonly journeys: Journeys?,
}

// The list begins with a route that has no trunk, for parcels that need at most a spur in.
const spur_in_only = 1

// Returns a parcel's step at its origin, and the link that it leaves by unless it's to stay there.
pub inline fn Routes.start(self, origin: Size, destination: Size) -> (u32, u32) {
  trunk =
    @hubs.trunk(origin, destination) else return (spur_in_only, @hubs.of_depot[destination].link_in)

  step = u32(@first_step_by_trunk.get(trunk))
  link_out = @hubs.of_depot[origin].link_out
  if link_out == no_link { (step + 1, @link_at(step + 1, destination)) } else { (step, link_out) }
}

// The next link of a parcel that has left its origin, and isn't at its destination.
pub inline fn Routes.link_at(self, step: u32, destination: Size) -> u32 {
  (on_trunk, link_in) = (@steps[step].link, @hubs.of_depot[destination].link_in)
  if on_trunk == no_link { link_in } else { on_trunk }
}

// This goes up by one at each of a parcel's stops, though it needn't start at 0.
pub inline fn Routes.depth(self, step: u32) -> u32 { @steps[step].depth }

pub spec fn Routes.uses(self, link: Size) -> Bool { @used_links.get(link) == true }

pub fn Routes.is_used(self, link: Size) -> Bool {
  claim result == @uses(link)

  @used_links[link]
}

// Whether it has a choice of links both in and out.
pub fn Routes.is_junction(self, depot: Size) -> Bool {
  @hubs.of_depot[depot].link_in == no_link and @hubs.of_depot[depot].link_out == no_link
}

pub fn Routes.plan(network: Network) -> Routes {
  var links_into = List.filled(network.depots.size, List<Inbound>())
  for index, link in network.links {
    links_into[link.to].push(Inbound { link: index, from: link.from, travel: link.travel })
  }

  hubs = Hubs.find(network)
  demand = Demand.count(network, hubs)
  entries = demand.per_trunk.entries()
  by_last_hub = entries.chunks_by(((trunk, _)) => hubs.ends_of(trunk).1)
  paths = parallel
    .map(by_last_hub, trunks => {
      ways = find_ways(links_into, hubs.ends_of(trunks[0].0).1)
      trunks.map(((trunk, _)) => follow(network, ways, hubs.ends_of(trunk)))
    })
    .flatten()

  if paths.has(none) {
    broken = List.filled_by(paths.size, i => i).filter(i => paths[i] is none)
    fail no_route(network, hubs, Set.of(broken.map(i => entries[i].0)))
  }

  var routes = Routes {
    steps: [],
    first_step_by_trunk: NumberTable.new(hubs.trunk_count()),
    parcels_per_link: demand.per_spur(network, hubs),
    parcels_per_origin: demand.per_depot.map(flow => flow.sent + flow.sent_without_trunk),
    used_links: [],
    journeys: if network.routing is :timetable { Journeys.plan(network) } else { none },
    hubs,
  }

  routes.add_steps([])
  for index, (trunk, parcels) in entries {
    links = paths[index] else panic("every trunk has a path")
    routes.first_step_by_trunk.put(trunk, routes.steps.size)
    routes.add_steps(links)
    for link in links { routes.parcels_per_link[link] += parcels }
  }

  routes.used_links = if routes.journeys is some(journeys) {
    journeys.is_used
  } else {
    routes.parcels_per_link.map(parcels => parcels != 0)
  }

  routes
}

fn Routes.add_steps(edit self, trunk: [u32]) {
  for depth, link in [no_link].list() + trunk + [no_link, no_link] {
    @steps.push(Step { link, depth: u32(depth) })
  }
}

fn Hubs.find(network: Network) -> Hubs {
  var links_out = List.filled(network.depots.size, List<Size>()), links_in = copy links_out
  for index, link in network.links {
    if link.from == link.to { continue }
    links_out[link.from].push(index)
    links_in[link.to].push(index)
  }

  var numbers = Map<Size, Size>(), of_depot = List<Spurs>()
  for depot in 0..network.depots.size {
    (link_out, next) = if links_out[depot] is [only] {
      (u32(only), network.links[only].to)
    } else {
      (no_link, depot)
    }

    (link_in, previous) = if links_in[depot] is [only] {
      (u32(only), network.links[only].from)
    } else {
      (no_link, depot)
    }

    hub_out = u32(numbers.get_or_insert(next, numbers.size))
    hub_in = u32(numbers.get_or_insert(previous, numbers.size))
    of_depot.push(Spurs { link_out, hub_out, link_in, hub_in, previous: u32(previous) })
  }

  Hubs { depots: numbers.keys(), of_depot }
}

// Gives a number to the pair of hubs that a route passes. Returns none if the origin is the
// destination, or the hub of its spur in.
inline fn Hubs.trunk(self, origin: Size, destination: Size) -> Size? {
  Spurs { hub_in, previous, .. } = @of_depot[destination]
  if origin == destination or origin == previous { return none }
  Int(hub_in) * @depots.size + @of_depot[origin].hub_out
}

fn Hubs.trunk_count(self) -> Size { @depots.size * @depots.size }

// The depots where a trunk begins and ends.
fn Hubs.ends_of(self, trunk: Size) -> (Size, Size) {
  (@depots[trunk % @depots.size], @depots[trunk / @depots.size])
}

// Counts of parcels. `received` leaves out those that start where they end.
data Flow { sent: Int = 0, sent_without_trunk: Int = 0, received: Int = 0 }
data Demand { per_trunk: NumberTable, per_depot: List<Flow> }

fn Demand.count(network: Network, hubs: Hubs) -> Demand {
  nothing = Demand {
    per_trunk: NumberTable.new(hubs.trunk_count()),
    per_depot: List.filled(network.depots.size, Flow {}),
  }

  parallel.fold(
    network.orders.size,
    16,
    nothing,
    (edit demand, index) => {
      piece = network.orders[index]
      for single in piece.singles {
        demand.add(hubs, single.origin, single.destination, single.count())
      }

      for order in piece.wide_orders() {
        demand.add(hubs, order.origin, order.destination, order.total())
      }
    },
    (edit demand, take other) => demand.merge(other),
  )
}

inline fn Demand.add(edit self, hubs: Hubs, origin: Size, destination: Size, parcels: Int) {
  if origin != destination { @per_depot[destination].received += parcels }
  if hubs.trunk(origin, destination) is some(trunk) {
    @per_depot[origin].sent += parcels
    @per_trunk.add(trunk, parcels)
  } else {
    @per_depot[origin].sent_without_trunk += parcels
  }
}

fn Demand.merge(edit self, other: Demand) {
  @per_trunk.add_all(other.per_trunk)
  for depot, flow in other.per_depot {
    @per_depot[depot].sent += flow.sent
    @per_depot[depot].sent_without_trunk += flow.sent_without_trunk
    @per_depot[depot].received += flow.received
  }
}

// The parcels that take each link as a spur.
fn Demand.per_spur(self, network: Network, hubs: Hubs) -> List<Int> {
  var counts = List.filled(network.links.size, 0)
  for depot, spurs in hubs.of_depot {
    if spurs.link_out != no_link { counts[spurs.link_out] += @per_depot[depot].sent }
    if spurs.link_in != no_link { counts[spurs.link_in] += @per_depot[depot].received }
  }

  counts
}

// Names the first line that needs a broken trunk, of those with the first such destination.
fn no_route(network: Network, hubs: Hubs, broken: Set<Size>) -> Refusal {
  stuck = network.orders.flat_map(piece => {
    List.filled_by(piece.line_count(), line => piece.order(line)).filter(order => {
      hubs.trunk(order.origin, order.destination) is some(trunk) and broken.has(trunk)
    })
  })

  first = stuck.min_by(order => order.destination) else panic("some order needs each trunk")
  batch = network.batch_of(first.first_parcel)
  Refusal {
    message: "parcels `{batch.name}` have no route from {network.depots[batch.order.origin].name} "
      + "to {network.depots[batch.order.destination].name}",
  }
}

// Returns the links from one depot to another, which is the one that `ways` leads to.
fn follow(network: Network, ways: [Way?], ends: (Size, Size)) -> List<u32>? {
  var links = List<u32>(), depot = ends.0
  while depot != ends.1 {
    link = (try ways[depot]).next_link
    links.push(u32(link))
    depot = network.links[link].to
  }

  links
}

data Inbound { link: Size, from: Size, travel: Int }

// The best way that's known from a depot to the destination.
data Way { travel: Int, link_count: Int, next_link: Size, depot: Size }

fn is_better(a: Way, b: Way) -> Bool {
  (a.travel, a.link_count, a.next_link) < (b.travel, b.link_count, b.next_link)
}

// Dijkstra's search, backward from the destination.
fn find_ways(links_into: [List<Inbound>], destination: Size) -> List<Way?> {
  start = Way { travel: 0, link_count: 0, next_link: 0, depot: destination }
  var ways = List<Way?>.filled(links_into.size, none), frontier = Heap<Way>()
  ways[destination] = start
  frontier.push(start, is_better)
  while frontier.pop(is_better) is some(way) {
    if ways[way.depot] != way { continue }
    for inbound in links_into[way.depot] {
      longer = Way {
        travel: way.travel + inbound.travel,
        link_count: way.link_count + 1,
        next_link: inbound.link,
        depot: inbound.from,
      }

      if ways[inbound.from] is some(known) and not is_better(longer, known) { continue }
      ways[inbound.from] = longer
      frontier.push(longer, is_better)
    }
  }

  ways
}
