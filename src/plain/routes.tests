// Works out the links that each batch of parcels will take.
import ../network { Refusal }
import ./schedule { Network }

const end_of_route = u32.max_value()

// All of the routes lie end to end in one list, so a parcel needs only a position in that list, its
// step. Taking a link adds one to the step.
pub type Routes { links: List<u32>, first_steps: List<Size> }

pub fn Routes.first_step(self, batch: Size) -> Size { @first_steps[batch] }

// Returns none if the parcel is at its destination.
pub inline fn Routes.link_at(self, step: Size) -> Size? {
  link = @links[step]
  if link == end_of_route { none } else { link }
}

// How many parcels are routed over each link, whether or not they get that far.
pub fn Routes.parcels_per_link(self, network: Network) -> List<Int> {
  var counts = List.filled(network.links.size, 0)
  for index, batch in network.batches {
    @each_link(index, link => { counts[link] += batch.count })
  }

  counts
}

pub fn Routes.each_link(self, batch: Size, visit: fn(Size)) {
  var step = @first_step(batch)
  while @link_at(step) is some(link) {
    visit(link)
    step += 1
  }
}

pub fn Routes.plan(network: Network) -> Routes {
  var links_into = List.filled(network.depots.size, List<Inbound>())
  for index, link in network.links {
    links_into[link.to].push(Inbound { link: index, from: link.from, travel: link.travel })
  }

  var batches_for = List.filled(network.depots.size, List<Size>())
  for index, batch in network.batches { batches_for[batch.destination].push(index) }
  batches_for.retain(batches => not batches.is_empty())

  parts = batches_for.map(batches => plan_destination(network, links_into, batches))
  var routes = Routes { links: [], first_steps: List.filled(network.batches.size, 0) }
  for index, part in parts {
    for position, batch in batches_for[index] {
      routes.first_steps[batch] = routes.links.size + part.first_steps[position]
    }

    routes.links.extend(part.links)
  }

  routes
}

data Inbound { link: Size, from: Size, travel: Int }

// The best way that's known from a depot to the destination.
data Way { travel: Int, link_count: Int, next_link: Size, depot: Size }

fn is_better(a: Way, b: Way) -> Bool {
  (a.travel, a.link_count, a.next_link) < (b.travel, b.link_count, b.next_link)
}

// Returns the routes of batches that share a destination, in their order.
fn plan_destination(network: Network, links_into: [List<Inbound>], batches: [Size]) -> Routes {
  destination = network.batches[batches[0]].destination
  ways = find_ways(links_into, destination)
  var routes = Routes { links: [], first_steps: [] }
  for index in batches {
    batch = network.batches[index]
    routes.first_steps.push(routes.links.size)
    var depot = batch.origin
    while depot != destination {
      way = ways[depot] else fail Refusal {
        message: "parcels `{batch.name}` have no route from {network.depots[depot].name} "
          + "to {network.depots[destination].name}",
      }

      routes.links.push(u32(way.next_link))
      depot = network.links[way.next_link].to
    }

    routes.links.push(end_of_route)
  }

  routes
}

// Dijkstra's search, backward from the destination.
fn find_ways(links_into: [List<Inbound>], destination: Size) -> List<Way?> {
  start = Way { travel: 0, link_count: 0, next_link: end_of_route, depot: destination }
  var ways = List<Way?>.filled(links_into.size, none), frontier = Heap<Way>()
  ways[destination] = start
  frontier.push(start, is_better)
  while frontier.pop(is_better) is some(way) {
    if ways[way.depot] != way { continue }
    for inbound in links_into[way.depot] {
      longer = Way {
        travel: way.travel + inbound.travel,
        link_count: way.link_count + 1,
        next_link: inbound.link,
        depot: inbound.from,
      }

      if ways[inbound.from] is some(known) and not is_better(longer, known) { continue }
      ways[inbound.from] = longer
      frontier.push(longer, is_better)
    }
  }

  ways
}
