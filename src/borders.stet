// Where a group meets the others, as a run begins: the promise that it starts with from each of
// them, and the neighbors that it sends trucks to.
import ./crossings { before_start, is_earliest, is_to_come, names_last_to_leave }
import ./grouping { Grouping }
import ./lanes { Lanes }
import ./neighbor { Neighbor }
import ./network { Network, Service, end_of_time }
import ./outbox { Promise, final_promise }
import ./routes { Routes }

// Whether the service can carry parcels from the one group to the other. A link that's on no
// parcel's route has no lanes, so it holds nobody back.
spec fn crosses(
  network: Network,
  routes: Routes,
  grouping: Grouping,
  service: Service,
  sender: Int,
  receiver: Int,
) -> Bool {
  sender != receiver
    and routes.uses(service.link)
    and network.links.get(service.link) is some(link)
    and grouping.group_of.get(link.from) is some(from)
    and from == sender
    and grouping.group_of.get(link.to) is some(to)
    and to == receiver
}

pub spec fn services_between(
  network: Network,
  routes: Routes,
  grouping: Grouping,
  sender: Int,
  receiver: Int,
) -> [Service] {
  opaque

  claim every service: Service {
    result.has(service)
      == (network.services.has(service)
        and crosses(network, routes, grouping, service, sender, receiver))
  }

  network.services.filter(service => crosses(network, routes, grouping, service, sender, receiver))
}

// Whether `lanes` has just the services that can carry parcels to or from the group.
pub spec fn has_crossings(
  lanes: Lanes,
  network: Network,
  routes: Routes,
  grouping: Grouping,
  number: Size,
) -> Bool {
  lanes.is_for(network, routes, grouping.group_of.map(group => group == number))
}

// The first promises are never sent, since both sides have the schedule.
pub fn first_promises(
  network: Network,
  routes: Routes,
  grouping: Grouping,
  number: Size,
  lanes: Lanes,
) -> List<Promise> {
  proved require has_crossings(lanes, network, routes, grouping, number)
  claim result.size == grouping.names.size
  claim every sender, promise in result {
    is_earliest(
      services_between(network, routes, grouping, sender, number),
      before_start,
      promise.minute,
    )
  }

  claim every sender, promise in result {
    names_last_to_leave(
      services_between(network, routes, grouping, sender, number),
      before_start,
      promise,
    )
  }

  // Of the trucks that arrive first, the quickest is the last to leave.
  var promises = List.filled(grouping.names.size, final_promise)
  var travels = List.filled(grouping.names.size, 0)
  for lane, index in lanes.services {
    invariant every sender, promise in promises {
      every service in lanes.timetable[..lane] {
        if crosses(network, routes, grouping, service, sender, number) {
          promise.minute < service.departures.first + service.travel
            or (promise.minute == service.departures.first + service.travel
              and travels[sender] <= service.travel)
        }
      }
    }

    invariant every sender, promise in promises {
      promise.minute == end_of_time or any service in lanes.timetable {
        crosses(network, routes, grouping, service, sender, number)
          and promise.minute == service.departures.first + service.travel
          and promise.link == service.link
          and travels[sender] == service.travel
      }
    }

    Service { link, departures, travel, .. } = network.services[index]
    sender = grouping.group_of[network.links[link].from]
    is_inward = sender != number and grouping.group_of[network.links[link].to] == number
    arrives = departures.first + travel
    if is_inward and (arrives, travel) < (promises[sender].minute, travels[sender]) {
      promises[sender] = Promise { minute: arrives, link }
      travels[sender] = travel
    }
  }

  // The lanes have every service that crosses, and a service's first truck is still to come.
  prove every sender in 0..promises.size {
    every service in services_between(network, routes, grouping, sender, number) {
      lanes.timetable.has(service)
        and is_to_come(service, before_start, service.departures.first + service.travel)
    }
  }

  promises
}

pub fn find_neighbors(
  network: Network,
  routes: Routes,
  grouping: Grouping,
  number: Size,
  lanes: Lanes,
) -> List<Neighbor> {
  proved require has_crossings(lanes, network, routes, grouping, number), lanes.is_fresh(network)
  claim every neighbor in result { neighbor.keeps_up(lanes, 0) }
  claim every neighbor in result {
    neighbor.crossings.clock == before_start
      and neighbor.covers(services_between(network, routes, grouping, number, neighbor.number))
  }

  claim every receiver in 0..grouping.names.size {
    services_between(network, routes, grouping, number, receiver).is_empty()
      or any neighbor in result { neighbor.number == receiver }
  }

  var lanes_to = List.filled(grouping.names.size, List<Size>())
  for lane, index in lanes.services {
    invariant every receiver, numbers in lanes_to {
      every other: Size {
        numbers.has(other)
          == (other < lane
            and crosses(network, routes, grouping, lanes.timetable[other], number, receiver))
      }
    }

    receiver = grouping.group_of[network.links[network.services[index].link].to]
    if receiver != number { lanes_to[receiver].push(lane) }
  }

  var neighbors = List<Neighbor>()
  for receiver, numbers in lanes_to {
    invariant every neighbor in neighbors { neighbor.keeps_up(lanes, 0) }
    invariant every neighbor in neighbors {
      neighbor.crossings.clock == before_start
        and neighbor.covers(services_between(network, routes, grouping, number, neighbor.number))
    }

    spec between = services_between(network, routes, grouping, number, receiver)
    prove every service in between {
      any lane in numbers { lanes.timetable[lane] == service }
    }

    prove every lane in numbers { between.has(lanes.timetable[lane]) }
    if numbers.is_empty() { continue }
    neighbors.push(Neighbor.new(number, receiver, network, lanes, numbers))
  }

  neighbors
}
