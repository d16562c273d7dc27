// The lots that have been given a truck, and have yet to be unloaded.
//
// Each service has a lane. Its trucks all take the same time, so a lane is a queue.
import ./counts { Counts }
import ./lot { Lot }
import ./network { Network, Times }
import ./routes { Routes }

// `last_minute` is when the service's last truck arrives.
pub data Lane { lots: Deque<Lot>, to: u32, last_minute: u32 }

pub type Lanes {
  // Those that lead to the group's own depots come first, in the order that trucks are unloaded if
  // they arrive together. The others lead away.
  pub all: List<Lane>,
  pub readonly services: List<Size>,
  pub readonly arrival_times: List<Times>,
  lane_by_service: Counts,
}

pub fn Lanes.new(network: Network, routes: Routes, is_own: [Bool]) -> Lanes {
  var inward = List<Size>(), outward = List<Size>()
  for number, service in network.services {
    if routes.parcels_per_link[service.link] == 0 { continue }
    link = network.links[service.link]
    if is_own[link.to] { inward.push(number) } else if is_own[link.from] { outward.push(number) }
  }

  // Of two trucks that arrive together, the slower one left first.
  inward.sort_by_int(number => -network.services[number].travel)
  services = inward + outward
  var lane_by_service = Counts.new()
  for lane, number in services { lane_by_service.add(number, lane) }

  all = services.map(number => {
    service = network.services[number]
    to = u32(network.links[service.link].to)
    Lane { lots: Deque(), to, last_minute: u32(service.arrivals().last()) }
  })

  arrival_times = inward.map(number => network.services[number].arrivals())
  Lanes { all, services, arrival_times, lane_by_service }
}

pub inline fn Lanes.of_service(self, service: Size) -> edit Lane {
  @all[@lane_by_service.get(service)]
}

// Takes the next lot of the truck that arrives at that minute.
pub inline fn Lane.take_due(edit self, minute: u32) -> Lot? {
  if @lots.first() is some(lot) and lot.arrives == minute { return @lots.pop_front() }

  // A timetable that's written out has a lane for every truck, so don't keep their storage.
  if minute == @last_minute { @close() }
  none
}

fn Lane.close(edit self) {
  // One that was put here after its truck had been unloaded would hold up all that followed it.
  if not @lots.is_empty() { panic("a lot missed its truck's arrival") }
  @lots = Deque()
}
