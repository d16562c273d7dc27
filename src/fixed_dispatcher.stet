// Gives parcels their trucks on fixed routes. The route gives the next link, and that link's dock
// gives the first truck with room. A dock never goes back, so a lot can join its lane at once.
import ./dispatcher { Dispatcher, Space }
import ./dock { Dock, Truck }
import ./lanes { Lanes }
import ./lot { Lot }
import ./network { Network }
import ./routes { Routes }

pub type FixedDispatcher {
  routes: read Routes,
  // One for each link. Those that leave other groups' depots have no trucks.
  docks: List<Dock>,
}

// Each dock fills its own services' lanes, which have no lot on a later truck than the dock's.
pub spec fn FixedDispatcher.feeds(self, lanes: Lanes) -> Bool {
  (every link, dock in @docks { dock.link == link and dock.timetable == lanes.timetable })
    and lanes.all.size == lanes.timetable.size
    and every number, service in lanes.timetable {
      @docks.get(service.link) is some(dock)
        and (dock.is_spent() or lanes.all[number].latest <= dock.truck.departs + service.travel)
    }
}

pub fn FixedDispatcher.new(
  network: Network,
  routes: Routes,
  is_own: [Bool],
  lanes: Lanes,
) -> FixedDispatcher {
  from routes
  proved require lanes.is_fresh(network)
  claim result.feeds(lanes)

  var docks = List.filled_by(network.links.size, link => Dock.new(link, lanes.timetable))
  for lane, number in lanes.services {
    service = network.services[number]
    if is_own[network.links[service.link].from] {
      docks[service.link].add_service(Truck.first_of(service, lane))
    }
  }

  FixedDispatcher { routes, docks }
}

pub inline fn FixedDispatcher.fills(self, lanes: Lanes, number: Size) -> Bool {
  not @docks[lanes.all[number].link].is_spent()
}

// A course is a link. A lot starts at its route's place in Routes, so its step leads to its next
// link.
pub FixedDispatcher is Dispatcher {
  Course = u32

  spec fn is_ready(self, lanes: Lanes, _minute: Int) -> Bool { @feeds(lanes) }

  inline fn start(self, origin: u32, destination: u32) -> (u32, u32) {
    @routes.start(origin, destination)
  }

  inline fn course_at(self, _depot: u32, lot: Lot) -> u32 {
    @routes.link_at(lot.step, lot.destination)
  }

  inline fn depth(self, step: u32) -> u32 { @routes.depth(step) }

  inline fn choose(edit self, link: u32, sorted: Int, _lanes: Lanes) -> Space? {
    edit dock = @docks[link]
    if not dock.find_truck(sorted) { return none }
    Space { truck: dock.truck, room: dock.room, good_until: dock.truck.departs }
  }

  spec fn can_load(self, _link: u32, truck: Truck, lot: Lot, lanes: Lanes) -> Bool {
    lanes.all.get(truck.lane) is some(lane)
      and lot.arrives >= lane.latest
      and lane.has_truck(lot.arrives)
  }

  inline fn load(edit self, link: u32, truck: Truck, lot: Lot, edit lanes: Lanes) {
    @docks[link].fill(lot.count)
    lanes.all[truck.lane].add(lot)
  }

  inline fn strand(edit self, _count: u32) {}
}
