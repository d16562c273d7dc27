// Gives parcels their trucks on timetable routes. The bookings find the best truck with room, and
// the lot then waits in the yard until it can join that truck's lane in order.
import ./bookings { Answer, Bookings, Offer }
import ./dispatcher { Dispatcher, Space }
import ./dock { Truck }
import ./journeys { Journeys }
import ./lanes { Lanes }
import ./lot { Lot }
import ./network { Network, Service }
import ./yard { Yard }

pub type TimetableDispatcher {
  bookings: Bookings,
  // The caller begins each minute here, and then releases the lots whose trucks have left.
  pub yard: Yard,
  // What the bookings said to the last choice.
  answer: Answer = Answer {},
  // For each link, how often a parcel's first choice was one of its trucks, and that was full.
  pub readonly left_behind: List<Int>,
}

pub fn TimetableDispatcher.new(
  network: Network,
  journeys: Journeys,
  is_own: [Bool],
  lanes: Lanes,
) -> TimetableDispatcher {
  from network, journeys
  proved require lanes.is_fresh(network)
  claim result.yard.feeds(lanes) and result.yard.is_empty()

  own_services: List<Service?> = lanes.services.map(number => {
    service = network.services[number]
    if is_own[network.links[service.link].from] { some(service) } else { none }
  })

  TimetableDispatcher {
    bookings: Bookings.new(network, journeys, is_own),
    yard: Yard.new(own_services),
    left_behind: List.filled(network.links.size, 0),
  }
}

// A journey is chosen afresh at each depot, so this is all that matters of a parcel.
pub data Errand { depot: u32, destination: u32 }

// A lot's steps count from 0, since there's no route to find by them.
pub TimetableDispatcher is Dispatcher {
  Course = Errand

  spec fn is_ready(self, lanes: Lanes, minute: Int) -> Bool {
    @yard.feeds(lanes) and @yard.clock == minute
  }

  inline fn start(self, origin: u32, destination: u32) -> (u32, Errand) {
    (0, Errand { depot: origin, destination })
  }

  inline fn course_at(self, depot: u32, lot: Lot) -> Errand {
    Errand { depot, destination: lot.destination }
  }

  inline fn depth(self, step: u32) -> u32 { step }

  fn choose(edit self, errand: Errand, sorted: Int, lanes: Lanes) -> Space? {
    claim identical(@yard, old @yard)
    claim if result is some(space) {
      @yard.serves(space.truck)
        and sorted <= space.good_until <= space.truck.departs
        and space.room > 0
        and @has_room(errand.depot, space.room)
    }

    @answer = @bookings.choose(errand.depot, errand.destination, sorted)
    Offer { service, departs, room, .. } = try @answer.offer
    lane = lanes.number_of(service)
    truck = @yard.truck(lane, departs) else panic("a chosen truck has no lane")
    if lanes.services[lane] != service { panic("a chosen truck has no lane") }

    // Those that are sorted in a later minute may have another first choice than the full one.
    Space { truck, room, good_until: if @answer.full_link is none { departs } else { u32(sorted) } }
  }

  spec fn can_load(self, errand: Errand, truck: Truck, lot: Lot, _lanes: Lanes) -> Bool {
    @yard.serves(truck) and truck.departs > @yard.clock and @has_room(errand.depot, lot.count)
  }

  inline fn load(edit self, errand: Errand, truck: Truck, lot: Lot, edit _lanes: Lanes) {
    offer = @answer.offer else panic("a truck has just been chosen")
    @bookings.fill(errand.depot, offer.position, lot.count)
    @yard.add(truck, lot)
    @count_left_behind(lot.count)
  }

  inline fn strand(edit self, count: u32) { @count_left_behind(count) }
}

// Whether the truck that was chosen last can take that many more parcels.
spec fn TimetableDispatcher.has_room(self, depot: Int, count: Int) -> Bool {
  @answer.offer is some(offer) and count <= @bookings.room_on(depot, offer.position)
}

inline fn TimetableDispatcher.count_left_behind(edit self, count: u32) {
  if @answer.full_link is some(link) { @left_behind[link] += count }
}
