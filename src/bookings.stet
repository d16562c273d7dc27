// Finds a parcel's truck on timetable routes, and keeps count of the room on each.
//
// Room goes to parcels in the order that they were sorted, and one that's left behind keeps its
// turn. So nothing that comes later can change a parcel's truck, and as at a dock, it can be given
// one as soon as it reaches the depot.
//
// Proved: no truck is booked for more parcels than it holds.
// Only tested: that a lot rides the truck that was booked for it.
import ./choices { ChoiceCursor }
import ./journeys { Journeys }
import ./network { Network }

// A truck with room. `position` is its place among the depot's departures.
pub data Offer { service: u32, departs: u32, position: u32, room: u32 }

// There's no offer for a parcel that's stranded. `full_link` is that of its first choice, if that
// was full.
pub data Answer { offer: Offer? = none, full_link: Size? = none }

// How far the parcels for one destination have got through a depot's choices. Neither cursor goes
// back, so a long run of full trucks is passed only once.
data Bookmarks {
  first_to_leave: ChoiceCursor = ChoiceCursor.new(),
  first_with_room: ChoiceCursor = ChoiceCursor.new(),
}

pub type Bookings {
  network: read Network,
  journeys: read Journeys,
  // How many parcels each of a depot's departures has been given.
  loads: List<List<u32>>,
  // By depot and destination.
  bookmarks: Map<(u32, u32), Bookmarks> = Map(),
}
  // No truck is given more than it holds.
  claim every depot, counts in @loads {
    every position, count in counts { count <= capacity(@network, @journeys, depot, position) }
  }

spec fn capacity(network: Network, journeys: Journeys, depot: Int, position: Int) -> Int {
  trip = journeys.trip_at(depot, position) else return 0
  network.services.get(trip.service)?.capacity else 0
}

pub spec fn Bookings.load_of(self, depot: Int, position: Int) -> Int {
  counts = @loads.get(depot) else return 0
  counts.get(position) else 0
}

pub spec fn Bookings.room_on(self, depot: Int, position: Int) -> Int {
  capacity(@network, @journeys, depot, position) - @load_of(depot, position)
}

// Whether the offer has the service, the time and the room of the truck at its position.
pub spec fn Bookings.is_true(self, depot: Int, offer: Offer) -> Bool {
  @journeys.trip_at(depot, offer.position) is some(trip)
    and (offer.service, offer.departs) == (trip.service, trip.departs)
    and offer.room == @room_on(depot, offer.position)
}

// Only the depots that `is_own` marks can book.
pub fn Bookings.new(network: Network, journeys: Journeys, is_own: [Bool]) -> Bookings {
  from network, journeys

  loads = List.filled_by(is_own.size, depot => {
    List<u32>.filled(if is_own[depot] { journeys.departure_count(depot) } else { 0 }, 0)
  })

  Bookings { network, journeys, loads }
}

// Chooses for the depot's next parcel, which is sorted in that minute.
pub fn Bookings.choose(edit self, depot: u32, destination: u32, sorted: Int) -> Answer {
  claim if result.offer is some(offer) {
    @is_true(depot, offer) and offer.departs >= sorted and offer.room > 0
  }

  claim @loads == old @loads

  choices = @journeys.choices_at(depot, destination) else return Answer {}
  var bookmarks = @bookmarks.get((depot, destination)) else Bookmarks {}
  first = choices.seek(edit bookmarks.first_to_leave, at => @offer(depot, at).departs >= sorted)
  found = choices.seek(edit bookmarks.first_with_room, at => {
    offer = @offer(depot, at)
    offer.departs >= sorted and offer.room > 0
  })

  @bookmarks[(depot, destination)] = bookmarks
  var answer = Answer { offer: found.map(at => @offer(depot, at)) }
  if first is some(at) and first != found {
    answer.full_link = @network.services[@offer(depot, at).service].link
  }

  answer
}

inline fn Bookings.offer(self, depot: u32, position: u32) -> Offer {
  trip = @journeys.departure(depot, position)
  room = u32(@network.services[trip.service].capacity) - @loads[depot][position]
  Offer { service: trip.service, departs: trip.departs, position, room }
}

pub inline fn Bookings.fill(edit self, depot: u32, position: u32, count: u32) {
  proved require count <= @room_on(depot, position)
  claim every other: Size {
    every at: Size {
      @load_of(other, at)
        == (old self).load_of(other, at) + if other == depot and at == position { count } else { 0 }
    }
  }

  @loads[depot][position] += count
}
