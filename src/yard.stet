// The lots that have been given a truck on timetable routes, and have yet to join its lane.
//
// A lane is a queue. But a lot that was left behind may get a later truck of a service than a lot
// that's sorted after it. So lots wait here until no other can be given their truck or an earlier
// one.
import ./dock { Truck }
import ./lanes { Lanes }
import ./lot { Lot }
import ./network { Service }

// `ticket` counts the lots that came before it.
data Waiting { departs: u32, lane: u32, ticket: Int, lot: Lot }

fn goes_before(a: Waiting, b: Waiting) -> Bool { (a.departs, a.ticket) < (b.departs, b.ticket) }

pub type Yard {
  // The service of each lane that's filled from here.
  pub readonly services: List<Service?>,
  // The lots of the trucks that leave by this minute are in their lanes.
  pub readonly clock: Int = 0,
  waiting: Heap<Waiting> = Heap(),
  tickets: Int = 0,
}

pub fn Yard.new(take services: List<Service?>) -> Yard { Yard { services } }

pub fn Yard.is_empty(self) -> Bool { @waiting.is_empty() }

pub fn Yard.fills(self, lane: Size) -> Bool { @services.get(lane) is some(some(_)) }

// Returns none unless it's on the timetable of a lane that's filled from here.
pub inline fn Yard.truck(self, lane: Size, departs: u32) -> Truck? {
  service = try @services[lane]
  if not service.departures.includes(departs) { return none }
  Truck { ..Truck.first_of(service, lane), departs }
}

pub fn Yard.add(edit self, truck: Truck, lot: Lot) {
  @waiting.push(
    Waiting { departs: truck.departs, lane: truck.lane, ticket: @tickets, lot },
    goes_before,
  )
  @tickets += 1
}

// Moves the lots of the trucks that leave by that minute to their lanes.
pub fn Yard.release(edit self, minute: Int, edit lanes: Lanes) {
  require minute >= @clock

  while @waiting.peek() is some(next) and next.departs <= minute {
    lanes.all[next.lane].add(next.lot)
    @waiting.pop(goes_before)
  }

  @clock = minute
}
