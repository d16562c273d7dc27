// The lots that have been given a truck on timetable routes, and have yet to join its lane.
//
// A lane is a queue. But a lot that was left behind may get a later truck of a service than a lot
// that's sorted after it. So lots wait here until no other can be given their truck or an earlier
// one.
//
// Only tested: that one truck's lots stay in order.
import ./dock { Truck }
import ./lanes { Lanes }
import ./lot { Lot }
import ./network { Service }

// `ticket` counts the lots that came before it.
data Waiting { departs: u32, lane: u32, ticket: Int, lot: Lot }

fn goes_before(a: Waiting, b: Waiting) -> Bool { (a.departs, a.ticket) < (b.departs, b.ticket) }

pub type Yard {
  // The service of each lane that's filled from here.
  pub readonly services: List<Service?>,
  // The lots of the trucks that leave by this minute are in their lanes.
  pub readonly clock: Int = 0,
  waiting: Heap<Waiting> = Heap(),
  tickets: Int = 0,
}
  claim are_waiting(@waiting.items(), @services, @clock)

// Whether each lot is for a truck that's on the timetable, and that leaves after that minute.
spec fn are_waiting(items: [Waiting], services: [Service?], minute: Int) -> Bool {
  is_heap(items, goes_before) and every item in items {
    item.departs > minute
      and item.lot.is_sound()
      and services.get(item.lane) is some(some(service))
      and service.departures.has(item.departs)
      and item.lot.arrives == item.departs + service.travel
  }
}

// Whether its lanes are those of its services, and have no lot on a truck that leaves after its
// clock.
pub spec fn Yard.feeds(self, lanes: Lanes) -> Bool {
  every number, own in @services {
    if own is some(service) {
      lanes.all.get(number) is some(lane)
        and lane.service == service
        and lane.latest <= @clock + service.travel
    }
  }
}

pub spec fn Yard.holds_only_after(self, minute: Int) -> Bool {
  every item in @waiting.items() { item.departs > minute }
}

pub spec fn Yard.serves(self, truck: Truck) -> Bool {
  @services.get(truck.lane) is some(some(service)) and truck.runs(service)
}

pub fn Yard.new(take services: List<Service?>) -> Yard { Yard { services } }

pub fn Yard.is_empty(self) -> Bool { @waiting.is_empty() }

pub fn Yard.fills(self, lane: Size) -> Bool { @services.get(lane) is some(some(_)) }

// Returns none unless it's on the timetable of a lane that's filled from here.
pub inline fn Yard.truck(self, lane: Size, departs: u32) -> Truck? {
  claim if result is some(truck) {
    @serves(truck) and truck.departs == departs and truck.lane == lane
  }

  service = try @services[lane]
  if not service.departures.includes(departs) { return none }
  Truck { ..Truck.first_of(service, lane), departs }
}

pub fn Yard.add(edit self, truck: Truck, lot: Lot) {
  proved require @serves(truck), truck.departs > @clock
  proved require lot.is_sound(), lot.arrives == truck.departs + truck.travel

  @waiting.push(
    Waiting { departs: truck.departs, lane: truck.lane, ticket: @tickets, lot },
    goes_before,
  )
  @tickets += 1
}

// Begins a minute. The clock is there already, unless it's the first.
pub inline fn Yard.begin(edit self, minute: Int) {
  require minute >= @clock
  proved require @is_empty() or minute == @clock

  @clock = minute
}

// Moves the lots of the trucks that leave by that minute to their lanes.
pub fn Yard.release(edit self, minute: Int, edit lanes: Lanes) {
  require minute >= @clock
  proved require lanes.is_sound(), @feeds(lanes)
  claim @clock == minute and @feeds(lanes) and @services == old @services
  claim lanes.is_sound() and lanes.has_same_plan(old lanes)
  claim every number in 0..lanes.all.size { lanes.kept_front(old lanes, number, old @clock) }

  while @waiting.peek() is some(next) and next.departs <= minute {
    invariant are_waiting(@waiting.items(), @services, @clock)
    invariant lanes.is_sound() and lanes.has_same_plan(old lanes)
    invariant every number in 0..lanes.all.size { lanes.kept_front(old lanes, number, @clock) }

    // No lot that's still here leaves before one that has joined a lane.
    invariant every number, own in @services {
      if own is some(service) {
        lanes.all.get(number) is some(lane)
          and lane.service == service
          and lane.latest <= minute + service.travel
          and every item in @waiting.items() { lane.latest <= item.departs + service.travel }
      }
    }

    lanes.all[next.lane].add(next.lot)
    @waiting.pop(goes_before)
  }

  @clock = minute
}
