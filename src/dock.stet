// Finds the truck that takes a parcel over one link.
//
// One sorter feeds a dock, so parcels reach it in order of time, and none goes ahead of an earlier
// one. So a parcel can be given its truck as soon as it reaches the depot, and departures needn't
// be events. A truck that takes nothing costs nothing.
import ./network { Service }

// One of a service's trucks, with what's needed to find the later ones.
pub data Truck {
  departs: u32,
  interval: u32,
  last_departs: u32,
  travel: u32,
  capacity: u32,
  warm_ride: u32,
  exit: u32,
  lane: u32,
}

pub fn Truck.first_of(service: Service, lane: Size) -> Truck {
  Truck {
    departs: service.departures.first,
    interval: service.departures.interval,
    last_departs: u32(service.departures.last()),
    travel: u32(service.travel),
    capacity: u32(service.capacity),
    warm_ride: service.warm_ride(),
    exit: u32(service.exit),
    lane: u32(lane),
  }
}

pub inline fn Truck.arrives(self) -> u32 { @departs + @travel }

// This stands in for the truck that's being filled, when there isn't one.
const no_truck = Truck {
  departs: 0,
  interval: 1,
  last_departs: 0,
  travel: 0,
  capacity: 0,
  warm_ride: 0,
  exit: 0,
  lane: 0,
}

pub type Dock {
  // The truck that's being filled.
  pub readonly truck: Truck = no_truck,
  pub readonly room: u32 = 0,
  // After that truck and up to this minute, only its own service leaves.
  alone_until: u32 = 0,
  // The next truck of each other service.
  others: Heap<Truck> = Heap(),
}

fn leaves_before(a: Truck, b: Truck) -> Bool { (a.departs, a.exit) < (b.departs, b.exit) }

pub fn Dock.new() -> Dock { Dock {} }

pub fn Dock.add_service(edit self, first: Truck) { @others.push(first, leaves_before) }

// Moves on to the first truck with room for a parcel that's sorted at that minute. Returns false if
// there's none left.
pub inline fn Dock.find_truck(edit self, sorted: Int) -> Bool {
  // Whether the same truck will do is too hard to predict for a branch.
  is_done = (@room == 0) | (@truck.departs < sorted)
  departs = @truck.departs + if is_done { @truck.interval } else { 0 }
  if departs < sorted or departs > @alone_until { return @skip_trucks(sorted) }
  @room = if is_done { @truck.capacity } else { @room }
  @truck.departs = departs
  true
}

fn Dock.skip_trucks(edit self, sorted: Int) -> Bool {
  if sorted > @alone_until { return @change_service(sorted) }
  departs = @truck.departure_from(max(u32(sorted), @truck.departs + 1))
  if departs > @alone_until { return @change_service(sorted) }
  @truck.departs = departs
  @room = @truck.capacity
  true
}

pub inline fn Dock.fill(edit self, count: u32) { @room -= count }

fn Dock.change_service(edit self, sorted: Int) -> Bool {
  @requeue(@truck, max(sorted, @truck.departs + 1))
  while @others.pop(leaves_before) is some(truck) {
    if truck.departs < sorted {
      @requeue(truck, sorted)
      continue
    }

    @truck = truck
    @room = truck.capacity
    next_other: Int = @others.peek()?.departs else u32.max_value()
    @alone_until = u32(max(min(truck.last_departs, next_other - 1), truck.departs))
    return true
  }

  (@truck, @room, @alone_until) = (no_truck, 0, 0)
  false
}

// Keeps the service's first truck that leaves at or after `minute`, if it has one.
fn Dock.requeue(edit self, truck: Truck, minute: Int) {
  if minute > truck.last_departs { return }
  @others.push(Truck { ..truck, departs: truck.departure_from(u32(minute)) }, leaves_before)
}

inline fn Truck.departure_from(self, minute: u32) -> u32 {
  @departs + (minute - @departs + @interval - 1) / @interval * @interval
}
