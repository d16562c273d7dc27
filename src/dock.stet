// Finds the truck that takes a parcel over one link.
//
// One sorter feeds a dock, so parcels reach it in order of time, and none goes ahead of an earlier
// one. So a parcel can be given its truck as soon as it reaches the depot, and departures needn't
// be events. A truck that takes nothing costs nothing.
//
// Only tested: that a truck is given no more parcels than it holds.
import ./network { Service }

// One of a service's trucks, with what's needed to find the later ones.
pub data Truck {
  departs: u32,
  interval: u32,
  last_departs: u32,
  travel: u32,
  capacity: u32,
  warm_ride: u32,
  exit: u32,
  lane: u32,
}

// Whether it's one of the service's trucks.
pub spec fn Truck.runs(self, service: Service) -> Bool {
  service.departures.has(@departs)
    and @interval == service.departures.interval
    and @last_departs == service.departures.exact_last()
    and @travel == service.travel
    and @capacity == service.capacity
    and @warm_ride == (if service.is_chilled { 0 } else { service.travel })
    and @exit == service.exit
}

// `timetable` has each lane's service.
pub spec fn Truck.is_on(self, timetable: [Service], link: Int) -> Bool {
  @lane < timetable.size and timetable[@lane].link == link and @runs(timetable[@lane])
}

pub fn Truck.first_of(service: Service, lane: Size) -> Truck {
  claim result.runs(service) and result.lane == lane

  Truck {
    departs: service.departures.first,
    interval: service.departures.interval,
    last_departs: u32(service.departures.last()),
    travel: u32(service.travel),
    capacity: u32(service.capacity),
    warm_ride: service.warm_ride(),
    exit: u32(service.exit),
    lane: u32(lane),
  }
}

pub inline fn Truck.arrives(self) -> u32 { @departs + @travel }

// This stands in for the truck that's being filled, when there isn't one.
const no_truck = Truck {
  departs: 0,
  interval: 1,
  last_departs: 0,
  travel: 0,
  capacity: 0,
  warm_ride: 0,
  exit: 0,
  lane: 0,
}

pub type Dock {
  // The truck that's being filled.
  pub readonly truck: Truck = no_truck,
  pub readonly room: u32 = 0,
  // After that truck and up to this minute, only its own service leaves.
  alone_until: u32 = 0,
  // The next truck of each other service.
  others: Heap<Truck> = Heap(),
  // The dock serves one link, and the timetable has each lane's service.
  pub readonly link: ProofOnly<Size>,
  pub readonly timetable: ProofOnly<List<Service>>,
}
  claim if @truck == no_truck {
    @room == 0 and @alone_until == 0
  } else {
    @truck.is_on(@timetable, @link) and @truck.departs <= @alone_until <= @truck.last_departs
  }
  claim are_to_come(@others.items(), @timetable, @link, @alone_until)

spec fn are_to_come(trucks: [Truck], timetable: [Service], link: Int, minute: Int) -> Bool {
  is_heap(trucks, leaves_before)
    and every truck in trucks { truck.is_on(timetable, link) and truck.departs >= minute }
}

fn leaves_before(a: Truck, b: Truck) -> Bool { (a.departs, a.exit) < (b.departs, b.exit) }

pub fn Dock.new(link: Size, timetable: ProofOnly<List<Service>>) -> Dock {
  claim result.link == link and result.timetable == timetable and result.is_unused()
  claim result.is_spent()

  Dock { link: proof_only(link), timetable }
}

pub spec fn Dock.is_unused(self) -> Bool { @truck == no_truck }

// Whether it has no trucks left, or never had any.
pub fn Dock.is_spent(self) -> Bool { @truck == no_truck and @others.is_empty() }

pub fn Dock.add_service(edit self, first: Truck) {
  proved require @is_unused(), first.is_on(@timetable, @link)
  claim @is_unused() and @link == old @link and @timetable == old @timetable

  @others.push(first, leaves_before)
}

// Whether it has gone on from `earlier` to a truck that can take a parcel sorted at that minute, or
// else has run out. It never goes back to an earlier truck, which keeps each lane in order.
pub spec fn Dock.has_moved_on(self, earlier: Dock, sorted: Int, is_found: Bool) -> Bool {
  @link == earlier.link
    and @timetable == earlier.timetable
    and if is_found {
      not earlier.is_spent()
        and not @is_spent()
        and @truck.is_on(@timetable, @link)
        and @truck.departs >= max(sorted, earlier.truck.departs)
        and @room > 0
    } else {
      @is_spent()
    }
}

// Moves on to the first truck with room for a parcel that's sorted at that minute. Returns false if
// there's none left.
pub inline fn Dock.find_truck(edit self, sorted: Int) -> Bool {
  claim @has_moved_on(old self, sorted, result)

  // Whether the same truck will do is too hard to predict for a branch.
  is_done = (@room == 0) | (@truck.departs < sorted)
  departs = @truck.departs + if is_done { @truck.interval } else { 0 }
  if departs < sorted or departs > @alone_until { return @skip_trucks(sorted) }

  @room = if is_done { @truck.capacity } else { @room }
  @truck.departs = departs
  true
}

fn Dock.skip_trucks(edit self, sorted: Int) -> Bool {
  claim @has_moved_on(old self, sorted, result)

  if sorted > @alone_until { return @change_service(sorted) }
  departs = @truck.departure_from(max(u32(sorted), @truck.departs + 1))
  if departs > @alone_until { return @change_service(sorted) }
  @truck.departs = departs
  @room = @truck.capacity
  true
}

pub inline fn Dock.fill(edit self, count: u32) { @room -= count }

fn Dock.change_service(edit self, sorted: Int) -> Bool {
  claim @has_moved_on(old self, sorted, result)

  spec earliest = @truck.departs
  requeue(
    edit @others,
    @truck,
    max(sorted, @truck.departs + 1),
    @timetable,
    @link,
    proof_only(earliest),
  )
  while @others.pop(leaves_before) is some(truck) {
    invariant are_to_come(@others.items(), @timetable, @link, earliest)
    invariant if (old self).is_spent() { @others.is_empty() }

    if truck.departs < sorted {
      requeue(edit @others, truck, sorted, @timetable, @link, proof_only(earliest))
      continue
    }

    @truck = truck
    @room = truck.capacity
    next_other: Int = @others.peek()?.departs else u32.max_value()
    @alone_until = u32(max(min(truck.last_departs, next_other - 1), truck.departs))
    return true
  }

  (@truck, @room, @alone_until) = (no_truck, 0, 0)
  false
}

// Keeps the service's first truck that leaves at or after `minute`, if it has one.
fn requeue(
  edit others: Heap<Truck>,
  truck: Truck,
  minute: Int,
  timetable: ProofOnly<List<Service>>,
  link: ProofOnly<Size>,
  earliest: ProofOnly<Int>,
) {
  proved require are_to_come(others.items(), timetable, link, earliest), minute >= earliest
  proved require minute > truck.last_departs or truck.is_on(timetable, link)
  claim are_to_come(others.items(), timetable, link, earliest)
  claim if minute > truck.last_departs { others.size == old others.size }

  if minute > truck.last_departs { return }
  departs = truck.departure_from(u32(minute))
  proof timetable[truck.lane].departures.has_from(truck.departs, departs)
  others.push(Truck { ..truck, departs }, leaves_before)
}

inline fn Truck.departure_from(self, minute: u32) -> u32 {
  claim minute <= result < minute + @interval and (result - @departs) % @interval == 0

  @departs + (minute - @departs + @interval - 1) / @interval * @interval
}
