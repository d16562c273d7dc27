// The lots that have been given a truck, and have yet to be unloaded.
//
// Each service has a lane. Its trucks all take the same time, so a lane is a queue.
part proofs/lanes

import ./number_table { NumberTable }
import ./lot { Lot, flat }
import ./network { Network, Service, Times, end_of_time }
import ./repeats { Event }
import ./routes { Routes }

// This is more than there can be parcels, and few enough for a ring's counters to wrap safely.
const max_slots = 1 << 31

// `slots` is a ring, whose size is 0 or a power of two. `last_minute` is when the service's last
// truck arrives.
pub type Lane {
  slots: List<Lot> = [],
  taken: u32 = 0,
  added: u32 = 0,
  pub readonly to: u32,
  pub readonly link: u32 = 0,
  last_minute: u32,
  // When the last lot that was added arrives.
  pub readonly latest: u32 = 0,
  // This is none for a lane that only holds parcels which stay at their origin.
  pub readonly service: ProofOnly<Service?> = proof_only(none),
  // What the ring holds, from the front.
  pub readonly lots: ProofOnly<List<Lot>> = proof_only([]),
}
  claim if @service is some(service) { @link == service.link }
  claim @slots.is_empty() or is_ring_size(@slots.size)
  claim @lots.size == @added -% @taken and @lots.size <= @slots.size
  claim every index, lot in @lots { @slots.get(slot_of(@taken, index, @slots.size)) == lot }
  claim every lot in @lots {
    lot.is_sound() and lot.arrives <= @latest and @has_truck(lot.arrives)
  }
  // So no lot is stuck behind one that arrives later.
  claim every j in 0..@lots.size {
    every i in 0..j { @lots[i].arrives <= @lots[j].arrives }
  }

pub spec fn Lane.has_truck(self, arrives: Int) -> Bool {
  if @service is some(service) { service.arrives_at(arrives) } else { true }
}

// This is later than any minute if the lane is empty.
pub spec fn Lane.first_arrival(self) -> Int {
  if @lots.first() is some(lot) { lot.arrives } else { 1 << 32 }
}

// Whether it's `earlier`, with at most some lots taken from its front.
pub spec fn Lane.is_drained_from(self, earlier: Lane) -> Bool {
  (@to, @latest, @service) == (earlier.to, earlier.latest, earlier.service)
    and @first_arrival() >= earlier.first_arrival()
}

pub type Lanes {
  // Those that lead to the group's own depots come first, in the order that trucks are unloaded if
  // they arrive together. The others lead away.
  pub all: List<Lane>,
  pub readonly services: List<Size>,
  pub readonly arrival_times: List<Times>,
  lane_by_service: NumberTable,
  // Each lane's service.
  pub readonly timetable: ProofOnly<List<Service>>,
}

pub spec fn Lanes.is_sound(self) -> Bool {
  @all.size == @timetable.size
    and @arrival_times.size <= @timetable.size
    and (every number, lane in @all { lane.service == @timetable[number] })
    and every number, times in @arrival_times { times == @timetable[number].arrivals() }
}

// Whether they're as `new` makes them.
pub spec fn Lanes.is_fresh(self, network: Network) -> Bool {
  @is_sound()
    and @timetable.size == @services.size
    and (every lane, number in @services { network.services.get(number) == @timetable[lane] })
    and every lane in @all { lane.lots.is_empty() and lane.latest == 0 }
}

pub spec fn Lanes.service_of(self, network: Network, lane: Size) -> Service? {
  network.services.get(try @services.get(lane))
}

pub spec fn Lanes.has_same_plan(self, earlier: Lanes) -> Bool {
  @timetable == earlier.timetable
    and @arrival_times == earlier.arrival_times
    and @services == earlier.services
    and @all.size == earlier.all.size
}

pub spec fn Lanes.is_drained_from(self, earlier: Lanes) -> Bool {
  @has_same_plan(earlier)
    and every number, lane in @all { lane.is_drained_from(earlier.all[number]) }
}

// Whether the lane's next lot is as it was, or else is on a truck that leaves after that minute.
pub spec fn Lanes.kept_front(self, earlier: Lanes, number: Int, minute: Int) -> Bool {
  0 <= number < min(min(@all.size, earlier.all.size), @timetable.size)
    and @all[number].latest >= earlier.all[number].latest
    and (@all[number].first_arrival() == earlier.all[number].first_arrival()
      or @all[number].first_arrival() > minute + @timetable[number].travel)
}

// Whether every lot that's on its way to the group's own depots arrives after that minute.
pub spec fn Lanes.are_due_after(self, minute: Int) -> Bool {
  @arrival_times.size <= @all.size
    and every number in 0..@arrival_times.size { @all[number].first_arrival() > minute }
}

// Whether no lot is overdue, and those that are due are all on these trucks.
pub spec fn Lanes.await_only(self, minute: Int, arrivals: [Event]) -> Bool {
  @is_sound()
    and @are_due_after(minute - 1)
    and (every arrival in arrivals { arrival.id < @arrival_times.size })
    and every number in 0..@arrival_times.size {
      if @all[number].first_arrival() == minute {
        any arrival in arrivals { arrival.id == number }
      }
    }
}

// Whether all that has happened since `earlier` is that lots were put on trucks that leave after
// `minute`. A lot never makes a truck that leaves in the minute when it arrives.
pub spec fn Lanes.are_loaded_from(self, earlier: Lanes, minute: Int) -> Bool {
  @is_sound()
    and @has_same_plan(earlier)
    and every number in 0..@all.size { @kept_front(earlier, number, minute) }
}

// The same, but lots may also have been unloaded from the lanes that lead here.
pub spec fn Lanes.are_unloaded_from(self, earlier: Lanes, minute: Int) -> Bool {
  @is_sound()
    and @has_same_plan(earlier)
    and every number in @arrival_times.size..@all.size { @kept_front(earlier, number, minute) }
}

// Whether some parcel's route has its link, and one of the group's depots is at either end.
pub spec fn needs_lane(network: Network, routes: Routes, is_own: [Bool], service: Service) -> Bool {
  routes.uses(service.link)
    and network.links.get(service.link) is some(link)
    and (is_own.get(link.from) == true or is_own.get(link.to) == true)
}

spec fn leads_here(network: Network, is_own: [Bool], service: Service) -> Bool {
  network.links.get(service.link) is some(link) and is_own.get(link.to) == true
}

// Whether there are lanes for just the services that need them.
pub spec fn Lanes.is_for(self, network: Network, routes: Routes, is_own: [Bool]) -> Bool {
  @timetable.size == @services.size
    and (every lane, number in @services { network.services.get(number) == @timetable[lane] })
    and (every service in @timetable { needs_lane(network, routes, is_own, service) })
    and (every lane, service in @timetable {
      (lane < @arrival_times.size) == leads_here(network, is_own, service)
    })
    and every number, service in network.services {
      if needs_lane(network, routes, is_own, service) { @services.has(number) }
    }
}

pub fn Lanes.new(network: Network, routes: Routes, is_own: [Bool]) -> Lanes {
  claim result.is_for(network, routes, is_own) and result.is_fresh(network)

  var inward = List<Size>(), outward = List<Size>()
  for number, service in network.services {
    invariant every kept in inward {
      kept < number and needs_lane(network, routes, is_own, network.services[kept])
    }

    invariant every kept in outward {
      kept < number and needs_lane(network, routes, is_own, network.services[kept])
    }

    invariant every kept in inward { leads_here(network, is_own, network.services[kept]) }
    invariant every kept in outward { not leads_here(network, is_own, network.services[kept]) }
    invariant every seen in 0..number {
      if needs_lane(network, routes, is_own, network.services[seen]) {
        inward.has(seen) or outward.has(seen)
      }
    }

    if not routes.is_used(service.link) { continue }
    link = network.links[service.link]
    if is_own[link.to] { inward.push(number) } else if is_own[link.from] { outward.push(number) }
  }

  // Of two trucks that arrive together, the slower one left first. That only matters at one sorter,
  // so the places that lots pass through can all go after the others, which makes branches
  // predictable. Depots that share a sorter count as one place.
  inward.sort_by_int(number => {
    service = network.services[number]
    place = network.host_of(network.links[service.link].to)
    Int(routes.is_junction(place)) * end_of_time - service.travel
  })

  services = inward + outward
  var lane_by_service = NumberTable.new(network.services.size)
  for lane, number in services { lane_by_service.put(number, lane) }

  all = services.map(number => Lane.of(network, network.services[number]))
  arrival_times = inward.map(number => network.services[number].arrivals())
  spec timetable = services.map(number => network.services[number])
  Lanes { all, services, arrival_times, lane_by_service, timetable: proof_only(timetable) }
}

pub inline fn Lanes.number_of(self, service: Size) -> Size { @lane_by_service.get(service) }

fn Lane.of(network: Network, service: Service) -> Lane {
  to = u32(network.links[service.link].to)
  Lane {
    to,
    link: u32(service.link),
    last_minute: u32(service.arrivals().last()),
    service: proof_only(service),
  }
}

pub fn Lane.new(to: u32, last_minute: u32) -> Lane { Lane { to, last_minute } }

pub fn Lane.is_empty(self) -> Bool {
  claim result == @lots.is_empty()

  @taken == @added
}

pub inline fn Lane.add(edit self, lot: Lot) {
  proved require lot.is_sound(), lot.arrives >= @latest, @has_truck(lot.arrives)
  claim @lots == old @lots + [lot] and @latest == lot.arrives
  claim (@to, @service) == (old @to, old @service)

  if @added -% @taken == @slots.size { @grow() }
  proof slot_of_counter(@taken, @added, @slots.size)
  prove every index in 0..@lots.size {
    slot_of(@taken, index, @slots.size) != slot_of(@taken, @lots.size, @slots.size)
  } by {
    slots_differ(@taken, index, @lots.size, @slots.size)
  }

  @slots[@added & (@slots.size - 1)] = lot
  @slots.prefetch((@added +% 2) & (@slots.size - 1))
  @added +%= 1
  @latest = lot.arrives
  @lots = proof_only(@lots + [lot])
}

fn Lane.grow(edit self) {
  require @slots.size < max_slots
  claim @slots.size > old @slots.size and identical(self, Lane { ..old self, slots: @slots })

  // Each lot is then at both of the places that it might have in a ring of twice the size.
  if @slots.is_empty() {
    @slots = List.filled(4, Lot {
      first: 0,
      count: 0,
      step: 0,
      destination: 0,
      arrives: 0,
      stairs: flat,
      warm: 0,
    })
  } else {
    spec size = @slots.size
    @slots = @slots.repeat(2)
    prove every index, lot in @lots { @slots.get(slot_of(@taken, index, 2 * size)) == lot } by {
      slot_doubles(@taken, index, size)
    }
  }
}

pub inline fn Lane.prefetch(self) {
  @slots.prefetch(@taken & (@slots.size - 1))
  @slots.prefetch((@taken +% 2) & (@slots.size - 1))
}

// Whether the lot at the front is on the truck that arrives at that minute.
pub inline fn Lane.has_due(self, minute: u32) -> Bool {
  claim result == (@lots.first() is some(lot) and lot.arrives == minute)

  @slots.get(@taken & (@slots.size - 1)) is some(lot)
    and (lot.arrives == minute) & (@taken != @added)
}

pub inline fn Lane.front(self) -> Lot {
  proved require not @lots.is_empty()
  claim result == @lots[0]

  @slots[@taken & (@slots.size - 1)]
}

pub inline fn Lane.drop_front(edit self) {
  proved require not @lots.is_empty()
  claim @lots == (old @lots)[1..] and @is_drained_from(old self)

  prove every index in 0..@lots.size - 1 {
    slot_of(@taken +% 1, index, @slots.size) == slot_of(@taken, index + 1, @slots.size)
  } by {
    slot_moves_up(@taken, index, @slots.size)
  }

  @taken +%= 1
  @lots = proof_only(@lots[1..])
}

// Takes some of the front lot's parcels, and leaves the rest there.
pub inline fn Lane.split_front(edit self, count: u32) {
  proved require not @lots.is_empty(), count < @lots[0].count
  claim @is_drained_from(old self)
  claim @lots.size == old @lots.size and @lots[1..] == (old @lots)[1..]
  claim @lots[0].is_rest_of((old @lots)[0], count)

  proof slot_of_counter(@taken, @taken, @slots.size)
  prove every index in 1..@lots.size {
    slot_of(@taken, index, @slots.size) != slot_of(@taken, 0, @slots.size)
  }

  edit lot = @slots[@taken & (@slots.size - 1)]
  lot.drop_first(count)
  @lots = proof_only(@lots.with_item_at(0, lot))
}

// These two move a lane out of its list and back, so that others can be added to while it's read.
pub inline fn Lane.lend(edit self) -> Lane {
  claim identical(result, old self) and @lots.is_empty() and @is_drained_from(old self)

  lent = Lane {
    slots: @slots.take(),
    taken: @taken,
    added: @added,
    to: @to,
    link: @link,
    last_minute: @last_minute,
    latest: @latest,
    service: @service,
    lots: @lots,
  }

  @taken = @added
  @lots = proof_only([])
  lent
}

pub inline fn Lane.take_back(edit self, take lent: Lane) {
  // No lot goes back into the lane that it came by, since no route or best journey takes a truck
  // from a depot to itself.
  require @is_empty()
  proved require lent.service == @service, lent.latest <= @latest
  claim @lots == lent.lots and (@latest, @service) == (old @latest, old @service)

  (@taken, @added, @lots) = (lent.taken, lent.added, lent.lots)
  @slots = take lent.slots
}

// Call this once a truck has been emptied.
pub inline fn Lane.end_minute(edit self, minute: u32) {
  claim @lots == old @lots and @is_drained_from(old self)

  // A timetable that's written out has a lane for every truck, so don't keep their storage.
  if minute == @last_minute { @close() }
}

fn Lane.close(edit self) {
  // One that was put here after its truck had been unloaded would hold up all that followed it.
  if not @is_empty() { panic("a lot missed its truck's arrival") }
  @slots = []
}
