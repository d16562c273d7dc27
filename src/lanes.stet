// The lots that have been given a truck, and have yet to be unloaded.
//
// Each service has a lane. Its trucks all take the same time, so a lane is a queue.
import ./counts { Counts }
import ./lot { Lot, flat }
import ./network { Network, Times, end_of_time }
import ./routes { Routes }

// `slots` is a ring, whose size is 0 or a power of two. `last_minute` is when the service's last
// truck arrives.
pub type Lane {
  slots: List<Lot> = [],
  taken: u32 = 0,
  added: u32 = 0,
  pub readonly to: u32,
  last_minute: u32,
}

pub type Lanes {
  // Those that lead to the group's own depots come first, in the order that trucks are unloaded if
  // they arrive together. The others lead away.
  pub all: List<Lane>,
  pub readonly services: List<Size>,
  pub readonly arrival_times: List<Times>,
  lane_by_service: Counts,
}

pub fn Lanes.new(network: Network, routes: Routes, is_own: [Bool]) -> Lanes {
  var inward = List<Size>(), outward = List<Size>()
  for number, service in network.services {
    if routes.parcels_per_link[service.link] == 0 { continue }
    link = network.links[service.link]
    if is_own[link.to] { inward.push(number) } else if is_own[link.from] { outward.push(number) }
  }

  // Of two trucks that arrive together, the slower one left first. That only matters at one depot,
  // so the places that lots pass through can all go after the others, which makes branches
  // predictable.
  inward.sort_by_int(number => {
    service = network.services[number]
    Int(routes.is_junction(network.links[service.link].to)) * end_of_time - service.travel
  })

  services = inward + outward
  var lane_by_service = Counts.new(network.services.size)
  for lane, number in services { lane_by_service.add(number, lane) }

  all = services.map(number => {
    service = network.services[number]
    to = u32(network.links[service.link].to)
    Lane { to, last_minute: u32(service.arrivals().last()) }
  })

  arrival_times = inward.map(number => network.services[number].arrivals())
  Lanes { all, services, arrival_times, lane_by_service }
}

pub inline fn Lanes.of_service(self, service: Size) -> edit Lane {
  @all[@lane_by_service.get(service)]
}

pub fn Lane.new(to: u32, last_minute: u32) -> Lane { Lane { to, last_minute } }

pub fn Lane.is_empty(self) -> Bool { @taken == @added }

pub inline fn Lane.add(edit self, lot: Lot) {
  if @added -% @taken == @slots.size { @grow() }
  @slots[@added & (@slots.size - 1)] = lot
  @slots.prefetch((@added +% 2) & (@slots.size - 1))
  @added +%= 1
}

fn Lane.grow(edit self) {
  // Each lot is then at both of the places that it might have in a ring of twice the size.
  if @slots.is_empty() {
    @slots = List.filled(4, Lot {
      first: 0,
      count: 0,
      step: 0,
      destination: 0,
      arrives: 0,
      stairs: flat,
      warm: 0,
    })
  } else {
    @slots = @slots.repeat(2)
  }
}

pub inline fn Lane.prefetch(self) {
  @slots.prefetch(@taken & (@slots.size - 1))
  @slots.prefetch((@taken +% 2) & (@slots.size - 1))
}

// Whether the lot at the front is on the truck that arrives at that minute.
pub inline fn Lane.has_due(self, minute: u32) -> Bool {
  @slots.get(@taken & (@slots.size - 1)) is some(lot)
    and (lot.arrives == minute) & (@taken != @added)
}

pub inline fn Lane.front(self) -> edit Lot { @slots[@taken & (@slots.size - 1)] }

pub inline fn Lane.drop_front(edit self) { @taken +%= 1 }

// These two move a lane out of its list and back, so that others can be added to while it's read.
pub inline fn Lane.lend(edit self) -> Lane {
  Lane { slots: @slots.take(), taken: @taken, added: @added, to: @to, last_minute: @last_minute }
}

pub inline fn Lane.take_back(edit self, take lent: Lane) {
  @taken = lent.taken
  @slots = take lent.slots
}

// Call this once a truck has been emptied.
pub inline fn Lane.end_minute(edit self, minute: u32) {
  // A timetable that's written out has a lane for every truck, so don't keep their storage.
  if minute == @last_minute { @close() }
}

fn Lane.close(edit self) {
  // One that was put here after its truck had been unloaded would hold up all that followed it.
  if not @is_empty() { panic("a lot missed its truck's arrival") }
  @slots = []
}
