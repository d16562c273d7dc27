// What happens to parcels inside depots: sorting, waiting, loading and getting warm.
//
// There's no clock here. The caller says when to handle each minute, and carries the loads that go
// to other groups.
import ./agenda { Agenda }
import ./bookings { Answer, Bookings, Offer }
import ./claims { holds }
import ./dock { Dock, Truck }
import ./journal { Page }
import ./lanes { Lane, Lanes }
import ./lot { Lot, flat, max_lot, shelf_size }
import ./network { Depot, HandIn, Network, Service, end_of_time }
import ./outcome { Detail, Ending, FinishedLot, Outcome, Stop, Visit }
import ./recorder { Recorder, Wanted, for_history, for_parcels, for_report, for_verify }
import ./repeats { Event }
import ./routes { Routes, no_link }
import ./sorter { Sorter }
import ./warmth { Stay, has_ended, has_left }
import ./yard { Yard }

// `warm_waits` is 1 at an unchilled depot, and otherwise 0.
data Site { warm_waits: u32 where it <= 1, page: u32, warm_minutes: i128 = 0 }

spec fn Site.stay(self, sorter: Sorter, arrived: Int, ahead: Int, leaves: Int) -> Stay {
  Stay { sorter, is_chilled: @warm_waits == 0, arrived, ahead, leaves }
}

spec fn Site.stands_for(self, depot: Depot) -> Bool { (@warm_waits == 0) == depot.is_chilled }

// How the first of some parcels waits for its truck. All but `warm` are as in a Stop.
data Wait { queued: Int, phase: u16, docked: u32, warm: Int }

inline fn Site.wait(self, arrived: u32, queued: Int, phase: u16, truck: Truck) -> Wait {
  docked = truck.departs - u32(arrived + queued)
  Wait { queued, phase, docked, warm: queued + docked * @warm_waits }
}

// The lot as it will be when the truck arrives.
inline fn Wait.put_on(self, truck: Truck, lot: Lot) -> Lot {
  Lot {
    ..lot,
    step: lot.step + 1,
    arrives: truck.arrives(),
    warm: lot.warm + @warm + truck.warm_ride,
  }
}

pub type Depots {
  network: read Network,
  routes: read Routes,
  end_of_schedule: Int,
  // The last hand-in at any depot, or the last arrival of a lot that has been loaded or received.
  pub readonly busy_until: Int,
  sorters: List<Sorter>,
  shares_sorters: Bool,
  sites: List<Site>,
  // One for each link. On timetable routes they have no trucks, and the next two do their work.
  docks: List<Dock>,
  bookings: Bookings?,
  pub readonly yard: Yard,
  pub lanes: Lanes,
  recorder: Recorder,
}
  // The rules for warm minutes are applied to what the planners supplied.
  claim @sorters.size == @network.sorters.size and @sites.size == @network.depots.size
  claim every number, sorter in @sorters {
    sorter.parcels_per_hour == @network.sorters[number].parcels_per_hour
  }
  claim every number, site in @sites { site.stands_for(@network.depots[number]) }
  claim @shares_sorters or every number, depot in @network.depots { depot.sorter == number }
  claim @recorder.outcome.summary.warm_limit == @network.warm_limit
  // No sorter ever goes back, or saves time on a parcel. proofs/sorter.stet has what follows.
  claim every method { have_gone_on(@sorters, old @sorters) }

spec fn have_gone_on(sorters: [Sorter], earlier: [Sorter]) -> Bool {
  sorters.size == earlier.size
    and every number, sorter in sorters { sorter.comes_after(earlier[number]) }
}

// Each dock fills its own services' lanes, which have no lot on a later truck than the dock's. Or
// else the yard fills them all.
pub spec fn Depots.is_sound(self) -> Bool {
  @lanes.is_sound()
    and @yard.feeds(@lanes)
    and (@yard.services.is_empty() or every dock in @docks { dock.is_spent() })
    and (every link, dock in @docks { dock.link == link and dock.timetable == @lanes.timetable })
    and every number, service in @lanes.timetable {
      @docks.get(service.link) is some(dock)
        and (dock.is_spent() or @lanes.all[number].latest <= dock.truck.departs + service.travel)
    }
}

spec fn Depots.is_at(self, minute: Int) -> Bool { @is_sound() and @yard.clock == minute }

// Whether all that has happened to the lanes is that lots were put on trucks that leave after
// `minute`. A lot never makes a truck that leaves in the minute when it arrives.
pub spec fn Depots.has_loaded(self, earlier: Depots, minute: Int) -> Bool {
  @is_sound()
    and @yard.clock == earlier.yard.clock
    and @lanes.has_same_plan(earlier.lanes)
    and every number in 0..@lanes.all.size { @lanes.kept_front(earlier.lanes, number, minute) }
}

// The same, but lots may also have been unloaded from the lanes that lead here.
pub spec fn Depots.has_unloaded(self, earlier: Depots, minute: Int) -> Bool {
  @is_sound()
    and @lanes.has_same_plan(earlier.lanes)
    and every number in @lanes.arrival_times.size..@lanes.all.size {
      @lanes.kept_front(earlier.lanes, number, minute)
    }
}

spec fn Depots.has_same_trucks(self, earlier: Depots) -> Bool {
  identical(@lanes, earlier.lanes)
    and identical(@docks, earlier.docks)
    and identical(@yard, earlier.yard)
}

// Whether the agenda has every truck that has a lot for these depots, and the yard has no lot for a
// truck that leaves by its next minute.
pub spec fn Depots.follows(self, agenda: Agenda) -> Bool {
  @is_sound()
    and agenda.is_sound()
    and agenda.trucks.all == @lanes.arrival_times
    and @lanes.are_due_after(agenda.done)
    and (@yard.is_empty() or @yard.clock == agenda.next_at())
}

// Only the depots that `is_own` marks are simulated.
pub fn Depots.new(network: Network, routes: Routes, is_own: [Bool], detail: Detail) -> Depots {
  from network, routes
  claim result.lanes.is_for(network, routes, is_own) and result.lanes.is_fresh(network)
  claim result.is_sound() and result.yard.is_empty()
  claim identical(result.network, network) and result.end_of_schedule == network.end_of_schedule()

  lanes = Lanes.new(network, routes, is_own)
  var docks = List.filled_by(network.links.size, link => Dock.new(link, lanes.timetable))
  var from_yard = List<Service?>()
  for lane, number in lanes.services {
    invariant if routes.journeys is none {
      from_yard.is_empty()
    } else {
      from_yard.size == lane and every dock in docks { dock.is_spent() }
    }

    invariant every at, own in from_yard { own is none or own == lanes.timetable[at] }

    service = network.services[number]
    leaves_here = is_own[network.links[service.link].from]
    if routes.journeys is not none {
      from_yard.push(if leaves_here { service } else { none })
    } else if leaves_here {
      docks[service.link].add_service(Truck.first_of(service, lane))
    }
  }

  recorder = Recorder.new(network, detail)
  Depots {
    network,
    routes,
    end_of_schedule: network.end_of_schedule(),
    busy_until: network.last_hand_in(),
    sorters: network.sorters.map(machine => Sorter.new(machine.parcels_per_hour)),
    shares_sorters: network.shares_sorters(),
    sites: List.filled_by(network.depots.size, depot => Site {
      warm_waits: u32(Int(not network.depots[depot].is_chilled)),
      page: recorder.page_of(depot),
    }),
    docks,
    bookings: if routes.journeys is some(journeys) {
      Bookings.new(network, journeys, is_own)
    } else {
      none
    },
    yard: Yard.new(from_yard),
    lanes,
    recorder,
  }
}

// Adds the lots of a truck from another group. Nothing proves that both groups were given the same
// network, so this checks that the truck is one that the lane expects.
pub fn Depots.receive(edit self, service: Size, arrives: u32, lots: [Lot]) {
  proved require @is_sound(), every lot in lots { lot.is_sound() and lot.arrives == arrives }
  claim @is_sound() and @lanes.has_same_plan(old @lanes) and identical(@yard, old @yard)
  claim every number, lane in @lanes.all {
    lane.first_arrival() == (old @lanes).all[number].first_arrival()
      or (number < @lanes.arrival_times.size and lane.first_arrival() == arrives)
  }

  // The lots join the back of one lane just as they were sent, with their warm minutes.
  claim every number, lane in @lanes.all {
    lane.lots
      == (old @lanes).all[number].lots
        + if number == (old @lanes).number_of(service) { lots } else { [] }
  }

  number = @lanes.number_of(service)
  is_expected = @lanes.arrival_times[number].includes(arrives)
    and @docks[@lanes.all[number].link].is_spent()
    and not @yard.fills(number)
    and arrives >= @lanes.all[number].latest
  if not is_expected { panic("another group sent a truck that isn't due from it") }
  @busy_until = max(@busy_until, arrives)
  edit lane = @lanes.all[number]
  spec earlier = lane
  for at, lot in lots {
    invariant lane.service == earlier.service and lane.latest <= arrives
    invariant lane.lots == earlier.lots + lots[..at]

    lane.add(lot)
  }
}

// The loops below are compiled once for each Detail, with this fixed, and once more for timetable
// routes.
data Work { wanted: Wanted, by_timetable: Bool = false }

// Handles the agenda's next minute, and returns how many events it had.
pub fn Depots.handle_minute(edit self, edit agenda: Agenda) -> Int {
  proved require @follows(agenda)
  claim agenda.done == (old agenda).next_minute() and @yard.clock >= agenda.done

  // No lot that arrives in this minute is left, and none arrives earlier.
  claim @follows(agenda) and @has_unloaded(old self, agenda.done)

  var count = 0
  @yard.begin(agenda.next_minute())
  agenda.take_minute((minute, arrivals, hand_ins) => {
    if @bookings is none {
      @unload_all(minute, arrivals)
      @hand_in_all(minute, hand_ins)
    } else {
      @handle_by_timetable(minute, arrivals, hand_ins)
    }

    count = arrivals.size + hand_ins.size
  })

  // What comes in the next minute is sorted too late for the trucks that leave by then.
  @yard.release(agenda.next_minute(), edit @lanes)
  @recorder.turn_full_pages()
  count
}

fn Depots.handle_by_timetable(edit self, minute: u32, arrivals: [Event], hand_ins: [HandIn]) {
  proved require @awaits_only(minute, arrivals)
  claim @has_unloaded(old self, minute) and @lanes.are_due_after(minute)

  work = Work { wanted: Wanted.of(@recorder.detail), by_timetable: true }
  @unload_each(minute, arrivals, work)
  @hand_in_each(minute, hand_ins, work)
}

simd fn Depots.unload_all(edit self, minute: u32, arrivals: [Event]) {
  proved require @awaits_only(minute, arrivals)
  claim @has_unloaded(old self, minute) and @lanes.are_due_after(minute)

  for arrival in arrivals { @lanes.all[arrival.id].prefetch() }
  match @recorder.detail {
    :summary(_) => @unload_each(minute, arrivals, Work { wanted: for_report })
    :finishes => @unload_each(minute, arrivals, Work { wanted: for_parcels })
    :histories => @unload_each(minute, arrivals, Work { wanted: for_history })
    :pages_by_group(_) => @unload_each(minute, arrivals, Work { wanted: for_verify })
  }
}

// Whether no lot is overdue, and those that are due are all on these trucks.
spec fn Depots.awaits_only(self, minute: Int, arrivals: [Event]) -> Bool {
  @is_at(minute)
    and @lanes.are_due_after(minute - 1)
    and (every arrival in arrivals { arrival.id < @lanes.arrival_times.size })
    and every number in 0..@lanes.arrival_times.size {
      if @lanes.all[number].first_arrival() == minute {
        any arrival in arrivals { arrival.id == number }
      }
    }
}

inline fn Depots.unload_each(edit self, minute: u32, arrivals: [Event], work: Work) {
  proved require @awaits_only(minute, arrivals)
  claim @has_unloaded(old self, minute) and @lanes.are_due_after(minute)

  for at, arrival in arrivals {
    invariant every number in 0..@lanes.arrival_times.size {
      @lanes.all[number].first_arrival() > minute
        or @lanes.all[number].first_arrival() == (old @lanes).all[number].first_arrival()
    }

    invariant every done in arrivals[..at] { @lanes.all[done.id].first_arrival() > minute }

    @unload(minute, arrival.id, work)
  }
}

simd fn Depots.hand_in_all(edit self, minute: u32, hand_ins: [HandIn]) {
  proved require @is_at(minute)
  claim @has_loaded(old self, minute)

  match @recorder.detail {
    :summary(_) => @hand_in_each(minute, hand_ins, Work { wanted: for_report })
    :finishes => @hand_in_each(minute, hand_ins, Work { wanted: for_parcels })
    :histories => @hand_in_each(minute, hand_ins, Work { wanted: for_history })
    :pages_by_group(_) => @hand_in_each(minute, hand_ins, Work { wanted: for_verify })
  }
}

inline fn Depots.hand_in_each(edit self, minute: u32, hand_ins: [HandIn], work: Work) {
  proved require @is_at(minute)
  claim @has_loaded(old self, minute)

  for hand_in in hand_ins { @hand_in(minute, hand_in, work) }
}

// Cuts a hand-in into lots, one for each truck that it needs, or more if they'd be too large.
inline fn Depots.hand_in(edit self, minute: u32, hand_in: HandIn, work: Work) {
  proved require @is_at(minute)
  claim @has_loaded(old self, minute)

  HandIn { first_parcel, count, origin, destination, .. } = hand_in
  (step, link) = if work.by_timetable {
    (u32(0), no_link)
  } else {
    @routes.start(origin, destination)
  }

  var first = first_parcel
  end = first_parcel + count
  while first < end {
    size = min(min(end - first, max_lot), shelf_size - first % shelf_size)
    lot = Lot { first, count: size, step, destination, arrives: minute, stairs: flat, warm: 0 }
    first += if origin == destination {
      @deliver_at_origin(lot, work)
    } else {
      @send_off(origin, lot, link, work)
    }
  }
}

// Looking it up adds about 3% to a run, which a network that shares no sorter needn't pay.
inline fn Depots.sorter_of(self, depot: u32) -> Size {
  claim if @network.depots.get(depot) is some(given) { result == given.sorter }

  if @shares_sorters { @network.depots[depot].sorter } else { depot }
}

// The truck for a parcel, unless it's stranded, and the room that's left on that. The last two are
// for timetable routes, and are as in an Offer and an Answer.
data Choice { truck: Truck? = none, room: u32 = 0, position: u32 = 0, full_link: Size? = none }

// Chooses for a lot's first parcel, which is sorted in that minute. Only fixed routes have a link.
inline fn Depots.choose(
  edit self,
  depot: u32,
  lot: Lot,
  link: u32,
  sorted: Int,
  work: Work,
) -> Choice {
  if work.by_timetable { return @choose_by_timetable(depot, lot.destination, sorted) }
  edit dock = @docks[link]
  if dock.find_truck(sorted) { Choice { truck: dock.truck, room: dock.room } } else { Choice {} }
}

fn Depots.choose_by_timetable(edit self, depot: u32, destination: u32, sorted: Int) -> Choice {
  claim @has_same_trucks(old self) and @sites == old @sites and @sorters == old @sorters
  claim if result.truck is some(truck) {
    @yard.serves(truck)
      and truck.departs >= sorted
      and result.room > 0
      and @has_room(depot, result.position, result.room)
  }

  edit bookings = @bookings else panic("timetable routes have bookings")
  Answer { offer, full_link } = bookings.choose(depot, destination, sorted)
  Offer { service, departs, position, room } = offer else return Choice { full_link }
  lane = @lanes.number_of(service)
  truck = @yard.truck(lane, departs)
  if truck is none or @lanes.services[lane] != service { panic("a chosen truck has no lane") }
  Choice { truck, room, position, full_link }
}

spec fn Depots.has_room(self, depot: Int, position: Int, count: Int) -> Bool {
  @bookings is some(bookings) and count <= bookings.room_on(depot, position)
}

// Puts a lot on the truck that was just chosen for it.
inline fn Depots.load(
  edit self,
  depot: u32,
  lot: Lot,
  link: u32,
  choice: Choice,
  truck: Truck,
  work: Work,
) {
  proved require lot.is_sound(), lot.arrives == truck.departs + truck.travel
  proved require if work.by_timetable {
    @yard.serves(truck)
      and truck.departs > @yard.clock
      and @has_room(depot, choice.position, lot.count)
  } else {
    @lanes.all.get(truck.lane) is some(lane)
      and lot.arrives >= lane.latest
      and lane.has_truck(lot.arrives)
  }

  @busy_until = max(@busy_until, lot.arrives)
  if work.by_timetable {
    edit bookings = @bookings else panic("timetable routes have bookings")
    bookings.fill(depot, choice.position, lot.count)
    @yard.add(truck, lot)
  } else {
    @docks[link].fill(lot.count)
    @lanes.all[truck.lane].add(lot)
  }
}

inline fn Depots.count_left_behind(edit self, choice: Choice, count: u32, work: Work) {
  if work.wanted.totals and choice.full_link is some(link) {
    @recorder.add_left_behind(link, count)
  }
}

// Sorts as much of a lot as goes on one truck from its origin, and returns how many parcels went.
inline fn Depots.send_off(edit self, depot: u32, lot: Lot, link: u32, work: Work) -> u32 {
  proved require @is_at(lot.arrives), lot.is_sound(), lot.warm == 0, lot.stairs == flat
  claim @has_loaded(old self, lot.arrives) and 1 <= result <= lot.count
  claim @sorters[@network.depots[depot].sorter].has_sorted(
    (old @sorters)[@network.depots[depot].sorter],
    lot.arrives,
    result,
  )

  number = @sorter_of(depot)
  turn = @sorters[number].next_turn(lot.arrives)
  spec sorter = @sorters[number]
  sorted = lot.arrives + turn.queued
  choice = @choose(depot, lot, link, sorted, work)
  edit site = @sites[depot]
  spec before = site
  truck = choice.truck else {
    count = min(lot.count, turn.in_first_minute())
    @sorters[number].sort(lot.arrives, count)
    @count_left_behind(choice, count, work)
    @strand(
      depot,
      Lot { ..lot, count },
      turn.queued,
      work,
      proof_only(before.stay(sorter, lot.arrives, 0, @end_of_schedule)),
    )
    return count
  }

  // Those that are sorted in a later minute may have another first choice than the full one.
  alike = if choice.full_link is none { lot.count } else { min(lot.count, turn.in_first_minute()) }
  count = turn.stairs().count_within(truck.departs - u32(sorted), min(alike, choice.room))
  @sorters[number].sort(lot.arrives, count)

  // At an unchilled depot, they're all warm for just as long.
  wait = site.wait(lot.arrives, turn.queued, turn.stairs().phase, truck)
  stairs = turn.stairs().flat_if(site.warm_waits)
  spec stay = before.stay(sorter, lot.arrives, 0, truck.departs)
  prove every index in 0..count {
    stay.sorted(index) <= truck.departs and stay.warm(index) == wait.warm + stairs.exact_rise(index)
  }

  if work.wanted.totals {
    site.warm_minutes += count * wait.warm + stairs.total(count)
    proof stay.total_by_stairs(wait.warm, stairs, count)
    holds(proof_only(site.warm_minutes == before.warm_minutes + stay.total(count)))
  }

  loaded = wait.put_on(truck, Lot { ..lot, count, stairs })
  holds(proof_only(has_left(loaded, lot, stay, truck)))
  @load(depot, loaded, link, choice, truck, work)
  @count_left_behind(choice, count, work)
  @record_departure(depot, lot, loaded, wait, truck, work, proof_only(stay))
  count
}

// `loaded` has those of the lot's parcels that left.
inline fn Depots.record_departure(
  edit self,
  depot: u32,
  lot: Lot,
  loaded: Lot,
  wait: Wait,
  truck: Truck,
  work: Work,
  stay: ProofOnly<Stay>,
) {
  if work.wanted.totals { @recorder.add_rides(Int(loaded.count) * truck.warm_ride) }
  if not work.wanted.stops { return }
  page = @sites[depot].page
  stop = Stop {
    ..@stop_of(lot, wait.queued, :departed, work),
    count: loaded.count,
    phase: wait.phase,
    docked: wait.docked,
    exit: truck.exit,
  }

  @recorder.add_stop(page, stop, stay)
  if work.wanted.visits {
    visit = Visit { depot, arrived: lot.arrives, warm: loaded.warm, stairs: loaded.stairs }
    @recorder.add_visit(page, visit)
  }
}

fn Depots.deliver_at_origin(edit self, lot: Lot, work: Work) -> u32 {
  proved require lot.is_sound()
  claim @has_same_trucks(old self)

  var lane = Lane.new(lot.destination, end_of_time)
  lane.add(lot)
  @deliver(edit lane, lot.arrives, work)
  lot.count
}

inline fn Depots.unload(edit self, minute: u32, number: u32, work: Work) {
  proved require @is_at(minute),
    number < @lanes.all.size,
    @lanes.all[number].first_arrival() >= minute
  claim @is_at(minute)
    and @lanes.has_same_plan(old @lanes)
    and @lanes.all[number].first_arrival() > minute
  claim every other in 0..@lanes.all.size {
    other == number or @lanes.kept_front(old @lanes, other, minute)
  }

  if @lanes.all[number].has_due(minute) {
    var lane = @lanes.all[number].lend()
    spec (emptied, lent) = (self, lane)
    loop {
      // The lot at the front is due, and those before it have gone on later trucks.
      invariant lane.first_arrival() == minute
        and lane.is_drained_from(lent)
        and @has_loaded(emptied, minute)

      if lane.front().destination == lane.to {
        @deliver(edit lane, minute, work)
      } else {
        @pass_on(edit lane, minute, work)
      }

      if not lane.has_due(minute) { break }
    }

    @lanes.all[number].take_back(lane)
  }

  @lanes.all[number].end_minute(minute)
}

// Sorts lots from the front of a lane for one minute, or until one is to be delivered, and puts
// them on their next trucks. A lot has room for only its origin's stairs, so it can't span two
// minutes here.
inline fn Depots.pass_on(edit self, edit lane: Lane, minute: u32, work: Work) {
  proved require @is_at(minute), lane.first_arrival() == minute
  claim @has_loaded(old self, minute) and lane.is_drained_from(old lane)

  depot = lane.to
  site = @sites[depot]
  number = @sorter_of(depot)
  sorter = @sorters[number]
  turn = sorter.next_turn(minute)
  sorted = minute + turn.queued
  var left = turn.in_first_minute(), warm_minutes = 0
  spec before = @sites[depot]
  spec var ahead = 0
  spec var total = 0
  loop {
    invariant @has_loaded(old self, minute) and lane.is_drained_from(old lane)
    invariant lane.first_arrival() == minute and left > 0
    invariant ahead >= 0 and ahead + left == turn.in_first_minute()
    invariant @sites.size == old @sites.size
      and @sorters == old @sorters
      and @sites[depot].warm_waits == site.warm_waits
    invariant if work.wanted.totals {
      @sites[depot].warm_minutes + warm_minutes == before.warm_minutes + total
    }

    lot = lane.front()
    holds(proof_only(lot.arrives == minute))
    link = if work.by_timetable { no_link } else { @routes.link_at(lot.step, lot.destination) }
    choice = @choose(depot, lot, link, sorted, work)
    var count = min(lot.count, left)
    prove every index in 0..count { sorter.sorts_at(minute, ahead + index) == sorted }
    if choice.truck is some(truck) {
      count = min(count, choice.room)
      wait = site.wait(minute, turn.queued, 0, truck)
      loaded = wait.put_on(truck, Lot { ..lot, count })
      spec stay = before.stay(sorter, minute, ahead, truck.departs)
      holds(proof_only(has_left(loaded, lot, stay, truck)))
      @load(depot, loaded, link, choice, truck, work)
      @record_departure(depot, lot, loaded, wait, truck, work, proof_only(stay))

      proof stay.total_if_equal(wait.warm, count)
      spec total += stay.total(count)
      if work.wanted.totals { warm_minutes += count * wait.warm }
    } else {
      spec stay = before.stay(sorter, minute, ahead, @end_of_schedule)
      @strand(depot, Lot { ..lot, count }, turn.queued, work, proof_only(stay))
      spec total += stay.total(count)
    }

    @count_left_behind(choice, count, work)
    spec ahead += count
    left -= count
    if count == lot.count { lane.drop_front() } else { lane.split_front(count) }
    if left == 0 or not lane.has_due(minute) or lane.front().destination == depot { break }
  }

  @sorters[number].sort(minute, turn.in_first_minute() - left)
  if work.wanted.totals { @sites[depot].warm_minutes += warm_minutes }
  holds(proof_only(number == @network.depots[depot].sorter))
  holds(proof_only(@sorters[number].has_sorted(sorter, minute, ahead)))
  holds(
    proof_only(not work.wanted.totals or @sites[depot].warm_minutes == before.warm_minutes + total)
  )
}

// Delivers lots from the front of a lane, until one has to go further.
inline fn Depots.deliver(edit self, edit lane: Lane, minute: u32, work: Work) {
  proved require lane.first_arrival() == minute
  claim @has_same_trucks(old self) and lane.is_drained_from(old lane)

  depot = lane.to
  number = @sorter_of(depot)
  var sorter = @sorters[number]
  page = @sites[depot].page
  first_turn = sorter.next_turn(minute)
  var count: u32 = 0
  spec (before, earlier) = (@sites[depot], sorter)
  loop {
    invariant sorter.has_sorted(earlier, minute, count) and @sites == old @sites

    lot = lane.front()
    holds(proof_only(lot.arrives == minute))
    turn = sorter.next_turn(minute)
    spec stay = before.stay(earlier, minute, count, 0)

    sorter.sort(minute, lot.count)
    count += lot.count
    finished = FinishedLot {
      first: lot.first,
      count: lot.count,
      depot,
      is_stranded: false,
      minute: minute + turn.queued,
      warm: lot.warm + turn.queued,
      first_stairs: lot.stairs,
      last_stairs: turn.stairs(),
    }

    holds(proof_only(has_ended(finished, lot, stay)))
    @recorder.add_finish(page, finished, minute, work.wanted)
    if work.wanted.stops {
      stop = Stop { ..@stop_of(lot, turn.queued, :delivered, work), phase: turn.stairs().phase }
      @recorder.add_stop(page, stop, proof_only(stay))
    }

    lane.drop_front()
    if not lane.has_due(minute) or lane.front().destination != depot { break }
  }

  @sorters[number] = sorter
  if work.wanted.totals { @sites[depot].warm_minutes += first_turn.total_queued(count) }
  spec all = before.stay(earlier, minute, 0, 0)
  proof all.total_by_turn(first_turn, count)
  holds(proof_only(number == @network.depots[depot].sorter))
  holds(proof_only(@sorters[number].has_sorted(earlier, minute, count)))
  holds(
    proof_only(
      not work.wanted.totals or @sites[depot].warm_minutes == before.warm_minutes + all.total(count)
    )
  )
}

// A lot that has no truck left waits for the end of the schedule. It was all sorted in one minute.
fn Depots.strand(edit self, depot: u32, lot: Lot, queued: Int, work: Work, stay: ProofOnly<Stay>) {
  proved require lot.is_sound(),
    depot < @sites.size,
    60 * (lot.count - 1) < stay.sorter.parcels_per_hour
  proved require stay.is_chilled == (@sites[depot].warm_waits == 0), stay.leaves == @end_of_schedule
  proved require stay.arrived == lot.arrives,
    every index in 0..lot.count { stay.sorted(index) == lot.arrives + queued }
  claim @has_same_trucks(old self) and @sites.size == old @sites.size
  claim @sorters == old @sorters and @sites[depot].warm_waits == (old @sites)[depot].warm_waits
  claim if work.wanted.totals {
    @sites[depot].warm_minutes == (old @sites)[depot].warm_minutes + stay.total(lot.count)
  }

  Site { warm_waits, page, .. } = @sites[depot]
  minute = max(@end_of_schedule, lot.arrives + queued)
  warm_here = if warm_waits == 0 { queued } else { minute - lot.arrives }
  proof stay.total_if_equal(warm_here, lot.count)
  if work.wanted.totals { @sites[depot].warm_minutes += lot.count * warm_here }
  if work.wanted.stops {
    @recorder.add_stop(page, @stop_of(lot, queued, :stranded, work), stay)
  }

  finished = FinishedLot {
    first: lot.first,
    count: lot.count,
    depot,
    is_stranded: true,
    minute,
    warm: lot.warm + warm_here,
    first_stairs: lot.stairs,
    last_stairs: flat,
  }

  holds(proof_only(has_ended(finished, lot, stay)))
  @recorder.add_finish(page, finished, lot.arrives, work.wanted)
}

inline fn Depots.stop_of(self, lot: Lot, queued: Int, ending: Ending, work: Work) -> Stop {
  depth = if work.by_timetable { lot.step } else { @routes.depth(lot.step) }
  Stop { first: lot.first, count: lot.count, depth, phase: 0, ending, queued, docked: 0, exit: 0 }
}

pub inline fn Depots.hand_over_pages(edit self, hand_over: fn(Size, take Page)) {
  @recorder.hand_over_pages(hand_over)
}

// Call this after the last parcel. It hands over every group's last page, even if that's empty.
pub fn Depots.close(take self, hand_over: fn(Size, take Page)) -> Outcome {
  if not @yard.is_empty() or @lanes.all.any(lane => not lane.is_empty()) {
    panic("a lot missed its truck's arrival")
  }

  warm_at_depot = @sites.map(site => site.warm_minutes)
  Outcome { ..(take @recorder).close(hand_over), warm_at_depot }
}
