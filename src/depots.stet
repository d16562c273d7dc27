// What happens to parcels inside depots: sorting, waiting, loading and getting warm.
//
// There's no clock here. The caller says when to handle each minute, and carries the loads that go
// to other groups.
import hint
import ./agenda { Agenda, Arrival }
import ./dock { Dock, Truck }
import ./journal { Page }
import ./lanes { Lanes }
import ./lot { Lot, flat, max_lot, shelf_size }
import ./network { HandIn, Network }
import ./outcome { Detail, Ending, FinishedLot, Outcome, Stop }
import ./routes { Routes }
import ./sorter { Sorter, Turn }

data Site { sorter: Sorter, is_chilled: Bool, page: u32, warm_minutes: i128 = 0 }

pub type Depots {
  network: read Network,
  routes: read Routes,
  detail: Detail,
  end_of_schedule: Int,
  sites: List<Site>,
  // One for each link.
  docks: List<Dock>,
  pub lanes: Lanes,
  pages: List<Page>,
  page_size: Size,
  // With `pages_by_group`, these are the full pages that have yet to be handed over.
  full_pages: List<(Size, Page)> = [],
  outcome: Outcome,
}

// Only the depots that `is_own` marks are simulated.
pub fn Depots.new(network: Network, routes: Routes, is_own: [Bool], detail: Detail) -> Depots {
  from network, routes

  lanes = Lanes.new(network, routes, is_own)
  var docks = List.filled_by(network.links.size, _ => Dock.new())
  for lane, number in lanes.services {
    service = network.services[number]
    if is_own[network.links[service.link].from] {
      docks[service.link].add_service(Truck.first_of(service, lane))
    }
  }

  page_of = if detail is :pages_by_group(groups) {
    groups
  } else {
    network.depots.map(_ => Size(0))
  }

  Depots {
    network,
    routes,
    detail,
    end_of_schedule: network.end_of_schedule(),
    sites: List.filled_by(network.depots.size, depot => Site {
      sorter: Sorter.new(network.depots[depot].parcels_per_hour),
      is_chilled: network.depots[depot].is_chilled,
      page: u32(page_of[depot]),
    }),
    docks,
    lanes,
    pages: List.filled(1 + (page_of.max() else 0), Page.new()),
    page_size: journal.page_size(network.shelf_count()),
    outcome: Outcome.new(network, detail),
  }
}

// Handles the agenda's next minute, and returns how many events it had.
pub fn Depots.handle_minute(edit self, edit agenda: Agenda) -> Int {
  var count = 0
  agenda.take_minute((arrivals, hand_ins) => {
    @unload_all(arrivals)
    @hand_in_all(hand_ins)
    count = arrivals.size + hand_ins.size
  })

  count
}

simd fn Depots.unload_all(edit self, arrivals: [Arrival]) {
  for arrival in arrivals { @lanes.all[arrival.lane].prefetch() }
  for arrival in arrivals { @unload(arrival) }
}

simd fn Depots.hand_in_all(edit self, hand_ins: [HandIn]) {
  for hand_in in hand_ins { @hand_in(hand_in) }
}

inline fn Depots.hand_in(edit self, hand_in: HandIn) {
  HandIn { minute, first_parcel, count, origin, destination } = hand_in
  (step, link) = @routes.start(origin, destination)
  var done: u32 = 0
  while done < count {
    size = min(min(count - done, max_lot), shelf_size - (first_parcel + done) % shelf_size)
    lot = Lot {
      first: first_parcel + done,
      count: size,
      step,
      destination,
      arrives: minute,
      stairs: flat,
      warm: 0,
    }

    if origin == destination { @deliver(lot) } else { @send_on(origin, lot, link, is_origin: true) }
    done += size
  }
}

inline fn Depots.unload(edit self, arrival: Arrival) {
  depot = @lanes.all[arrival.lane].to
  while @lanes.all[arrival.lane].take_due(arrival.minute) is some(lot) {
    if lot.destination == depot {
      @deliver(lot)
    } else {
      @send_on(depot, lot, @routes.link_at(lot.step, lot.destination), is_origin: false)
    }
  }
}

// Sorts a lot, and puts it on as many trucks as it needs.
inline fn Depots.send_on(edit self, depot: u32, whole: Lot, link: u32, is_origin: Bool) {
  var lot = whole
  while lot.count > 0 {
    edit site = @sites[depot]
    edit dock = @docks[link]
    turn = site.sorter.next_turn(lot.arrives)
    sorted = lot.arrives + turn.queued
    if not dock.find_truck(sorted) { return @strand(depot, lot) }

    // A lot has room for one set of stairs, so after its origin it can't span two minutes.
    truck = dock.truck
    docked = truck.departs - sorted
    sorted_in_time = turn.stairs.count_within(if is_origin { docked } else { 0 })
    count = u32(min(min(lot.count, dock.room), sorted_in_time))
    site.sorter.sort(lot.arrives, count)
    dock.fill(count)

    // At an unchilled depot, they're all warm for just as long.
    warm_here = turn.queued + if site.is_chilled { 0 } else { docked }
    stairs = if not is_origin { lot.stairs } else if site.is_chilled { turn.stairs } else { flat }
    site.warm_minutes += count * warm_here + if is_origin { stairs.total(count) } else { 0 }
    @outcome.warm_on_trucks += Int(count) * truck.warm_ride
    @lanes.all[truck.lane].add(Lot {
      ..lot,
      count,
      step: lot.step + 1,
      arrives: truck.departs + truck.travel,
      stairs,
      warm: lot.warm + warm_here + truck.warm_ride,
    })

    @note_stop(depot, Lot { ..lot, count }, turn, :departed, u32(docked), truck.exit)
    lot.drop_first(count)
  }
}

inline fn Depots.deliver(edit self, lot: Lot) {
  edit site = @sites[lot.destination]
  turn = site.sorter.next_turn(lot.arrives)
  site.sorter.sort(lot.arrives, lot.count)
  site.warm_minutes += lot.count * turn.queued + turn.stairs.total(lot.count)
  @note_stop(lot.destination, lot, turn, :delivered)
  @finish(FinishedLot {
    first: lot.first,
    count: lot.count,
    depot: lot.destination,
    is_stranded: false,
    minute: lot.arrives + turn.queued,
    warm: lot.warm + turn.queued,
    first_stairs: lot.stairs,
    last_stairs: turn.stairs,
  })
}

// A lot that has no truck left waits for the end of the schedule.
fn Depots.strand(edit self, depot: u32, whole: Lot) {
  hint.no_inline()

  var lot = whole
  while lot.count > 0 {
    edit site = @sites[depot]
    turn = site.sorter.next_turn(lot.arrives)
    count = u32(min(lot.count, turn.stairs.count_within(0)))
    site.sorter.sort(lot.arrives, count)

    minute = max(@end_of_schedule, lot.arrives + turn.queued)
    warm_here = if site.is_chilled { turn.queued } else { minute - lot.arrives }
    site.warm_minutes += count * warm_here
    @note_stop(depot, Lot { ..lot, count }, turn, :stranded)
    @finish(FinishedLot {
      first: lot.first,
      count,
      depot,
      is_stranded: true,
      minute,
      warm: lot.warm + warm_here,
      first_stairs: lot.stairs,
      last_stairs: flat,
    })

    lot.drop_first(count)
  }
}

inline fn Depots.note_stop(
  edit self,
  depot: u32,
  lot: Lot,
  turn: Turn,
  ending: Ending,
  docked: u32 = 0,
  exit: u32 = 0,
) {
  if @detail is :summary(_) | :finishes { return }
  page = @sites[depot].page
  depth = @routes.depth(lot.step)
  @pages[page].add_stop(Stop {
    first: lot.first,
    count: lot.count,
    depth,
    phase: turn.stairs.phase,
    queued: turn.queued,
    ending,
    docked,
    exit,
  })

  if @pages[page].size() == @page_size { @turn_page(page) }
}

inline fn Depots.finish(edit self, lot: FinishedLot) {
  @outcome.summary.add(lot)
  if @detail is not :finishes { return }
  @pages[0].add_finish(lot)
  if @pages[0].size() == @page_size { @turn_page(0) }
}

fn Depots.turn_page(edit self, number: Size) {
  hint.no_inline()

  if @detail is :pages_by_group(_) {
    @full_pages.push((number, @pages[number].tear_off()))
  } else if @pages[number].size() > 0 {
    @outcome.pages.push(@pages[number].file(@network.shelf_count()))
  }
}

pub inline fn Depots.hand_over_pages(edit self, hand_over: fn(Size, take Page)) {
  if @full_pages.is_empty() { return }
  for (number, page) in take @full_pages.take() { hand_over(number, page) }
}

// Call this after the last event. It hands over every group's last page, even if that's empty.
pub fn Depots.close(take self, hand_over: fn(Size, take Page)) -> Outcome {
  if @lanes.all.any(lane => not lane.is_empty()) { panic("a lot missed its truck's arrival") }
  for number in 0..@pages.size { @turn_page(number) }
  @hand_over_pages(hand_over)
  @outcome.warm_at_depot = @sites.map(site => site.warm_minutes)
  take @outcome
}
