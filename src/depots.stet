// What happens to parcels inside depots: sorting, waiting, loading and getting warm.
//
// There's no clock here. The caller says when to handle each minute, and carries the loads that go
// to other groups.
import ./agenda { Agenda }
import ./dock { Dock, Truck }
import ./journal { Page }
import ./lanes { Lane, Lanes }
import ./lot { Lot, flat, max_lot, shelf_size }
import ./network { HandIn, Network, end_of_time }
import ./outcome { Detail, Ending, FinishedLot, Outcome, Stop }
import ./repeats { Event }
import ./routes { Routes }
import ./sorter { Sorter }

// `warm_waits` is 1 at an unchilled depot, and otherwise 0.
data Site { sorter: Sorter, warm_waits: u32, page: u32, warm_minutes: i128 = 0 }

pub type Depots {
  network: read Network,
  routes: read Routes,
  detail: Detail,
  end_of_schedule: Int,
  sites: List<Site>,
  // One for each link.
  docks: List<Dock>,
  pub lanes: Lanes,
  pages: List<Page>,
  page_size: Size,
  // With `pages_by_group`, these are the full pages that have yet to be handed over.
  full_pages: List<(Size, Page)> = [],
  outcome: Outcome,
}

// Only the depots that `is_own` marks are simulated.
pub fn Depots.new(network: Network, routes: Routes, is_own: [Bool], detail: Detail) -> Depots {
  from network, routes
  claim result.lanes.is_for(network, routes, is_own)

  lanes = Lanes.new(network, routes, is_own)
  var docks = List.filled_by(network.links.size, link => Dock.new(link, lanes.timetable))
  for lane, number in lanes.services {
    invariant every link, dock in docks {
      dock.is_unused() and dock.link == link and dock.timetable == lanes.timetable
    }

    service = network.services[number]
    if is_own[network.links[service.link].from] {
      docks[service.link].add_service(Truck.first_of(service, lane))
    }
  }

  page_of = if detail is :pages_by_group(groups) {
    groups
  } else {
    network.depots.map(_ => Size(0))
  }

  Depots {
    network,
    routes,
    detail,
    end_of_schedule: network.end_of_schedule(),
    sites: List.filled_by(network.depots.size, depot => Site {
      sorter: Sorter.new(network.depots[depot].parcels_per_hour),
      warm_waits: u32(Int(not network.depots[depot].is_chilled)),
      page: u32(page_of[depot]),
    }),
    docks,
    lanes,
    pages: List.filled(1 + (page_of.max() else 0), Page.new()),
    page_size: journal.page_size(network.shelf_count()),
    outcome: Outcome.new(network, detail),
  }
}

// What a run has to work out. The loops below are compiled once for each Detail, with this fixed.
data Work { totals: Bool = false, finishes: Bool = false, stops: Bool = false }

// Handles the agenda's next minute, and returns how many events it had.
pub fn Depots.handle_minute(edit self, edit agenda: Agenda) -> Int {
  proved require agenda.is_sound()
  claim agenda.is_sound()

  var count = 0
  agenda.take_minute((minute, arrivals, hand_ins) => {
    @unload_all(minute, arrivals)
    @hand_in_all(hand_ins)
    count = arrivals.size + hand_ins.size
  })

  for number in 0..@pages.size {
    if @pages[number].size() >= @page_size { @turn_page(number) }
  }

  count
}

simd fn Depots.unload_all(edit self, minute: u32, arrivals: [Event]) {
  for arrival in arrivals { @lanes.all[arrival.id].prefetch() }
  match @detail {
    :summary(_) => for arrival in arrivals { @unload(minute, arrival.id, Work { totals: true }) }
    :finishes => for arrival in arrivals { @unload(minute, arrival.id, Work { finishes: true }) }
    :histories => for arrival in arrivals { @unload(minute, arrival.id, Work { stops: true }) }
    :pages_by_group(_) => for arrival in arrivals {
      @unload(minute, arrival.id, Work { totals: true, stops: true })
    }
  }
}

simd fn Depots.hand_in_all(edit self, hand_ins: [HandIn]) {
  match @detail {
    :summary(_) => for hand_in in hand_ins { @hand_in(hand_in, Work { totals: true }) }
    :finishes => for hand_in in hand_ins { @hand_in(hand_in, Work { finishes: true }) }
    :histories => for hand_in in hand_ins { @hand_in(hand_in, Work { stops: true }) }
    :pages_by_group(_) => for hand_in in hand_ins {
      @hand_in(hand_in, Work { totals: true, stops: true })
    }
  }
}

// Cuts a hand-in into lots, one for each truck that it needs, or more if they'd be too large.
inline fn Depots.hand_in(edit self, hand_in: HandIn, work: Work) {
  HandIn { minute, first_parcel, count, origin, destination } = hand_in
  (step, link) = @routes.start(origin, destination)
  var first = first_parcel
  end = first_parcel + count
  while first < end {
    size = min(min(end - first, max_lot), shelf_size - first % shelf_size)
    lot = Lot { first, count: size, step, destination, arrives: minute, stairs: flat, warm: 0 }
    first += if origin == destination {
      @deliver_at_origin(lot, work)
    } else {
      @send_off(origin, lot, link, work)
    }
  }
}

// Sorts as much of a lot as goes on one truck from its origin, and returns how many parcels went.
inline fn Depots.send_off(edit self, depot: u32, lot: Lot, link: u32, work: Work) -> u32 {
  edit site = @sites[depot]
  edit dock = @docks[link]
  turn = site.sorter.next_turn(lot.arrives)
  sorted = lot.arrives + turn.queued
  if not dock.find_truck(sorted) {
    count = min(lot.count, turn.in_first_minute())
    site.sorter.sort(lot.arrives, count)
    @strand(depot, Lot { ..lot, count }, turn.queued, work)
    return count
  }

  truck = dock.truck
  docked = truck.departs - u32(sorted)
  count = turn.stairs().count_within(docked, min(lot.count, dock.room))
  site.sorter.sort(lot.arrives, count)
  dock.fill(count)

  // At an unchilled depot, they're all warm for just as long.
  warm_here = turn.queued + docked * site.warm_waits
  stairs = turn.stairs().flat_if(site.warm_waits)
  if work.totals {
    site.warm_minutes += count * warm_here + stairs.total(count)
    @outcome.warm_on_trucks += Int(count) * truck.warm_ride
  }

  @lanes.all[truck.lane].add(Lot {
    ..lot,
    count,
    step: lot.step + 1,
    arrives: truck.arrives(),
    stairs,
    warm: warm_here + truck.warm_ride,
  })

  if work.stops {
    @pages[site.page].add_stop(Stop {
      ..@stop_of(lot, turn.queued, :departed),
      count,
      phase: turn.stairs().phase,
      docked,
      exit: truck.exit,
    })
  }

  count
}

fn Depots.deliver_at_origin(edit self, lot: Lot, work: Work) -> u32 {
  var lane = Lane.new(lot.destination, end_of_time)
  lane.add(lot)
  @deliver(edit lane, lot.arrives, work)
  lot.count
}

inline fn Depots.unload(edit self, minute: u32, number: u32, work: Work) {
  if @lanes.all[number].has_due(minute) {
    var lane = @lanes.all[number].lend()
    loop {
      if lane.front().destination == lane.to {
        @deliver(edit lane, minute, work)
      } else {
        @pass_on(edit lane, minute, work)
      }

      if not lane.has_due(minute) { break }
    }

    @lanes.all[number].take_back(lane)
  }

  @lanes.all[number].end_minute(minute)
}

// Sorts lots from the front of a lane for one minute, or until one is to be delivered, and puts
// them on their next trucks. A lot has room for only its origin's stairs, so it can't span two
// minutes here.
inline fn Depots.pass_on(edit self, edit lane: Lane, minute: u32, work: Work) {
  proved require not lane.lots.is_empty()

  depot = lane.to
  Site { sorter, warm_waits, page, .. } = @sites[depot]
  turn = sorter.next_turn(minute)
  sorted = minute + turn.queued
  var left = turn.in_first_minute(), warm_minutes = 0
  loop {
    invariant not lane.lots.is_empty()

    lot = lane.front()
    edit dock = @docks[@routes.link_at(lot.step, lot.destination)]
    var count = min(lot.count, left)
    if dock.find_truck(sorted) {
      count = min(count, dock.room)
      dock.fill(count)
      truck = dock.truck
      docked = truck.departs - u32(sorted)
      warm_here = turn.queued + docked * warm_waits
      warm = lot.warm + warm_here + truck.warm_ride
      @lanes.all[truck.lane].add(Lot {
        ..lot,
        count,
        step: lot.step + 1,
        arrives: truck.arrives(),
        warm,
      })

      if work.totals {
        warm_minutes += count * warm_here
        @outcome.warm_on_trucks += Int(count) * truck.warm_ride
      }

      if work.stops {
        @pages[page].add_stop(Stop {
          ..@stop_of(lot, turn.queued, :departed),
          count,
          docked,
          exit: truck.exit,
        })
      }
    } else {
      @strand(depot, Lot { ..lot, count }, turn.queued, work)
    }

    left -= count
    if count == lot.count { lane.drop_front() } else { lane.split_front(count) }
    if left == 0 or not lane.has_due(minute) or lane.front().destination == depot { break }
  }

  @sites[depot].sorter.sort(minute, turn.in_first_minute() - left)
  if work.totals { @sites[depot].warm_minutes += warm_minutes }
}

// Delivers lots from the front of a lane, until one has to go further.
inline fn Depots.deliver(edit self, edit lane: Lane, minute: u32, work: Work) {
  proved require not lane.lots.is_empty()

  depot = lane.to
  var sorter = @sites[depot].sorter
  page = @sites[depot].page
  first_turn = sorter.next_turn(minute)
  var count: u32 = 0
  loop {
    invariant not lane.lots.is_empty()

    lot = lane.front()
    turn = sorter.next_turn(minute)
    sorter.sort(minute, lot.count)
    count += lot.count
    finished = FinishedLot {
      first: lot.first,
      count: lot.count,
      depot,
      is_stranded: false,
      minute: minute + turn.queued,
      warm: lot.warm + turn.queued,
      first_stairs: lot.stairs,
      last_stairs: turn.stairs(),
    }

    @finish(finished, work)
    if work.stops {
      @pages[page].add_stop(Stop {
        ..@stop_of(lot, turn.queued, :delivered),
        phase: turn.stairs().phase,
      })
    }

    lane.drop_front()
    if not lane.has_due(minute) or lane.front().destination != depot { break }
  }

  @sites[depot].sorter = sorter
  if work.totals { @sites[depot].warm_minutes += first_turn.total_queued(count) }
}

// A lot that has no truck left waits for the end of the schedule. It was all sorted in one minute.
fn Depots.strand(edit self, depot: u32, lot: Lot, queued: Int, work: Work) {
  edit site = @sites[depot]
  minute = max(@end_of_schedule, lot.arrives + queued)
  warm_here = if site.warm_waits == 0 { queued } else { minute - lot.arrives }
  if work.totals { site.warm_minutes += lot.count * warm_here }
  if work.stops { @pages[site.page].add_stop(@stop_of(lot, queued, :stranded)) }
  finished = FinishedLot {
    first: lot.first,
    count: lot.count,
    depot,
    is_stranded: true,
    minute,
    warm: lot.warm + warm_here,
    first_stairs: lot.stairs,
    last_stairs: flat,
  }

  @finish(finished, work)
}

inline fn Depots.stop_of(self, lot: Lot, queued: Int, ending: Ending) -> Stop {
  depth = @routes.depth(lot.step)
  Stop { first: lot.first, count: lot.count, depth, phase: 0, ending, queued, docked: 0, exit: 0 }
}

inline fn Depots.finish(edit self, lot: FinishedLot, work: Work) {
  if work.totals { @outcome.summary.add(lot) }
  if work.finishes { @pages[0].add_finish(lot) }
}

fn Depots.turn_page(edit self, number: Size) {
  if @detail is :pages_by_group(_) {
    @full_pages.push((number, @pages[number].tear_off()))
  } else if @pages[number].size() > 0 {
    @outcome.pages.push(@pages[number].file(@network.shelf_count()))
  }
}

pub inline fn Depots.hand_over_pages(edit self, hand_over: fn(Size, take Page)) {
  if @full_pages.is_empty() { return }
  for (number, page) in take @full_pages.take() { hand_over(number, page) }
}

// Call this after the last event. It hands over every group's last page, even if that's empty.
pub fn Depots.close(take self, hand_over: fn(Size, take Page)) -> Outcome {
  if @lanes.all.any(lane => not lane.is_empty()) { panic("a lot missed its truck's arrival") }
  for number in 0..@pages.size { @turn_page(number) }
  @hand_over_pages(hand_over)
  @outcome.warm_at_depot = @sites.map(site => site.warm_minutes)
  take @outcome
}
