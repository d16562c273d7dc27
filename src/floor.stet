// What happens to parcels inside depots. It's the same on both kinds of routes.
//
// A lot is sorted, and then departs, is delivered or is stranded. To depart, it has a Dispatcher
// choose its truck, is given the warm minutes of its Wait, and is loaded and recorded by `depart`.
//
// Proved: a parcel is sorted by its depot's sorter, whether or not that's shared, and takes a full
// parcel's share of its time. It leaves the sorter in a later minute than it arrived, and no later
// than its truck leaves. That's the minute in which the sorter would finish it, however its lot is
// split. This starts once it has reached a depot, and relies on the checks that group.stet lists.
// warmth.stet says what's proved of its warm minutes.
// Only tested: that it's handed in when and where the file says, which parcel goes first, that it
// gets the right truck, and that the truck brings it to the right depot.
import ./claims { holds }
import ./dispatcher { Dispatcher }
import ./dock { Truck }
import ./journal { Page, is_packable_stop }
import ./lanes { Lane, Lanes }
import ./lot { Lot, flat, max_lot, shelf_size }
import ./network { Depot, HandIn, Network, end_of_time }
import ./outcome { Detail, Ending, FinishedLot, Outcome, Stop, Visit }
import ./recorder { Recorder, Wanted }
import ./repeats { Event }
import ./sorter { Sorter }
import ./warmth { Stay, has_ended, has_left }

// `warm_waits` is 1 at an unchilled depot, and otherwise 0.
data DepotState { warm_waits: u32 where it <= 1, page: u32, warm_minutes: i128 = 0 }

spec fn DepotState.stay(self, sorter: Sorter, arrived: Int, ahead: Int, leaves: Int) -> Stay {
  Stay { sorter, is_chilled: @warm_waits == 0, arrived, ahead, leaves }
}

spec fn DepotState.stands_for(self, depot: Depot) -> Bool { (@warm_waits == 0) == depot.is_chilled }

// How the first of some parcels waits for its truck. `page` is its depot's, and the next three are
// as in a Stop.
data Wait { truck: Truck, warm: Int, page: u32, queued: Int, phase: u16, docked: u32 }

inline fn DepotState.wait(self, arrived: u32, queued: Int, phase: u16, truck: Truck) -> Wait {
  docked = truck.departs - u32(arrived + queued)
  Wait { truck, warm: queued + docked * @warm_waits, page: @page, queued, phase, docked }
}

// The lot as it will be when the truck arrives.
inline fn Wait.put_on_truck(self, lot: Lot) -> Lot {
  Lot {
    ..lot,
    step: lot.step + 1,
    arrives: @truck.arrives(),
    warm: lot.warm + @warm + @truck.warm_ride,
  }
}

inline fn Wait.stop(self, lot: Lot, depth: u32) -> Stop {
  Wait { queued, phase, docked, truck, .. } = self
  Lot { first, count, .. } = lot
  Stop { first, count, depth, phase, ending: :departed, queued, docked, exit: truck.exit }
}

pub type Floor {
  pub readonly network: read Network,
  pub readonly end_of_schedule: Int,
  // When the last lot that has been loaded arrives.
  pub readonly last_arrival: Int = 0,
  pub readonly sorters: List<Sorter>,
  shares_sorters: Bool,
  states: List<DepotState>,
  pub readonly recorder: Recorder,
}
  // The rules for warm minutes are applied to what the planners supplied.
  claim @sorters.size == @network.sorters.size and @states.size == @network.depots.size
  claim every number, sorter in @sorters {
    sorter.parcels_per_hour == @network.sorters[number].parcels_per_hour
  }
  claim every number, state in @states { state.stands_for(@network.depots[number]) }
  claim @shares_sorters or every number, depot in @network.depots { depot.sorter == number }
  claim @recorder.outcome.summary.warm_limit == @network.warm_limit
  // No sorter ever goes back, or saves time on a parcel. proofs/sorter.stet has what follows.
  claim every method { have_gone_on(@sorters, old @sorters) }

pub spec fn have_gone_on(sorters: [Sorter], earlier: [Sorter]) -> Bool {
  sorters.size == earlier.size
    and every number, sorter in sorters { sorter.comes_after(earlier[number]) }
}

pub fn Floor.new(network: Network, detail: Detail) -> Floor {
  from network
  claim identical(result.network, network) and result.end_of_schedule == network.end_of_schedule()

  recorder = Recorder.new(network, detail)
  Floor {
    network,
    end_of_schedule: network.end_of_schedule(),
    sorters: network.sorters.map(setup => Sorter.new(setup.parcels_per_hour)),
    shares_sorters: network.shares_sorters(),
    states: List.filled_by(network.depots.size, depot => DepotState {
      warm_waits: u32(Int(not network.depots[depot].is_chilled)),
      page: recorder.page_of(depot),
    }),
    recorder,
  }
}

// Looking it up adds about 3% to a run, which a network that shares no sorter needn't pay.
inline fn Floor.sorter_of(self, depot: u32) -> Size {
  claim if @network.depots.get(depot) is some(given) { result == given.sorter }

  if @shares_sorters { @network.depots[depot].sorter } else { depot }
}

pub inline fn Floor.unload_each<D: Dispatcher>(
  edit self,
  edit dispatcher: D,
  edit lanes: Lanes,
  minute: u32,
  arrivals: [Event],
  wanted: Wanted,
) {
  proved require dispatcher.is_ready(lanes, minute), lanes.await_only(minute, arrivals)
  claim dispatcher.is_ready(lanes, minute)
  claim lanes.are_unloaded_from(old lanes, minute) and lanes.are_due_after(minute)

  for at, arrival in arrivals {
    invariant every number in 0..lanes.arrival_times.size {
      lanes.all[number].first_arrival() > minute
        or lanes.all[number].first_arrival() == (old lanes).all[number].first_arrival()
    }

    invariant every done in arrivals[..at] { lanes.all[done.id].first_arrival() > minute }

    @unload(edit dispatcher, edit lanes, minute, arrival.id, wanted)
  }
}

inline fn Floor.unload<D: Dispatcher>(
  edit self,
  edit dispatcher: D,
  edit lanes: Lanes,
  minute: u32,
  number: u32,
  wanted: Wanted,
) {
  proved require dispatcher.is_ready(lanes, minute), lanes.is_sound()
  proved require number < lanes.all.size, lanes.all[number].first_arrival() >= minute
  claim dispatcher.is_ready(lanes, minute)
  claim lanes.is_sound()
    and lanes.has_same_plan(old lanes)
    and lanes.all[number].first_arrival() > minute
  claim every other in 0..lanes.all.size {
    other == number or lanes.kept_front(old lanes, other, minute)
  }

  if lanes.all[number].has_due(minute) {
    var lane = lanes.all[number].lend()
    spec (emptied, lent) = (lanes, lane)
    loop {
      // The lot at the front is due, and those before it have gone on later trucks.
      invariant lane.first_arrival() == minute
        and lane.is_drained_from(lent)
        and dispatcher.is_ready(lanes, minute)
        and lanes.are_loaded_from(emptied, minute)

      if lane.front().destination == lane.to {
        @deliver(dispatcher, edit lane, minute, wanted)
      } else {
        @pass_on(edit dispatcher, edit lanes, edit lane, minute, wanted)
      }

      if not lane.has_due(minute) { break }
    }

    lanes.all[number].take_back(lane)
  }

  lanes.all[number].end_minute(minute)
}

pub inline fn Floor.hand_in_each<D: Dispatcher>(
  edit self,
  edit dispatcher: D,
  edit lanes: Lanes,
  minute: u32,
  hand_ins: [HandIn],
  wanted: Wanted,
) {
  proved require dispatcher.is_ready(lanes, minute), lanes.is_sound()
  claim dispatcher.is_ready(lanes, minute) and lanes.are_loaded_from(old lanes, minute)

  for hand_in in hand_ins {
    @hand_in(edit dispatcher, edit lanes, minute, hand_in, wanted)
  }
}

// Cuts a hand-in into lots, one for each truck that it needs, or more if they'd be too large.
inline fn Floor.hand_in<D: Dispatcher>(
  edit self,
  edit dispatcher: D,
  edit lanes: Lanes,
  minute: u32,
  hand_in: HandIn,
  wanted: Wanted,
) {
  proved require dispatcher.is_ready(lanes, minute), lanes.is_sound()
  claim dispatcher.is_ready(lanes, minute) and lanes.are_loaded_from(old lanes, minute)

  HandIn { first_parcel, count, origin, destination, .. } = hand_in
  (step, course) = dispatcher.start(origin, destination)
  var first = first_parcel
  end = first_parcel + count
  while first < end {
    size = min(min(end - first, max_lot), shelf_size - first % shelf_size)
    lot = Lot { first, count: size, step, destination, arrives: minute, stairs: flat, warm: 0 }
    first += if origin == destination {
      @deliver_at_origin(dispatcher, lot, wanted)
    } else {
      @leave_origin(edit dispatcher, edit lanes, origin, course, lot, wanted)
    }
  }
}

// Sorts as much of a lot as goes on one truck from its origin, and returns how many parcels went.
inline fn Floor.leave_origin<D: Dispatcher>(
  edit self,
  edit dispatcher: D,
  edit lanes: Lanes,
  depot: u32,
  course: D.Course,
  lot: Lot,
  wanted: Wanted,
) -> u32 {
  proved require dispatcher.is_ready(lanes, lot.arrives), lanes.is_sound()
  proved require lot.is_sound(), lot.warm == 0, lot.stairs == flat
  claim dispatcher.is_ready(lanes, lot.arrives) and lanes.are_loaded_from(old lanes, lot.arrives)
  claim 1 <= result <= lot.count
  claim @sorters[@network.depots[depot].sorter].has_sorted(
    (old @sorters)[@network.depots[depot].sorter],
    lot.arrives,
    result,
  )

  number = @sorter_of(depot)
  turn = @sorters[number].next_turn(lot.arrives)
  spec sorter = @sorters[number]
  sorted = lot.arrives + turn.queued
  space = dispatcher.choose(course, sorted, lanes) else {
    count = min(lot.count, turn.in_first_minute())
    @sorters[number].sort(lot.arrives, count)
    state = @states[depot]
    spec stay = state.stay(sorter, lot.arrives, 0, @end_of_schedule)
    dispatcher.strand(count)
    @strand(
      depot,
      Lot { ..lot, count },
      dispatcher.depth(lot.step),
      turn.queued,
      wanted,
      proof_only(stay),
    )
    return count
  }

  count = turn.stairs().count_within(space.good_until - u32(sorted), min(lot.count, space.room))
  @sorters[number].sort(lot.arrives, count)

  // At an unchilled depot, they're all warm for just as long.
  edit state = @states[depot]
  spec before = state
  wait = state.wait(lot.arrives, turn.queued, turn.stairs().phase, space.truck)
  stairs = turn.stairs().flat_if(state.warm_waits)
  spec stay = before.stay(sorter, lot.arrives, 0, space.truck.departs)
  prove every index in 0..count {
    stay.sorted(index) <= stay.leaves and stay.warm(index) == wait.warm + stairs.exact_rise(index)
  }

  if wanted.totals {
    state.warm_minutes += count * wait.warm + stairs.total(count)
    proof stay.total_by_stairs(wait.warm, stairs, count)
    holds(proof_only(state.warm_minutes == before.warm_minutes + stay.total(count)))
  }

  loaded = wait.put_on_truck(Lot { ..lot, count, stairs })
  @depart(edit dispatcher, edit lanes, depot, course, lot, loaded, wait, wanted, proof_only(stay))
  count
}

// Sorts lots from the front of a lane for one minute, or until one is to be delivered, and puts
// them on their next trucks. A lot has room for only its origin's stairs, so it can't span two
// minutes here.
inline fn Floor.pass_on<D: Dispatcher>(
  edit self,
  edit dispatcher: D,
  edit lanes: Lanes,
  edit lane: Lane,
  minute: u32,
  wanted: Wanted,
) {
  proved require dispatcher.is_ready(lanes, minute), lanes.is_sound()
  proved require lane.first_arrival() == minute
  claim dispatcher.is_ready(lanes, minute) and lanes.are_loaded_from(old lanes, minute)
  claim lane.is_drained_from(old lane)

  depot = lane.to
  state = @states[depot]
  number = @sorter_of(depot)
  sorter = @sorters[number]
  turn = sorter.next_turn(minute)
  sorted = minute + turn.queued
  var left = turn.in_first_minute(), warm_minutes = 0
  spec var ahead = 0
  spec var total = 0
  loop {
    invariant dispatcher.is_ready(lanes, minute) and lanes.are_loaded_from(old lanes, minute)
    invariant lane.is_drained_from(old lane) and lane.first_arrival() == minute and left > 0
    invariant ahead >= 0 and ahead + left == turn.in_first_minute()
    invariant @states.size == old @states.size
      and @sorters == old @sorters
      and @states[depot].warm_waits == state.warm_waits
    invariant if wanted.totals {
      @states[depot].warm_minutes + warm_minutes == state.warm_minutes + total
    }

    lot = lane.front()
    holds(proof_only(lot.arrives == minute))
    course = dispatcher.course_at(depot, lot)
    var count = min(lot.count, left)
    prove every index in 0..count { sorter.sorts_at(minute, ahead + index) == sorted }
    if dispatcher.choose(course, sorted, lanes) is some(space) {
      count = min(count, space.room)
      wait = state.wait(minute, turn.queued, 0, space.truck)
      spec stay = state.stay(sorter, minute, ahead, space.truck.departs)
      loaded = wait.put_on_truck(Lot { ..lot, count })
      @depart(
        edit dispatcher,
        edit lanes,
        depot,
        course,
        lot,
        loaded,
        wait,
        wanted,
        proof_only(stay),
      )

      if wanted.totals { warm_minutes += count * wait.warm }
      proof stay.total_if_equal(wait.warm, count)
      spec total += stay.total(count)
    } else {
      spec stay = state.stay(sorter, minute, ahead, @end_of_schedule)
      dispatcher.strand(count)
      @strand(
        depot,
        Lot { ..lot, count },
        dispatcher.depth(lot.step),
        turn.queued,
        wanted,
        proof_only(stay),
      )
      spec total += stay.total(count)
    }

    spec ahead += count
    left -= count
    if count == lot.count { lane.drop_front() } else { lane.split_front(count) }
    if left == 0 or not lane.has_due(minute) or lane.front().destination == depot { break }
  }

  @sorters[number].sort(minute, turn.in_first_minute() - left)
  if wanted.totals { @states[depot].warm_minutes += warm_minutes }
  holds(proof_only(number == @network.depots[depot].sorter))
  holds(proof_only(@sorters[number].has_sorted(sorter, minute, ahead)))
  holds(proof_only(not wanted.totals or @states[depot].warm_minutes == state.warm_minutes + total))
}

// Loads and records the first of a lot's parcels, which are `loaded` once they're on their truck.
inline fn Floor.depart<D: Dispatcher>(
  edit self,
  edit dispatcher: D,
  edit lanes: Lanes,
  depot: u32,
  course: D.Course,
  lot: Lot,
  loaded: Lot,
  wait: Wait,
  wanted: Wanted,
  stay: ProofOnly<Stay>,
) {
  proved require loaded.is_sound(), has_left(loaded, lot, stay, wait.truck)
  proved require dispatcher.can_load(course, wait.truck, loaded, lanes)
  proved require stay.is_told_by(wait.stop(loaded, 0)), is_packable_stop(wait.stop(loaded, 0))

  dispatcher.load(course, wait.truck, loaded, edit lanes)
  if loaded.arrives > @last_arrival { @last_arrival = loaded.arrives }
  if wanted.totals {
    @recorder.add_rides(Int(loaded.count) * wait.truck.warm_ride)
  }

  if not wanted.stops { return }

  @recorder.add_stop(wait.page, wait.stop(loaded, dispatcher.depth(lot.step)), stay)
  if wanted.visits {
    visit = Visit { depot, arrived: lot.arrives, warm: loaded.warm, stairs: loaded.stairs }
    @recorder.add_visit(wait.page, visit)
  }
}

fn Floor.deliver_at_origin(edit self, dispatcher: any Dispatcher, lot: Lot, wanted: Wanted) -> u32 {
  proved require lot.is_sound()

  var lane = Lane.new(lot.destination, end_of_time)
  lane.add(lot)
  @deliver(dispatcher, edit lane, lot.arrives, wanted)
  lot.count
}

// Delivers lots from the front of a lane, until one has to go further.
inline fn Floor.deliver(
  edit self,
  dispatcher: any Dispatcher,
  edit lane: Lane,
  minute: u32,
  wanted: Wanted,
) {
  proved require lane.first_arrival() == minute
  claim lane.is_drained_from(old lane)

  depot = lane.to
  number = @sorter_of(depot)
  var sorter = @sorters[number]
  page = @states[depot].page
  first_turn = sorter.next_turn(minute)
  var count: u32 = 0
  spec (before, earlier) = (@states[depot], sorter)
  loop {
    invariant sorter.has_sorted(earlier, minute, count) and @states == old @states

    lot = lane.front()
    holds(proof_only(lot.arrives == minute))
    turn = sorter.next_turn(minute)
    spec stay = before.stay(earlier, minute, count, 0)

    sorter.sort(minute, lot.count)
    count += lot.count
    finished = FinishedLot {
      first: lot.first,
      count: lot.count,
      depot,
      is_stranded: false,
      minute: minute + turn.queued,
      warm: lot.warm + turn.queued,
      first_stairs: lot.stairs,
      last_stairs: turn.stairs(),
    }

    holds(proof_only(has_ended(finished, lot, stay)))
    @recorder.add_finish(page, finished, minute, wanted)
    if wanted.stops {
      stop = Stop {
        ..stop_of(lot, dispatcher.depth(lot.step), turn.queued, :delivered),
        phase: turn.stairs().phase,
      }

      @recorder.add_stop(page, stop, proof_only(stay))
    }

    lane.drop_front()
    if not lane.has_due(minute) or lane.front().destination != depot { break }
  }

  @sorters[number] = sorter
  if wanted.totals {
    @states[depot].warm_minutes += first_turn.total_queued(count)
  }

  spec all = before.stay(earlier, minute, 0, 0)
  proof all.total_by_turn(first_turn, count)
  holds(proof_only(number == @network.depots[depot].sorter))
  holds(proof_only(@sorters[number].has_sorted(earlier, minute, count)))
  holds(
    proof_only(
      not wanted.totals or @states[depot].warm_minutes == before.warm_minutes + all.total(count)
    )
  )
}

// A lot that has no truck left waits for the end of the schedule. It was all sorted in one minute.
fn Floor.strand(
  edit self,
  depot: u32,
  lot: Lot,
  depth: u32,
  queued: Int,
  wanted: Wanted,
  stay: ProofOnly<Stay>,
) {
  proved require lot.is_sound(),
    depot < @states.size,
    60 * (lot.count - 1) < stay.sorter.parcels_per_hour
  proved require stay.is_chilled == (@states[depot].warm_waits == 0),
    stay.leaves == @end_of_schedule
  proved require stay.arrived == lot.arrives,
    every index in 0..lot.count { stay.sorted(index) == lot.arrives + queued }
  claim @states.size == old @states.size
  claim @sorters == old @sorters and @states[depot].warm_waits == (old @states)[depot].warm_waits
  claim if wanted.totals {
    @states[depot].warm_minutes == (old @states)[depot].warm_minutes + stay.total(lot.count)
  }

  DepotState { warm_waits, page, .. } = @states[depot]
  minute = max(@end_of_schedule, lot.arrives + queued)
  warm_here = if warm_waits == 0 { queued } else { minute - lot.arrives }
  proof stay.total_if_equal(warm_here, lot.count)
  if wanted.totals { @states[depot].warm_minutes += lot.count * warm_here }
  if wanted.stops {
    @recorder.add_stop(page, stop_of(lot, depth, queued, :stranded), stay)
  }

  finished = FinishedLot {
    first: lot.first,
    count: lot.count,
    depot,
    is_stranded: true,
    minute,
    warm: lot.warm + warm_here,
    first_stairs: lot.stairs,
    last_stairs: flat,
  }

  holds(proof_only(has_ended(finished, lot, stay)))
  @recorder.add_finish(page, finished, lot.arrives, wanted)
}

inline fn stop_of(lot: Lot, depth: u32, queued: Int, ending: Ending) -> Stop {
  Stop { first: lot.first, count: lot.count, depth, phase: 0, ending, queued, docked: 0, exit: 0 }
}

pub inline fn Floor.end_minute(edit self) { @recorder.turn_full_pages() }

pub inline fn Floor.hand_over_pages(edit self, hand_over: fn(Size, take Page)) {
  @recorder.hand_over_pages(hand_over)
}

pub fn Floor.close(take self, hand_over: fn(Size, take Page)) -> Outcome {
  warm_at_depot = @states.map(state => state.warm_minutes)
  Outcome { ..(take @recorder).close(hand_over), warm_at_depot }
}
