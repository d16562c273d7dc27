// Some depots, with the lanes that lead to and from them, taken a minute at a time.
//
// There's no clock here. The caller says when to handle each minute, and carries the loads that go
// to other groups. floor.stet has what happens to each lot, and dispatcher.stet gives it its truck.
//
// Proved: a lot is unloaded only in the minute when its truck arrives, and none is left over from
// that minute. That truck is on the timetable, and a lane gives its lots back in the order that
// they went in. This relies on the checks that group.stet lists. The lots of a truck that's
// received join one lane just as they were sent.
// Only tested: that they join the right lane.
import ./agenda { Agenda }
import ./dispatcher { Dispatch }
import ./fixed_dispatcher { FixedDispatcher }
import ./floor { Floor, have_gone_on }
import ./journal { Page }
import ./lanes { Lanes }
import ./lot { Lot }
import ./network { HandIn, Network }
import ./outcome { Detail, Outcome }
import ./recorder { Wanted, for_history, for_parcels, for_report, for_verify }
import ./repeats { Event }
import ./routes { Routes }
import ./timetable_dispatcher { TimetableDispatcher }

pub type Depots {
  floor: Floor,
  pub readonly dispatch: Dispatch,
  pub lanes: Lanes,
  // The last hand-in at any depot, or the last arrival of a lot that has been received.
  last_expected: Int,
}
  claim every method { have_gone_on(@floor.sorters, old @floor.sorters) }

pub spec fn Depots.is_sound(self) -> Bool { @lanes.is_sound() and @dispatch.feeds(@lanes) }

// Whether the agenda has every truck that has a lot for these depots, and the lots of the trucks
// that leave by its next minute are in their lanes.
pub spec fn Depots.follows(self, agenda: Agenda) -> Bool {
  @is_sound()
    and agenda.is_sound()
    and agenda.trucks.all == @lanes.arrival_times
    and @lanes.are_due_after(agenda.done)
    and (@dispatch.holds_nothing() or @dispatch.released_until() == agenda.next_at())
}

// Only the depots that `is_own` marks are simulated.
pub fn Depots.new(network: Network, routes: Routes, is_own: [Bool], detail: Detail) -> Depots {
  from network, routes
  claim result.lanes.is_for(network, routes, is_own) and result.lanes.is_fresh(network)
  claim result.is_sound() and result.dispatch.holds_nothing()
  claim identical(result.floor.network, network)
  claim result.floor.end_of_schedule == network.end_of_schedule()

  lanes = Lanes.new(network, routes, is_own)
  Depots {
    floor: Floor.new(network, detail),
    dispatch: Dispatch.new(network, routes, is_own, lanes),
    lanes,
    last_expected: network.last_hand_in(),
  }
}

// The last minute in which these depots know that a parcel will reach a depot. A run ends by
// this, as pacing.stet says.
pub fn Depots.last_parcel_minute(self) -> Int { max(@last_expected, @floor.last_arrival) }

// Adds the lots of a truck from another group. Nothing proves that both groups were given the same
// network, so this checks that the truck is one that the lane expects.
pub fn Depots.receive(edit self, service: Size, arrives: u32, lots: [Lot]) {
  proved require @is_sound(), every lot in lots { lot.is_sound() and lot.arrives == arrives }
  claim @is_sound() and @lanes.has_same_plan(old @lanes) and identical(@dispatch, old @dispatch)
  claim every number, lane in @lanes.all {
    lane.first_arrival() == (old @lanes).all[number].first_arrival()
      or (number < @lanes.arrival_times.size and lane.first_arrival() == arrives)
  }

  // The lots join the back of one lane just as they were sent, with their warm minutes.
  claim every number, lane in @lanes.all {
    lane.lots
      == (old @lanes).all[number].lots
        + if number == (old @lanes).number_of(service) { lots } else { [] }
  }

  number = @lanes.number_of(service)
  is_expected = @lanes.arrival_times[number].includes(arrives)
    and not @dispatch.fills(@lanes, number)
    and arrives >= @lanes.all[number].latest
  if not is_expected { panic("another group sent a truck that isn't due from it") }
  @last_expected = max(@last_expected, arrives)
  edit lane = @lanes.all[number]
  spec earlier = lane
  for at, lot in lots {
    invariant lane.service == earlier.service and lane.latest <= arrives
    invariant lane.lots == earlier.lots + lots[..at]

    lane.add(lot)
  }
}

// Handles the agenda's next minute, and returns how many events it had.
pub fn Depots.handle_minute(edit self, edit agenda: Agenda) -> Int {
  proved require @follows(agenda)
  claim agenda.done == (old agenda).next_minute()
  claim if @dispatch.released_until() is some(minute) { minute >= agenda.done }

  // No lot that arrives in this minute is left, and none arrives earlier.
  claim @follows(agenda) and @lanes.are_unloaded_from(old @lanes, agenda.done)

  var count = 0
  match edit @dispatch {
    :fixed(dispatcher) => agenda.take_minute((minute, arrivals, hand_ins) => {
      unload_fixed(edit @floor, edit dispatcher, edit @lanes, minute, arrivals)
      hand_in_fixed(edit @floor, edit dispatcher, edit @lanes, minute, hand_ins)
      count = arrivals.size + hand_ins.size
    })
    :timetable(dispatcher) => {
      dispatcher.yard.begin(agenda.next_minute())
      agenda.take_minute((minute, arrivals, hand_ins) => {
        handle_by_timetable(edit @floor, edit dispatcher, edit @lanes, minute, arrivals, hand_ins)
        count = arrivals.size + hand_ins.size
      })

      // What comes in the next minute is sorted too late for the trucks that leave by then.
      dispatcher.yard.release(agenda.next_minute(), edit @lanes)
    }
  }

  @floor.end_minute()
  count
}

// These two have a copy of the floor's loops for each Detail, which leaves out what that doesn't
// want.
simd fn unload_fixed(
  edit floor: Floor,
  edit dispatcher: FixedDispatcher,
  edit lanes: Lanes,
  minute: u32,
  arrivals: [Event],
) {
  proved require dispatcher.feeds(lanes), lanes.await_only(minute, arrivals)
  claim dispatcher.feeds(lanes) and have_gone_on(floor.sorters, old floor.sorters)
  claim lanes.are_unloaded_from(old lanes, minute) and lanes.are_due_after(minute)

  for arrival in arrivals { lanes.all[arrival.id].prefetch() }
  match floor.recorder.detail {
    :summary(_) => floor.unload_each(edit dispatcher, edit lanes, minute, arrivals, for_report)
    :finishes => floor.unload_each(edit dispatcher, edit lanes, minute, arrivals, for_parcels)
    :histories => floor.unload_each(edit dispatcher, edit lanes, minute, arrivals, for_history)
    :pages_by_group(_) =>
      floor.unload_each(edit dispatcher, edit lanes, minute, arrivals, for_verify)
  }
}

simd fn hand_in_fixed(
  edit floor: Floor,
  edit dispatcher: FixedDispatcher,
  edit lanes: Lanes,
  minute: u32,
  hand_ins: [HandIn],
) {
  proved require dispatcher.feeds(lanes), lanes.is_sound()
  claim dispatcher.feeds(lanes) and have_gone_on(floor.sorters, old floor.sorters)
  claim lanes.are_loaded_from(old lanes, minute)

  match floor.recorder.detail {
    :summary(_) => floor.hand_in_each(edit dispatcher, edit lanes, minute, hand_ins, for_report)
    :finishes => floor.hand_in_each(edit dispatcher, edit lanes, minute, hand_ins, for_parcels)
    :histories => floor.hand_in_each(edit dispatcher, edit lanes, minute, hand_ins, for_history)
    :pages_by_group(_) =>
      floor.hand_in_each(edit dispatcher, edit lanes, minute, hand_ins, for_verify)
  }
}

// Planning takes most of the time on timetable routes, so one copy of the loops does for them.
fn handle_by_timetable(
  edit floor: Floor,
  edit dispatcher: TimetableDispatcher,
  edit lanes: Lanes,
  minute: u32,
  arrivals: [Event],
  hand_ins: [HandIn],
) {
  proved require dispatcher.is_ready(lanes, minute), lanes.await_only(minute, arrivals)
  claim dispatcher.is_ready(lanes, minute) and have_gone_on(floor.sorters, old floor.sorters)
  claim lanes.are_unloaded_from(old lanes, minute) and lanes.are_due_after(minute)

  wanted = Wanted.of(floor.recorder.detail)
  floor.unload_each(edit dispatcher, edit lanes, minute, arrivals, wanted)
  floor.hand_in_each(edit dispatcher, edit lanes, minute, hand_ins, wanted)
}

pub inline fn Depots.hand_over_pages(edit self, hand_over: fn(Size, take Page)) {
  @floor.hand_over_pages(hand_over)
}

// Call this after the last parcel. It hands over every group's last page, even if that's empty.
pub fn Depots.close(take self, hand_over: fn(Size, take Page)) -> Outcome {
  if not @dispatch.holds_nothing() or @lanes.all.any(lane => not lane.is_empty()) {
    panic("a lot missed its truck's arrival")
  }

  left_behind = @dispatch.left_behind()
  Outcome { ..(take @floor).close(hand_over), left_behind }
}
