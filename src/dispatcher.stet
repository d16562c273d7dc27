// All that depends on the kind of routes, once a run has begun: which truck a parcel gets, and how
// it gets into that truck's lane. Each kind has a Dispatcher, in a file of its own.
import ./dock { Truck }
import ./fixed_dispatcher { FixedDispatcher }
import ./lanes { Lanes }
import ./lot { Lot }
import ./network { Network }
import ./routes { Routes }
import ./timetable_dispatcher { TimetableDispatcher }

// Room on a truck, which is also the choice of the parcels behind this one that are sorted by the
// minute `good_until`.
pub data Space { truck: Truck, room: u32, good_until: u32 }

// For a depot's next parcels, call `choose`, and then either `load` or `strand`.
pub trait Dispatcher {
  // What it needs to know of some parcels at a depot, to choose their truck.
  type Course: Plain

  // Whether it can take parcels that reach their depots in that minute, and keep the lanes in
  // order.
  spec is_ready(self, lanes: Lanes, minute: Int) -> Bool

  // Returns the `step` of a lot at its origin, and its course from there.
  start(self, origin: u32, destination: u32) -> (u32, Self.Course)

  // The course of a lot that has come by truck to a depot that isn't its destination.
  course_at(self, depot: u32, lot: Lot) -> Self.Course

  // The `depth` of a Stop, for a lot at that step.
  depth(self, step: u32) -> u32

  // Chooses for a parcel that's sorted in that minute. Returns none if it's stranded.
  choose(edit self, course: Self.Course, sorted: Int, lanes: Lanes) -> Space?

  // Whether the lot may go on that truck now.
  spec can_load(self, course: Self.Course, truck: Truck, lot: Lot, lanes: Lanes) -> Bool

  // Puts a lot on the truck that was just chosen.
  load(edit self, course: Self.Course, truck: Truck, lot: Lot, edit lanes: Lanes) {
    proved require lot.is_sound(), lot.arrives == truck.departs + truck.travel
    proved require @can_load(course, truck, lot, lanes)
  }

  // Takes note that the last choice, which found no truck, was for that many parcels.
  strand(edit self, count: u32)
}

pub type Dispatch = fixed(FixedDispatcher) | timetable(TimetableDispatcher)

// It fills the lanes that lead from the depots that `is_own` marks.
pub fn Dispatch.new(network: Network, routes: Routes, is_own: [Bool], lanes: Lanes) -> Dispatch {
  from network, routes
  proved require lanes.is_fresh(network)
  claim result.feeds(lanes) and result.holds_nothing()

  if routes.journeys is some(journeys) {
    :timetable(TimetableDispatcher.new(network, journeys, is_own, lanes))
  } else {
    :fixed(FixedDispatcher.new(network, routes, is_own, lanes))
  }
}

// Whether no lane that it fills has a lot on a later truck than those that it may yet add.
pub spec fn Dispatch.feeds(self, lanes: Lanes) -> Bool {
  match self {
    :fixed(dispatcher) => dispatcher.feeds(lanes)
    :timetable(dispatcher) => dispatcher.yard.feeds(lanes)
  }
}

// The next three are about lots that have a truck, but aren't in its lane yet. Only a yard has any.
pub fn Dispatch.holds_nothing(self) -> Bool {
  if self is :timetable(dispatcher) { dispatcher.yard.is_empty() } else { true }
}

pub spec fn Dispatch.holds_only_after(self, minute: Int) -> Bool {
  if self is :timetable(dispatcher) { dispatcher.yard.holds_only_after(minute) } else { true }
}

// The lots of the trucks that leave by this minute are in their lanes.
pub spec fn Dispatch.released_until(self) -> Int? {
  if self is :timetable(dispatcher) { dispatcher.yard.clock } else { none }
}

// Whether it may yet add a lot to that lane.
pub inline fn Dispatch.fills(self, lanes: Lanes, number: Size) -> Bool {
  match self {
    :fixed(dispatcher) => dispatcher.fills(lanes, number)
    :timetable(dispatcher) => dispatcher.yard.fills(number)
  }
}

// As in an Outcome. Fixed routes have no such counts.
pub fn Dispatch.left_behind(self) -> List<Int> {
  if self is :timetable(dispatcher) { dispatcher.left_behind } else { [] }
}
