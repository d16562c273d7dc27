// What a run found out about the parcels.
import ./lot { Stairs }
import ./network { Network }
import ./summary { Summary }

// How much a run records. Every run has a Summary, but only `summary` ranks parcels in it.
pub type Detail = summary(top: Size) | finishes | histories

// `docked` is how long the lot's first parcel waited once it was sorted.
pub type Ending = departed(docked: Int, service: u32) | delivered | stranded

// A lot's time at one depot, as its sorter's Turn and what came next. The depot and the time of
// arrival follow from the stop before it. `depth` puts a parcel's stops in order.
pub data Stop { first: u32, count: u32, depth: u32, phase: u16, queued: Int, ending: Ending }

// Where and when a parcel was delivered or stranded.
pub data Finish { parcel: u32, depot: u32, is_stranded: Bool, minute: Int, warm: Int }

// The last stairs add to `minute`, and both add to `warm`.
pub data FinishedLot {
  first: u32,
  count: u32,
  depot: u32,
  is_stranded: Bool,
  minute: Int,
  warm: Int,
  first_stairs: Stairs,
  last_stairs: Stairs,
}

pub inline fn FinishedLot.warm_of(self, index: Int) -> Int {
  @warm + @first_stairs.rise(index) + @last_stairs.rise(index)
}

pub fn FinishedLot.parcel(self, index: Int) -> Finish {
  minute = @minute + @last_stairs.rise(index)
  Finish {
    parcel: @first + u32(index),
    depot: @depot,
    is_stranded: @is_stranded,
    minute,
    warm: @warm_of(index),
  }
}

pub fn Finish.is_flagged(self, warm_limit: Int) -> Bool { @warm > warm_limit }

// The lists are in no particular order. They're empty unless the run's Detail asks for them.
pub data Outcome {
  summary: Summary,
  finishes: List<FinishedLot>,
  stops: List<Stop>,
  warm_at_depot: List<i128>,
  warm_on_trucks: i128,
}

pub fn Outcome.new(network: Network, detail: Detail) -> Outcome {
  Outcome {
    summary: Summary.new(network.warm_limit, if detail is :summary(top) { top } else { 0 }),
    finishes: [],
    stops: [],
    warm_at_depot: List.filled(network.depots.size, 0),
    warm_on_trucks: 0,
  }
}

pub fn Outcome.warm_minutes(self) -> i128 { @warm_at_depot.sum() + @warm_on_trucks }

// Adds the outcome of another group of depots.
pub fn Outcome.merge(edit self, take other: Outcome) {
  for depot, warm in other.warm_at_depot { @warm_at_depot[depot] += warm }
  @warm_on_trucks += other.warm_on_trucks
  @summary.merge(other.summary)
  @finishes.append(take other.finishes)
  @stops.append(take other.stops)
}

// Puts the lots in order of their first parcels. Each stop then comes after the one that led to it.
pub fn Outcome.sort(edit self) {
  @finishes.sort_by_int(lot => lot.first)
  @stops.sort_by_int(stop => (Int(stop.first) << 32) + stop.depth)
}
