// What a run found out about the parcels.
import ./network { Network }
import ./summary { Summary }

// How much a run records. Every run has a Summary, but only `summary` ranks parcels in it.
pub type Detail = summary(top: Size) | finishes | histories

pub type Ending = departed | delivered | stranded

// One parcel's time at one depot. `warm` is its total so far, as of `ended`.
pub data Stop {
  parcel: u32,
  depot: u32,
  arrived: u32,
  sorted: Int,
  ending: Ending,
  ended: Int,
  warm: Int,
}

// Where and when a parcel was delivered or stranded.
pub data Finish { parcel: u32, depot: u32, ending: Ending, minute: Int, warm: Int }

pub fn Finish.is_flagged(self, warm_limit: Int) -> Bool { @warm > warm_limit }

// The lists are in no particular order. They're empty unless the run's Detail asks for them.
pub data Outcome {
  summary: Summary,
  finishes: List<Finish>,
  stops: List<Stop>,
  warm_at_depot: List<i128>,
  warm_on_trucks: i128,
}

pub fn Outcome.new(network: Network, detail: Detail) -> Outcome {
  Outcome {
    summary: Summary.new(network.warm_limit, if detail is :summary(top) { top } else { 0 }),
    finishes: [],
    stops: [],
    warm_at_depot: List.filled(network.depots.size, 0),
    warm_on_trucks: 0,
  }
}

// Adds the outcome of another group of depots.
pub fn Outcome.merge(edit self, take other: Outcome) {
  for depot, warm in other.warm_at_depot { @warm_at_depot[depot] += warm }
  @warm_on_trucks += other.warm_on_trucks
  @summary.merge(other.summary)
  @finishes.append(take other.finishes)
  @stops.append(take other.stops)
}

// Puts the parcels in order of number, and each one's stops in order of time.
pub fn Outcome.sort(edit self) {
  @finishes.sort_by_int(finish => finish.parcel)

  // Sorting takes at least a minute, so no parcel arrives twice in one. No truck arrives after
  // 2^31.
  @stops.sort_by_int(stop => (Int(stop.parcel) << 31) + stop.arrived)
}
