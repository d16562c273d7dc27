// Compares a run on threads with a run on one.
import ./network { Network }
import ./outcome { Outcome }

// Says how two sorted outcomes differ, or returns none if they don't.
pub fn difference(network: Network, threaded: Outcome, single: Outcome) -> Text? {
  claim (result is none) == (threaded == single)

  if threaded == single { return none }
  for at in 0..max(threaded.stops.size, single.stops.size) {
    stops = (threaded.stops.get(at)?.first, single.stops.get(at)?.first)
    if threaded.stops.get(at) == single.stops.get(at) { continue }

    // If one run lacks a stop, its list has already moved on to a later parcel, or has ended.
    parcel = min(stops.0 else u32.max_value(), stops.1 else u32.max_value())
    var text = "the runs differ in the history of "
    network.batch_of(parcel).add_parcel_name(parcel, edit text)
    return text
  }

  "the runs have the same histories, but different totals"
}
