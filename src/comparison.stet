// Compares a run on threads with a run on one.
import ./network { Network }
import ./outcome { Outcome }

// Says how two outcomes differ, or returns none if they don't.
pub fn difference(network: Network, threaded: Outcome, single: Outcome) -> Text? {
  (ours, theirs) = (threaded.stops(network), single.stops(network))
  if ours == theirs and threaded.has_same_totals(single) { return none }
  for at in 0..max(ours.size, theirs.size) {
    stops = (ours.get(at)?.first, theirs.get(at)?.first)
    if ours.get(at) == theirs.get(at) { continue }

    // If one run lacks a stop, its list has already moved on to a later parcel, or has ended.
    parcel = min(stops.0 else u32.max_value(), stops.1 else u32.max_value())
    var text = "the runs differ in the history of "
    network.batch_of(parcel).add_parcel_name(parcel, edit text)
    return text
  }

  "the runs have the same histories, but different totals"
}
