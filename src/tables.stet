// Writes a sorted outcome as CSV. Names need no quotes, since they can't hold commas.
import io
import ./network { Network }
import ./outcome { Outcome }

pub fn write_parcels(network: Network, outcome: Outcome, add: fn([u8]) fails io.Error) {
  add("parcel,from,to,status,depot,minute,warm_minutes,flagged\n")
  var row = ""
  for finish in outcome.finishes {
    batch = network.batch_of(finish.parcel)
    flag = if finish.is_flagged(network.warm_limit) { "yes" } else { "no" }
    row.clear()
    batch.add_parcel_name(finish.parcel, edit row)
    row.add(
      ",{network.depots[batch.order.origin].name},{network.depots[batch.order.destination].name}"
    )
    row.add(",{finish.ending.name},{network.depots[finish.depot].name}")
    row.add(",{finish.minute},{finish.warm},{flag}\n")
    add(row)
  }
}

pub fn write_history(network: Network, outcome: Outcome, add: fn([u8]) fails io.Error) {
  add("parcel,depot,arrived,sorted,status,minute,warm_minutes\n")
  var row = ""
  for stop in outcome.stops {
    row.clear()
    network.batch_of(stop.parcel).add_parcel_name(stop.parcel, edit row)
    row.add(",{network.depots[stop.depot].name},{stop.arrived},{stop.sorted}")
    row.add(",{stop.ending.name},{stop.ended},{stop.warm}\n")
    add(row)
  }
}
