// Writes an outcome as CSV. Names need no quotes, since they can't hold commas.
import io
import ./lot { Stairs, pace_of }
import ./network { Network }
import ./outcome { Outcome, Stop }

pub fn write_parcels(network: Network, outcome: Outcome, add: fn([u8]) fails io.Error) {
  add("parcel,from,to,status,depot,minute,warm_minutes,flagged\n")
  var row = ""
  for lot in outcome.finishes(network) {
    batch = network.batch_of(lot.first)
    for index in 0..lot.count {
      finish = lot.parcel(index)
      flag = if finish.is_flagged(network.warm_limit) { "yes" } else { "no" }
      status = if finish.is_stranded { "stranded" } else { "delivered" }
      row.clear()
      batch.add_parcel_name(finish.parcel, edit row)
      row.add(
        ",{network.depots[batch.order.origin].name},{network.depots[batch.order.destination].name}"
      )
      row.add(
        ",{status},{network.depots[if lot.is_stranded { lot.depot } else { batch.order.destination }].name},{finish.minute},{finish.warm},{flag}\n"
      )
      add(row)
    }
  }
}

pub fn write_history(network: Network, outcome: Outcome, add: fn([u8]) fails io.Error) {
  add("parcel,depot,arrived,sorted,status,minute,warm_minutes\n")
  end = network.end_of_schedule()
  var exits = List.filled(network.depots.size, List<Size>())
  for number, service in network.services { exits[network.links[service.link].from].push(number) }
  var trail = List<Stop>(), rows = ""
  for stop in outcome.stops(network) {
    trail.retain(earlier => stop.first < earlier.first + earlier.count)
    trail.push(stop)
    if stop.ending is :departed { continue }
    rows.clear()
    for parcel in stop.first..stop.first + stop.count {
      add_history(network, exits, end, trail, parcel, edit rows)
    }

    add(rows)
  }
}

fn add_history(
  network: Network,
  exits: [List<Size>],
  end: Int,
  trail: [Stop],
  parcel: Int,
  edit rows: Text,
) {
  batch = network.batch_of(parcel)
  var here: Size = batch.order.origin, arrived = batch.order.minute_of(parcel), warm = 0
  for stop in trail {
    depot = network.depots[here]
    stairs = Stairs { phase: stop.phase, pace: pace_of(depot.parcels_per_hour) }
    sorted = arrived + stop.queued + stairs.rise(parcel - stop.first)
    (status, ended) = match stop.ending {
      :departed => ("departed", arrived + stop.queued + stop.docked)
      :delivered => ("delivered", sorted)
      :stranded => ("stranded", max(end, sorted))
    }

    warm += (if depot.is_chilled { sorted } else { ended }) - arrived
    batch.add_parcel_name(parcel, edit rows)
    rows.add(",{depot.name},{arrived},{sorted},{status},{ended},{warm}\n")
    if stop.ending is :departed {
      service = network.services[exits[here][stop.exit]]
      (here, arrived) = (network.links[service.link].to, ended + service.travel)
      if not service.is_chilled { warm += service.travel }
    }
  }
}
