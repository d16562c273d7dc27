// The plain way to run a network: one list of all its events, with no threads or promises.
import ./depots { Depots, Parcel }
import ./network { Network }
import ./outcome { Detail, Outcome }
import ./routes { Routes }

// Within a minute, events happen in this order.
type Kind = departure | arrival | hand_in

data Event { minute: Int, kind: Kind, index: Size }

pub fn run(network: Network, routes: Routes, detail: Detail) -> Outcome {
  var events = List<Event>()
  for index, truck in network.trucks {
    events.push(Event { minute: truck.departs, kind: :departure, index })
    events.push(Event { minute: truck.arrives(), kind: :arrival, index })
  }

  for index, hand_in in network.hand_ins {
    events.push(Event { minute: hand_in.minute, kind: :hand_in, index })
  }

  events.sort_by_int(event => event.minute * Kind.all.size + Int(event.kind))

  var depots = Depots.new(network, routes, detail)
  var loads = List.filled(network.trucks.size, List<Parcel>())
  for Event { kind, index, .. } in events {
    match kind {
      :departure => loads[index] = depots.load(network.trucks[index])
      :arrival => depots.unload(network.trucks[index], replace(edit loads[index], []))
      :hand_in => depots.hand_in(network.hand_ins[index])
    }
  }

  depots.close()
}
