import ./lot { Lot, flat }
import ./network_file
import ./outbox { Load, Message }
import ./routes { Routes }

data Sender { lanes: Lanes, crossings: Crossings, outbox: Outbox }

// Each truck is a departure and an arrival, from the sender's depot to another group's.
fn Sender.new(trucks: [(Int, Int)]) -> Sender {
  lines = trucks.map(((departs, arrives)) => "truck a b at {departs} travel {arrives - departs}\n")
  network = network_file.parse(
    "limit 5\ndepot a rate 1\ndepot b rate 1\nparcels p a b at 0\n" + lines.join("")
  )
  lanes = Lanes.new(network, Routes.plan(network), [true, false])
  crossings = Crossings.new(network, lanes, List.filled_by(trucks.size, lane => lane))
  Sender { lanes, outbox: Outbox.new(7, crossings.promise().minute), crossings }
}

fn Sender.message_at(edit self, clock: Int) -> Message? {
  @crossings.send_off(clock, edit @lanes, edit @outbox)
  @outbox.take_message(@crossings.promise())
}

fn cheese(arrives: u32) -> Lot {
  Lot { first: 0, count: 1, step: 0, destination: 1, arrives, stairs: flat, warm: 0 }
}

test "a promise reaches to the next truck's arrival, and the last to the end of time" {
  var sender = Sender([(10, 100), (20, 900)])
  sender.lanes.all[1].add(cheese(900))
  expect sender.crossings.promise() == Promise { minute: 100, link: 0 }
  expect sender.message_at(9) is none
  expect sender.message_at(10)
    == Message { sender: 7, loads: [], lots: [], promise: Promise { minute: 900, link: 0 } }
  expect sender.message_at(19) is none

  loads = [Load { service: 1, arrives: 900, size: 1 }]
  expect sender.message_at(20)
    == Message { sender: 7, loads, lots: [cheese(900)], promise: final_promise }
}

test "a slow truck's load waits until the truck that overtakes it has left" {
  var sender = Sender([(10, 500), (20, 200), (30, 600)])
  sender.lanes.all[0].add(cheese(500))
  sender.lanes.all[1].add(cheese(200))
  expect sender.crossings.promise().minute == 200
  expect sender.message_at(10) is none

  message = sender.message_at(20) else panic("the promise has moved")
  expect message.loads.map(load => load.arrives) == [200, 500]
  expect message.promise.minute == 600
}

test "a promise goes exactly as far as the trucks that haven't left allow" (
  times: List<(u8, u8)>,
  steps: List<u8>,
) {
  trucks = [(0, 1)] + times.map(((departs, travel)) => (Int(departs), Int(departs) + travel))
  var sender = Sender(trucks), clock = 0
  for step in steps {
    clock += step % 40
    _ = sender.message_at(clock)
    waiting = trucks.filter(((departs, _)) => departs > clock)
    expect sender.outbox.promised == (waiting.map(((_, arrives)) => arrives).min() else end_of_time)
  }
}
