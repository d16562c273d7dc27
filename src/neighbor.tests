import ./network { end_of_time }
import ./network_file
import ./outbox { Load, Promise, final_promise }
import ./routes { Routes }
import ./samples { cheese }

data Sender { lanes: Lanes, neighbor: Neighbor }

// Each line has the times of a service from the sender's depot to another group's.
fn Sender.of(lines: [Text]) -> Sender {
  trucks = lines.map(line => "truck a b {line}\n").join("")
  network =
    network_file.parse("limit 5\ndepot a rate 1\ndepot b rate 1\nparcels p a b at 0\n" + trucks)
  lanes = Lanes.new(network, Routes.plan(network), [true, false])
  neighbor = Neighbor.new(7, 0, network, lanes, List.filled_by(lines.size, lane => lane))
  Sender { lanes, neighbor }
}

// Each truck is a departure and an arrival.
fn Sender.new(trucks: [(Int, Int)]) -> Sender {
  Sender.of(trucks.map(((departs, arrives)) => "at {departs} travel {arrives - departs}"))
}

fn Sender.message_at(edit self, clock: Int) -> Message? { @neighbor.message_at(clock, edit @lanes) }

test "a promise reaches to the next truck's arrival, and the last to the end of time" {
  var sender = Sender([(10, 100), (20, 900)])
  sender.lanes.all[1].add(cheese(900))
  expect sender.neighbor.crossings.promise() == Promise { minute: 100, link: 0 }
  expect sender.message_at(9) is none
  expect sender.message_at(10) == Message.new(7, [], [], Promise { minute: 900, link: 0 })
  expect sender.message_at(19) is none

  loads = [Load { service: 1, arrives: 900, start: 0, end: 1 }]
  expect sender.message_at(20) == Message.new(7, loads, [cheese(900)], final_promise)
}

test "a slow truck's load waits until the truck that overtakes it has left" {
  var sender = Sender([(10, 500), (20, 200), (30, 600)])
  sender.lanes.all[0].add(cheese(500))
  sender.lanes.all[1].add(cheese(200))
  expect sender.neighbor.crossings.promise().minute == 200
  expect sender.message_at(10) is none

  message = sender.message_at(20) else panic("the promise has moved")
  expect message.loads.map(load => load.arrives) == [200, 500]
  expect message.promise.minute == 600
}

test "a promise goes exactly as far as the trucks that haven't left allow" (
  times: List<(u8, u8)>,
  steps: List<u8>,
) {
  trucks = [(0, 1)] + times.map(((departs, travel)) => (Int(departs), Int(departs) + travel))
  var sender = Sender(trucks), clock = 0
  for step in steps {
    clock += step % 40
    _ = sender.message_at(clock)
    waiting = trucks.filter(((departs, _)) => departs > clock)
    expect sender.neighbor.outbox.promised
      == (waiting.map(((_, arrives)) => arrives).min() else end_of_time)
  }
}

// Long runs of trucks fill several windows, and are played again as periods.
test "a promise goes exactly as far as it may when trucks repeat" (
  services: List<(u8, u8, u8, u8)>,
  steps: List<u8>,
) {
  var lines: List<Text> = ["at 0 travel 1"], trucks: List<(Int, Int)> = [(0, 1)]
  for (first, travel, gap, repeats) in services.first_items(6) {
    (interval, last) = (1 + Int(gap) % 12, Int(first) + 4 * Int(repeats))
    lines.push("at {first} travel {travel} every {interval} until {last}")
    for departs in Int(first)..=last by interval { trucks.push((departs, departs + travel)) }
  }

  var sender = Sender.of(lines), clock = 0
  for step in steps + [u8(255); 6].list() {
    clock += step
    _ = sender.message_at(clock)
    waiting = trucks.filter(((departs, _)) => departs > clock)
    outbox = sender.neighbor.outbox
    expect outbox.promised == (waiting.map(((_, arrives)) => arrives).min() else end_of_time)
    expect outbox.message_count <= trucks.size - waiting.size
  }

  expect sender.neighbor.outbox.departed == trucks.size
}

// A thread asks for a message after every few events, so asking mustn't cost a step for each truck.
test "a promise that can't move costs little, however many trucks arrive in its minute" {
  count = 40_000
  var sender = Sender(List.filled_by(count, i => (1_000_000 + i, 2_000_000)))
  for clock in 0..1_000_000 + count - 1 { expect sender.message_at(clock) is none }
  expect sender.message_at(1_000_000 + count - 1) == Message.new(7, [], [], final_promise)
}
