import ./lot { flat }

const cheese = Lot {
  first: 0,
  count: 1,
  step: 0,
  destination: 0,
  arrives: 0,
  stairs: flat,
  warm: 0,
}

fn outbox_for(arrivals: [Arrival]) -> Outbox {
  Outbox.new(7, List.filled_by(arrivals.size, i => Crossing {
    service: u32(i),
    link: u32(i),
    departs: 0,
    arrives: arrivals[i],
  }))
}

test "a promise reaches to the next truck's arrival, and the last to the end of time" {
  var outbox = outbox_for([100, 900])
  expect outbox.promised() == Promise { minute: 100, link: 0 }
  expect outbox.take_message() is none

  outbox.depart([])
  expect outbox.take_message()
    == Message { sender: 7, loads: [], lots: [], promise: Promise { minute: 900, link: 1 } }
  expect outbox.take_message() is none

  outbox.depart([cheese])
  loads = [Load { service: 1, arrives: 900, size: 1 }]
  expect outbox.take_message()
    == Message { sender: 7, loads, lots: [cheese], promise: final_promise }
}

test "a slow truck's load waits until the truck that overtakes it has left" {
  var outbox = outbox_for([500, 200, 600])
  expect outbox.promised() == Promise { minute: 200, link: 1 }

  outbox.depart([cheese])
  expect outbox.take_message() is none

  outbox.depart([cheese])
  message = outbox.take_message() else panic("the promise has moved")
  expect message.loads.map(load => load.arrives) == [500, 200]
  expect message.promise.minute == 600
}
