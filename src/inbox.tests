import sim
import tasks

fn promise(minute: Int) -> Promise { Promise { minute, link: minute } }

fn load(truck: Size, arrives: outbox.Arrival) -> Load { Load { truck, arrives, parcels: [] } }

test "the horizon is the earliest promise" {
  var inbox = Inbox.new([promise(10), final_promise, promise(20)])
  expect inbox.horizon == promise(10)
  inbox.receive(Message { sender: 0, loads: [], promise: promise(30) })
  expect inbox.horizon == promise(20)
}

test "loads of one minute come out in the order that their trucks left, whoever sent them" {
  var inbox = Inbox.new([promise(10)])
  inbox.add_local(load(2, 10))
  inbox.receive(Message { sender: 0, loads: [load(0, 11), load(1, 10)], promise: promise(12) })
  inbox.advance_clock(10)
  expect inbox.take_due()?.truck == 1
  expect inbox.take_due()?.truck == 2
  expect inbox.take_due() is none
}

type Misdeed = early_load | withdrawn_promise | clock_past_horizon | clock_past_load

test "a broken promise or a hasty clock stops the run" {
  misdeed = each(Misdeed.all)
  sim.allow_panics(1)
  expect tasks.isolated(() => {
    var inbox = Inbox.new([promise(10)])
    match misdeed {
      :early_load => inbox.receive(Message { sender: 0, loads: [load(0, 9)], promise: promise(20) })
      :withdrawn_promise => inbox.receive(Message { sender: 0, loads: [], promise: promise(9) })
      :clock_past_horizon => inbox.advance_clock(11)
      :clock_past_load => {
        inbox.add_local(load(0, 5))
        inbox.advance_clock(6)
      }
    }
  }) fails tasks.StopReport(_)
}
