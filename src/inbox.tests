import sim
import tasks

fn promise(minute: Int) -> Promise { Promise { minute, link: minute } }

fn message(arrivals: [u32], promised: Int) -> Message {
  loads = arrivals.map(arrives => outbox.Load { service: 0, arrives, start: 0, end: 0 })
  Message.new(0, loads, [], promise(promised))
}

test "the horizon is the earliest promise" {
  var inbox = Inbox.new([promise(10), final_promise, promise(20)])
  expect inbox.horizon == promise(10)
  inbox.receive(message([], 30))
  expect inbox.horizon == promise(20)
}

test "the clock stops at the horizon, whose own minute isn't safe" {
  var inbox = Inbox.new([promise(10)])
  expect inbox.advance_clock(9) and inbox.clock == 9
  expect not inbox.advance_clock(each(10, 11)) and inbox.clock == 10
}

type Misdeed = early_load | withdrawn_promise | event_in_the_past

test "a broken promise or an event in the past stops the run" {
  misdeed = each(Misdeed.all)
  sim.allow_panics(1)
  expect tasks.isolated(() => {
    var inbox = Inbox.new([promise(10)])
    match misdeed {
      :early_load => inbox.receive(message([9], 20))
      :withdrawn_promise => inbox.receive(message([], 9))
      :event_in_the_past => {
        _ = inbox.advance_clock(6)
        _ = inbox.advance_clock(5)
      }
    }
  }) fails tasks.StopReport(_)
}
