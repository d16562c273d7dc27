// A group's clock, and the promises that limit it.
import ./outbox { Message, Promise, final_promise }

pub type Inbox {
  pub readonly clock: Int = 0,
  // The latest promise from each group. One that sends no trucks here has made the final promise.
  pub readonly promises: List<Promise>,
  // The earliest of those. Every load that arrives before it is already here.
  pub readonly horizon: Promise,
}
  // The clock never passes a promise.
  claim @clock <= @horizon.minute
  claim every promise in @promises { @horizon.minute <= promise.minute }
  // Nothing else holds it back.
  claim @horizon == final_promise or @promises.has(@horizon)

pub fn Inbox.new(take promises: List<Promise>) -> Inbox {
  require promises.all(promise => promise.minute >= 0)

  horizon = earliest_of(promises)
  Inbox { promises, horizon }
}

fn earliest_of(promises: [Promise]) -> Promise {
  claim every promise in promises { result.minute <= promise.minute }
  claim result == final_promise or promises.has(result)

  promises.min_by(promise => promise.minute) else final_promise
}

// The sender's last promise is all that keeps its loads out of this group's past.
pub fn Inbox.receive(edit self, message: Message) {
  require message.sender < @promises.size
  require message.promise.minute > @promises[message.sender].minute
  require message.loads.all(load => load.arrives >= @promises[message.sender].minute)
  claim @clock == old @clock and @promises[message.sender] == message.promise
  claim every load in message.loads { load.arrives >= old @horizon.minute >= @clock }
  claim @horizon.minute >= old @horizon.minute

  @promises[message.sender] = message.promise
  @horizon = earliest_of(@promises)
}

// Moves the clock on to the next event, or to the horizon if that comes first. Returns whether it's
// safe to handle the event. In the horizon's own minute, a load that should go first may still be
// on its way.
pub fn Inbox.advance_clock(edit self, next_event: Int) -> Bool {
  require @clock <= next_event
  claim @horizon == old @horizon and @promises == old @promises
  claim old @clock <= @clock <= next_event
  claim if result {
    @clock == next_event and every promise in @promises { @clock < promise.minute }
  }

  claim if not result { @clock == @horizon.minute }

  @clock = min(next_event, @horizon.minute)
  next_event < @horizon.minute
}
