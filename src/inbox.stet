// A group's clock, the promises that limit it, and the loads that are on their way to it.
import ./outbox { Load, Message, Promise, final_promise }

pub type Inbox {
  pub readonly clock: Int = 0,
  // The latest promise from each group. One that sends no trucks here has made the final promise.
  pub readonly promises: List<Promise>,
  // The earliest of those. Every load that arrives before it is already here.
  pub readonly horizon: Promise,
  loads: Heap<Load> = Heap(),
}
  // The clock never passes a promise, or a load that has yet to be unloaded.
  claim @clock <= @horizon.minute
  claim every promise in @promises { @horizon.minute <= promise.minute }
  claim every load in @loads.items() { @clock <= load.arrives }
  claim is_heap(@loads.items(), unloads_before)

fn unloads_before(a: Load, b: Load) -> Bool {
  a.arrives < b.arrives or (a.arrives == b.arrives and a.truck < b.truck)
}

pub fn Inbox.new(take promises: List<Promise>) -> Inbox {
  require promises.all(promise => promise.minute >= 0)

  horizon = earliest_of(promises)
  Inbox { promises, horizon }
}

fn earliest_of(promises: [Promise]) -> Promise {
  claim every promise in promises { result.minute <= promise.minute }
  claim result == final_promise or promises.has(result)

  promises.min_by(promise => promise.minute) else final_promise
}

// The sender's last promise is all that keeps its loads out of this group's past.
pub fn Inbox.receive(edit self, take message: Message) {
  require message.sender < @promises.size
  require message.promise.minute > @promises[message.sender].minute
  require message.loads.all(load => load.arrives >= @promises[message.sender].minute)
  claim @clock == old @clock

  Message { sender, loads, promise } = take message
  for load in take loads { @loads.push(load, unloads_before) }
  @promises[sender] = promise
  @horizon = earliest_of(@promises)
}

// Takes a load from one of the group's own depots.
pub fn Inbox.add_local(edit self, take load: Load) {
  require load.arrives >= @clock

  @loads.push(load, unloads_before)
}

pub fn Inbox.next_arrival(self) -> Int? { @loads.peek()?.arrives }

pub fn Inbox.advance_clock(edit self, minute: Int) {
  require @clock <= minute <= @horizon.minute
  require if @next_arrival() is some(arrives) { minute <= arrives }
  claim @clock == minute

  @clock = minute
}

// Returns the next load, if it arrives now. It's never one from the past.
pub fn Inbox.take_due(edit self) -> Load? {
  // Until the horizon has passed this minute, a load that should go first may still be on its way.
  require @clock < @horizon.minute
  claim if result is some(load) { load.arrives == @clock }
  claim if result is none {
    every load in @loads.items() { load.arrives > @clock }
  }

  if @next_arrival() == @clock { @loads.pop(unloads_before) } else { none }
}
