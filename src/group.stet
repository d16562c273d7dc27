// A group of depots with a clock of its own. It goes only as far as its neighbors' promises make
// safe. Nothing here waits: the caller carries the messages.
part proofs/group

import ./agenda { Agenda }
import ./borders { find_neighbors, first_promises, services_between }
import ./claims { holds }
import ./crossings { before_start, is_earliest, names_last_to_leave }
import ./depots { Depots }
import ./grouping { Grouping }
import ./inbox { Inbox }
import ./journal { Page }
import ./neighbor { Neighbor }
import ./network { Network, Times, end_of_time }
import ./outbox { Message, Promise }
import ./outcome { Detail, Outcome }
import ./routes { Routes }

pub type Progress = working | held_back(Promise) | finished

// How many trucks of one service may leave for another group after the finish line. With none, a
// group would have to rest at each hop of the last parcel.
const spare_trucks = 64

pub type Group {
  number: Size,
  depots: Depots,
  agenda: Agenda,
  inbox: Inbox,
  neighbors: List<Neighbor>,
  // Where the finish line was when the group last heard.
  finish_line: Int,
  // Departures aren't events, so this keeps the clock from passing millions of them in one step.
  clock_limit: Int,
  // Those of the services to other groups that have enough trucks for that to matter.
  departures: List<Times>,
}
  claim @is_sound()
  // The clock never passes a lot that has yet to be unloaded.
  claim every number in 0..@depots.lanes.arrival_times.size {
    @depots.lanes.all.get(number) is some(lane)
      and every lot in lane.lots { lot.arrives >= @inbox.clock }
  }
  // No lot is still in the yard once the clock has reached its truck's departure.
  claim @depots.dispatch.holds_only_after(@inbox.clock)

spec fn Group.is_sound(self) -> Bool {
  @depots.follows(@agenda)
    and @depots.lanes.are_due_after(@inbox.clock - 1)
    and (@depots.dispatch.holds_nothing()
      or (@depots.dispatch.released_until() is some(minute) and @inbox.clock <= minute))
    and @agenda.done < @inbox.horizon.minute
    and every neighbor in @neighbors { neighbor.keeps_up(@depots.lanes, @inbox.clock) }
}

pub fn Group.new(
  network: Network,
  routes: Routes,
  grouping: Grouping,
  number: Size,
  detail: Detail,
) -> Group {
  from network, routes

  // Two groups would each have a copy of the sorter, and together work faster than its rate.
  require grouping.keeps_sorters_whole(network)
  claim result.inbox.promises.size == grouping.names.size
  claim every other in 0..grouping.names.size {
    is_earliest(
      services_between(network, routes, grouping, other, number),
      before_start,
      result.inbox.promises[other].minute,
    )
      and is_earliest(
        services_between(network, routes, grouping, number, other),
        before_start,
        result.promised_to(other),
      )
  }

  claim every sender, promise in result.inbox.promises {
    names_last_to_leave(
      services_between(network, routes, grouping, sender, number),
      before_start,
      promise,
    )
  }

  is_own = grouping.group_of.map(group => group == number)
  depots = Depots.new(network, routes, is_own, detail)
  agenda = Agenda.new(network, is_own, depots.lanes.arrival_times)

  promises = first_promises(network, routes, grouping, number, depots.lanes)
  neighbors = find_neighbors(network, routes, grouping, number, depots.lanes)
  outward = depots.lanes.services[depots.lanes.arrival_times.size..]
  departures = outward
    .map(service => network.services[service].departures)
    .filter(times => times.count >= spare_trucks)
  finish_line = depots.busy_until()
  Group {
    number,
    depots,
    agenda,
    inbox: Inbox.new(promises),
    neighbors,
    finish_line,
    clock_limit: clock_limit(departures, finish_line),
    departures,
  }
}

fn clock_limit(departures: [Times], finish_line: Int) -> Int {
  departures.map(times => times.nth_after(finish_line, spare_trucks)).min() else end_of_time
}

pub fn Group.receive(edit self, message: Message) {
  // allow(slow-guard): every load of every message is meant to be checked against its promise.
  @inbox.receive(message)
  for load in message.loads {
    invariant @is_sound()

    @depots.receive(load.service, load.arrives, message.lots[load.start..load.end])
  }
}

pub fn Group.horizon(self) -> Promise { @inbox.horizon }

pub fn Group.clock(self) -> Int { @inbox.clock }

pub fn Group.busy_until(self) -> Int { @depots.busy_until() }

// If so, it should check in before it goes any further.
pub fn Group.is_past_finish_line(self) -> Bool { @inbox.clock > @finish_line }

pub fn Group.move_finish_line(edit self, minute: Int) {
  require minute >= @inbox.clock

  @finish_line = minute
  @clock_limit = clock_limit(@departures, minute)
}

// Handles safe minutes in order, until it has handled about `effort` events or is at its limit.
pub fn Group.advance(edit self, effort: Int) -> Progress {
  claim if result is :held_back(promise) { @is_held_back() and promise == @inbox.horizon }
  claim if result is :finished { @inbox.clock == end_of_time }

  // A group that has finished has unloaded every lot.
  claim if result is :finished {
    @depots.dispatch.holds_nothing() and every number in 0..@depots.lanes.arrival_times.size {
      @depots.lanes.all[number].lots.is_empty()
    }
  }

  var spent = 0
  while @inbox.advance_clock(min(@agenda.next_minute(), @clock_limit)) {
    invariant @is_sound()

    if spent >= effort or @inbox.clock == @clock_limit { return :working }
    spent += @depots.handle_minute(edit @agenda)

    // The minute that was handled is the clock's own, and no promise leaves room for more in it.
    holds(
      proof_only(
        @agenda.done == @inbox.clock
          and every promise in @inbox.promises { promise.minute > @agenda.done }
      )
    )
  }

  if @inbox.clock == end_of_time { :finished } else { :held_back(@inbox.horizon) }
}

// Calls `send` with each neighbor that can be promised more, and the message for it.
pub fn Group.send_messages(edit self, send: fn(Size, take Message)) {
  claim @has_promised() and identical(@inbox, old @inbox)

  for at, edit neighbor in @neighbors {
    invariant every done in @neighbors[..at] { done.crossings.clock == @inbox.clock }
    invariant @depots.lanes.is_drained_from(old @depots.lanes) and @is_sound()

    if neighbor.message_at(@inbox.clock, edit @depots.lanes) is some(message) {
      send(neighbor.number, message)
    }
  }
}

spec fn Group.is_held_back(self) -> Bool {
  @inbox.clock == @inbox.horizon.minute and @inbox.clock != end_of_time
}

// Whether it has promised all that its clock allows.
spec fn Group.has_promised(self) -> Bool {
  every neighbor in @neighbors { neighbor.crossings.clock == @inbox.clock }
}

// These two pass `show` the group's pages, if its Detail is `pages_by_group`.
pub fn Group.show_pages(edit self, show: fn(Page)) {
  @depots.hand_over_pages((_, take page) => show(page))
}

pub fn Group.close(take self, show: fn(Page)) -> Outcome {
  own = @number
  (take @depots).close((number, take page) => {
    if number == own { show(page) }
  })
}
