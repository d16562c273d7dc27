// A group of depots with a clock of its own. It goes only as far as its neighbors' promises make
// safe. Nothing here waits: the caller carries the messages, and makes the moves of pacing.stet.
//
// Proved: the clock never passes a promise that the group holds, or a lot that's on its way to one
// of its depots, and a minute is handled only when every promise is past it. No lot is still in the
// yard once the clock has reached its truck's departure.
// Those rely on checks at run time. Each message has to keep its sender's last promise. Each of its
// trucks, and each that's chosen on timetable routes, has to be on the timetable, and one that's
// received can't be earlier than those in its lane. Hand-ins have to come in order of time, and a
// clock can't go back. No lot may go back into the lane that it came by, or be left in a lane at
// the end.
// Only tested: that every truck of a message is received.
part proofs/group

import ./agenda { Agenda }
import ./borders { find_neighbors, first_promises, services_between }
import ./claims { holds }
import ./crossings { before_start, is_earliest, names_last_to_leave }
import ./depots { Depots }
import ./grouping { Grouping }
import ./inbox { Inbox }
import ./journal { Page }
import ./neighbor { Neighbor }
import ./network { Network, end_of_time }
import ./outbox { Message, Promise }
import ./outcome { Detail, Outcome }
import ./pacing { Move, Stint }
import ./routes { Routes }

pub type Group {
  number: Size,
  depots: Depots,
  agenda: Agenda,
  inbox: Inbox,
  neighbors: List<Neighbor>,
  stint: Stint,
}
  claim @is_sound()
  // The clock never passes a lot that has yet to be unloaded.
  claim every number in 0..@depots.lanes.arrival_times.size {
    @depots.lanes.all.get(number) is some(lane)
      and every lot in lane.lots { lot.arrives >= @inbox.clock }
  }
  // No lot is still in the yard once the clock has reached its truck's departure.
  claim @depots.dispatch.holds_only_after(@inbox.clock)

spec fn Group.is_sound(self) -> Bool {
  @depots.follows(@agenda)
    and @depots.lanes.are_due_after(@inbox.clock - 1)
    and (@depots.dispatch.holds_nothing()
      or (@depots.dispatch.released_until() is some(minute) and @inbox.clock <= minute))
    and @agenda.done < @inbox.horizon.minute
    and every neighbor in @neighbors { neighbor.keeps_up(@depots.lanes, @inbox.clock) }
}

pub fn Group.new(
  network: Network,
  routes: Routes,
  grouping: Grouping,
  number: Size,
  detail: Detail,
) -> Group {
  from network, routes

  // Two groups would each have a copy of the sorter, and together work faster than its rate.
  require grouping.keeps_sorters_whole(network)
  claim result.inbox.promises.size == grouping.names.size
  claim every other in 0..grouping.names.size {
    is_earliest(
      services_between(network, routes, grouping, other, number),
      before_start,
      result.inbox.promises[other].minute,
    )
      and is_earliest(
        services_between(network, routes, grouping, number, other),
        before_start,
        result.promised_to(other),
      )
  }

  claim every sender, promise in result.inbox.promises {
    names_last_to_leave(
      services_between(network, routes, grouping, sender, number),
      before_start,
      promise,
    )
  }

  is_own = grouping.group_of.map(group => group == number)
  depots = Depots.new(network, routes, is_own, detail)
  agenda = Agenda.new(network, is_own, depots.lanes.arrival_times)

  promises = first_promises(network, routes, grouping, number, depots.lanes)
  neighbors = find_neighbors(network, routes, grouping, number, depots.lanes)
  outward = depots.lanes.services[depots.lanes.arrival_times.size..]
  departures = outward.map(service => network.services[service].departures)
  stint = Stint.new(depots.last_parcel_minute(), departures)
  Group { number, depots, agenda, inbox: Inbox.new(promises), neighbors, stint }
}

pub fn Group.receive(edit self, message: Message) {
  // allow(slow-guard): every load of every message is meant to be checked against its promise.
  @inbox.receive(message)
  for load in message.loads {
    invariant @is_sound()

    @depots.receive(load.service, load.arrives, message.lots[load.start..load.end])
  }
}

pub fn Group.horizon(self) -> Promise { @inbox.horizon }

pub fn Group.clock(self) -> Int { @inbox.clock }

pub fn Group.last_parcel_minute(self) -> Int { @depots.last_parcel_minute() }

pub fn Group.go_on_to(edit self, finish_line: Int) {
  require finish_line >= @inbox.clock

  @stint.extend(finish_line)
}

// Handles safe minutes in order, until it has handled about `effort` events or its stint is over.
pub fn Group.advance(edit self, effort: Int) -> Move {
  claim if result is :wait_for(promise) { @is_held_back() and promise == @inbox.horizon }
  claim if @inbox.clock == end_of_time { result is :check_in }

  // A group whose clock has run out has unloaded every lot.
  claim if @inbox.clock == end_of_time {
    @depots.dispatch.holds_nothing() and every number in 0..@depots.lanes.arrival_times.size {
      @depots.lanes.all[number].lots.is_empty()
    }
  }

  var spent = 0
  while @inbox.advance_clock(min(@agenda.next_minute(), @stint.clock_limit)) {
    invariant @is_sound()

    if spent >= effort or @inbox.clock == @stint.clock_limit { break }
    spent += @depots.handle_minute(edit @agenda)

    // The minute that was handled is the clock's own, and no promise leaves room for more in it.
    holds(
      proof_only(
        @agenda.done == @inbox.clock
          and every promise in @inbox.promises { promise.minute > @agenda.done }
      )
    )
  }

  @stint.next_move(@inbox.clock, @inbox.horizon)
}

// Calls `send` with each neighbor that can be promised more, and the message for it.
pub fn Group.send_messages(edit self, send: fn(Size, take Message)) {
  claim @has_promised() and identical(@inbox, old @inbox)

  for at, edit neighbor in @neighbors {
    invariant every done in @neighbors[..at] { done.crossings.clock == @inbox.clock }
    invariant @depots.lanes.is_drained_from(old @depots.lanes) and @is_sound()

    if neighbor.message_at(@inbox.clock, edit @depots.lanes) is some(message) {
      send(neighbor.number, message)
    }
  }
}

spec fn Group.is_held_back(self) -> Bool {
  @inbox.clock == @inbox.horizon.minute and @inbox.clock != end_of_time
}

// Whether it has promised all that its clock allows.
spec fn Group.has_promised(self) -> Bool {
  every neighbor in @neighbors { neighbor.crossings.clock == @inbox.clock }
}

// These two pass `show` the group's pages, if its Detail is `pages_by_group`.
pub fn Group.show_pages(edit self, show: fn(Page)) {
  @depots.hand_over_pages((_, take page) => show(page))
}

pub fn Group.close(take self, show: fn(Page)) -> Outcome {
  own = @number
  (take @depots).close((number, take page) => {
    if number == own { show(page) }
  })
}
