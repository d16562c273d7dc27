// A group of depots with a clock of its own. It goes only as far as its neighbors' promises make
// safe. Nothing here waits: the caller carries the messages.
import ./agenda { Agenda }
import ./depots { Depots }
import ./grouping { Grouping }
import ./inbox { Inbox }
import ./journal { Page }
import ./neighbor { Neighbor }
import ./network { Network, Service, end_of_time }
import ./outbox { Message, Promise, final_promise }
import ./outcome { Detail, Outcome }
import ./routes { Routes }

pub type Progress = working | held_back(Promise) | finished

pub type Group {
  number: Size,
  depots: Depots,
  agenda: Agenda,
  inbox: Inbox,
  neighbors: List<Neighbor>,
}
  claim @agenda.is_sound()
  claim every neighbor in @neighbors { neighbor.crossings.clock <= @inbox.clock }

pub fn Group.new(
  network: Network,
  routes: Routes,
  grouping: Grouping,
  number: Size,
  detail: Detail,
) -> Group {
  from network, routes

  is_own = grouping.group_of.map(group => group == number)
  depots = Depots.new(network, routes, is_own, detail)
  agenda = Agenda.new(network, is_own, depots.lanes.arrival_times)

  // A link that's on no parcel's route has no lanes, so it holds nobody back.
  var lanes_to = List.filled(grouping.names.size, List<Size>())
  var promises = List.filled(grouping.names.size, final_promise)
  for lane, index in depots.lanes.services {
    Service { link, departures, travel, .. } = network.services[index]
    sender = grouping.group_of[network.links[link].from]
    receiver = grouping.group_of[network.links[link].to]
    if receiver != number {
      lanes_to[receiver].push(lane)
    } else if sender != number and departures.first + travel < promises[sender].minute {
      promises[sender] = Promise { minute: departures.first + travel, link }
    }
  }

  var neighbors = List<Neighbor>()
  for receiver, lanes in lanes_to {
    if lanes.is_empty() { continue }
    neighbors.push(Neighbor.new(number, receiver, network, depots.lanes, lanes))
  }

  Group { number, depots, agenda, inbox: Inbox.new(promises), neighbors }
}

pub fn Group.receive(edit self, message: Message) {
  // allow(slow-guard): every load of every message is meant to be checked against its promise.
  @inbox.receive(message)
  var start = 0
  for load in message.loads {
    edit lane = @depots.lanes.of_service(load.service)
    for lot in message.lots[start..start + load.size] { lane.add(lot) }
    start += load.size
  }
}

pub fn Group.horizon(self) -> Promise { @inbox.horizon }

// Handles safe minutes in order, until it has handled about `effort` events.
pub fn Group.advance(edit self, effort: Int) -> Progress {
  var spent = 0
  while @inbox.advance_clock(@agenda.next_minute()) {
    if spent >= effort { return :working }
    spent += @depots.handle_minute(edit @agenda)
  }

  if @inbox.clock == end_of_time { :finished } else { :held_back(@inbox.horizon) }
}

// Calls `send` with each neighbor that can be promised more, and the message for it.
pub fn Group.send_messages(edit self, send: fn(Size, take Message)) {
  for edit neighbor in @neighbors {
    if neighbor.message_at(@inbox.clock, edit @depots.lanes) is some(message) {
      send(neighbor.number, message)
    }
  }
}

// These two pass `show` the group's pages, if its Detail is `pages_by_group`.
pub fn Group.show_pages(edit self, show: fn(Page)) {
  @depots.hand_over_pages((_, take page) => show(page))
}

pub fn Group.close(take self, show: fn(Page)) -> Outcome {
  own = @number
  (take @depots).close((number, take page) => {
    if number == own { show(page) }
  })
}
