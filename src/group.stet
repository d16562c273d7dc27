// A group of depots with a clock of its own. It goes only as far as its neighbors' promises make
// safe. Nothing here waits: the caller carries the messages.
import ./depots { Depots }
import ./grouping { Grouping }
import ./inbox { Inbox }
import ./network { Network }
import ./outbox { Crossing, Load, Message, Outbox, Promise, end_of_time, final_promise }
import ./outcome { Detail, Outcome }
import ./routes { Routes }

pub type Progress = working | held_back(Promise) | finished

pub type Group {
  network: read Network,
  grouping: read Grouping,
  number: Size,
  depots: Depots,
  inbox: Inbox,
  // One for each group. Those that no truck goes to have an empty timetable.
  outboxes: List<Outbox>,
  // The group's own events that are still to come, as positions in the network's lists.
  departures: Deque<Size>,
  hand_ins: Deque<Size>,
}

pub fn Group.new(
  network: Network,
  routes: Routes,
  grouping: Grouping,
  number: Size,
  detail: Detail,
) -> Group {
  var departures = Deque<Size>(), hand_ins = Deque<Size>()
  var timetables = List.filled(grouping.names.size, List<Crossing>())
  var promises = List.filled(grouping.names.size, final_promise)
  traffic = routes.parcels_per_link
  for index, truck in network.trucks {
    // A link that's on no parcel's route carries nothing, so it needn't hold anyone back.
    if traffic[truck.link] == 0 { continue }
    sender = grouping.group_of[network.links[truck.link].from]
    receiver = grouping.group_of[network.links[truck.link].to]
    arrives = truck.arrives()
    if sender == number {
      departures.push_back(index)
      if receiver != number {
        timetables[receiver].push(Crossing { truck: index, link: truck.link, arrives })
      }
    } else if receiver == number and arrives < promises[sender].minute {
      promises[sender] = Promise { minute: arrives, link: truck.link }
    }
  }

  for index, hand_in in network.hand_ins {
    origin = network.batches[hand_in.batch].origin
    if grouping.group_of[origin] == number { hand_ins.push_back(index) }
  }

  var outboxes = List<Outbox>()
  for timetable in take timetables { outboxes.push(Outbox.new(number, timetable)) }
  depots = Depots.new(network, routes, detail)
  Group {
    network,
    grouping,
    number,
    depots,
    inbox: Inbox.new(promises),
    outboxes,
    departures,
    hand_ins,
  }
}

pub fn Group.receive(edit self, take message: Message) { @inbox.receive(message) }

pub fn Group.horizon(self) -> Promise { @inbox.horizon }

// Handles safe events in order, until it has moved about `effort` trucks and parcels.
pub fn Group.advance(edit self, effort: Int) -> Progress {
  horizon = @inbox.horizon
  var spent = 0
  while spent < effort {
    departs = if @departures.first() is some(i) { @network.trucks[i].departs } else { end_of_time }
    handed_in = if @hand_ins.first() is some(i) { @network.hand_ins[i].minute } else { end_of_time }
    now = min(min(departs, handed_in), @inbox.next_arrival() else end_of_time)
    if now == end_of_time and horizon.minute == end_of_time { return :finished }

    // A truck may leave in the horizon's own minute, since nothing that arrives then is sorted in
    // time for it. That's what moves the promises on, even over links with no travel time.
    is_safe = now < horizon.minute or (now == horizon.minute and departs == now)
    if not is_safe { return :held_back(horizon) }

    @inbox.advance_clock(now)
    spent += 1 + if departs == now { @depart() } else { @take_in() }
  }

  :working
}

// Sends off the next truck, and returns how many parcels it took.
fn Group.depart(edit self) -> Int {
  index = @departures.pop_front() else panic("a departure is due")
  truck = @network.trucks[index]
  parcels = @depots.load(truck)
  count = parcels.size
  receiver = @grouping.group_of[@network.links[truck.link].to]
  if receiver != @number {
    @outboxes[receiver].depart(parcels)
  } else if count > 0 {
    @inbox.add_local(Load { truck: index, arrives: truck.arrives(), parcels })
  }

  count
}

// Takes in the next load that's due, or else the next hand-in. Returns how many parcels it had.
fn Group.take_in(edit self) -> Int {
  if @inbox.take_due() is some(load) {
    @depots.unload(@network.trucks[load.truck], load.parcels)
    return load.parcels.size
  }

  hand_in = @network.hand_ins[@hand_ins.pop_front() else panic("a hand-in is due")]
  @depots.hand_in(hand_in)
  hand_in.count
}

// Calls `send` with each neighbor that can be promised more, and the message for it.
pub fn Group.send_messages(edit self, send: fn(Size, take Message)) {
  for receiver, edit outbox in @outboxes {
    if outbox.take_message() is some(message) { send(receiver, message) }
  }
}

pub fn Group.close(take self) -> Outcome { (take @depots).close() }
