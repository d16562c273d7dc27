// What follows for several groups together.
//
// Proved: a sender and a receiver start from the same promise, if they're given the same network.
// The groups can't all be waiting for each other, once each has sent its promises and they've all
// been received.
// Only tested: that the threads do send them before they wait, and that the mail gets there in
// order.
part of group

// Two groups start from the same promise, though each works it out by itself. If the sender has
// nothing for the receiver, that doesn't wait for it.
pub proof fn first_promises_agree(
  network: Network,
  routes: Routes,
  grouping: Grouping,
  from: Size,
  to: Size,
  detail: Detail,
) {
  require from < grouping.names.size, to < grouping.names.size
  require grouping.keeps_sorters_whole(network)
  claim if Group.new(network, routes, grouping, from, detail) returns sender {
    if Group.new(network, routes, grouping, to, detail) returns receiver {
      receiver.inbox.promises[from].minute == sender.promised_to(to)
    }
  }
}

spec fn Group.promised_to(self, receiver: Int) -> Int {
  @neighbors.first_where(neighbor => neighbor.number == receiver)?.outbox.promised else end_of_time
}

// The groups can't all be waiting for each other. Once every message has been sent and received,
// the one with the earliest clock can go on, unless they've all finished.
pub proof fn no_deadlock(groups: [Group]) {
  require every group in groups {
    group.has_promised() and group.inbox.promises.size == groups.size
  }

  require every to, receiver in groups {
    every from, sender in groups {
      receiver.inbox.promises[from].minute == sender.promised_to(to)
    }
  }

  claim if groups.any(group => group.is_held_back()) {
    any group in groups { group.inbox.clock < group.inbox.horizon.minute }
  }

  if groups.find_min_by(group => group.inbox.clock) is some(slowest) {
    prove every to, group in groups { group.inbox.horizon.minute <= end_of_time }
    prove every sender in groups {
      sender.promised_to(slowest) > sender.inbox.clock or sender.promised_to(slowest) == end_of_time
    }
  }
}
