// A group that this one sends trucks to, and what it has been promised.
//
// Proved: a promise is exactly the earliest arrival of the trucks that have yet to leave, including
// those with `every`, and leaving out links that the routes say no parcel takes. It names the link
// of the last to leave, of those that arrive in its minute. No lot in a message arrives before the
// last promise, each message promises more than the last, and there are never more messages than
// trucks that have left.
// Only tested: timing the waits for a promise, and adding them up by link.
import ./crossings { Crossings, before_start, is_earliest, names_last_to_leave }
import ./lanes { Lanes }
import ./network { Network, Service }
import ./outbox { Message, Outbox }

pub type Neighbor {
  pub readonly number: Size,
  pub readonly crossings: Crossings,
  pub readonly outbox: Outbox,
}
  // The promise is exactly the earliest arrival of the trucks that have yet to leave.
  claim is_earliest(@crossings.services, @crossings.clock, @outbox.promised)
  // Each message is paid for by a different truck that has left.
  claim @outbox.message_count <= @outbox.departed and @outbox.departed == @crossings.sent.size

// Whether its promises are about just those services.
pub spec fn Neighbor.covers(self, services: [Service]) -> Bool {
  (every service in services { @crossings.services.has(service) })
    and every service in @crossings.services { services.has(service) }
}

// Whether it has sent no truck that leaves after `clock`, and has left no lot behind.
pub spec fn Neighbor.keeps_up(self, lanes: Lanes, clock: Int) -> Bool {
  @crossings.clock <= clock and @crossings.can_take(lanes) and @crossings.lead_away(lanes)
}

// `numbers` are the lanes that lead there.
pub fn Neighbor.new(
  sender: Size,
  number: Size,
  network: Network,
  lanes: Lanes,
  numbers: [Size],
) -> Neighbor {
  claim result.number == number and result.crossings.clock == before_start
  claim if lanes.is_fresh(network) { result.crossings.can_take(lanes) }
  claim if numbers.all(lane => lane >= lanes.arrival_times.size) {
    result.crossings.lead_away(lanes)
  }

  claim result.crossings.services.size == numbers.size
  claim result.crossings.are_of(network, lanes, numbers)

  crossings = Crossings.new(network, lanes, numbers)
  Neighbor { number, outbox: Outbox.new(sender, crossings.promise().minute), crossings }
}

// Sends off the trucks that have left by `clock`. Returns none unless that lets it promise more.
pub fn Neighbor.message_at(edit self, clock: Int, edit lanes: Lanes) -> Message? {
  proved require clock >= @crossings.clock, @crossings.can_take(lanes)
  claim @crossings.can_take(lanes) and lanes.is_drained_from(old lanes)
  claim @number == old @number and @crossings.has_same_trucks(old @crossings)
  claim @crossings.clock == clock

  // The last promise is kept, and the new one goes further.
  claim if result is some(message) {
    message.promise.minute == @outbox.promised
      and @outbox.promised > old @outbox.promised
      and (every load in message.loads { load.arrives >= old @outbox.promised })
      and every lot in message.lots { lot.arrives >= old @outbox.promised }
  } else {
    @outbox.promised == old @outbox.promised
  }

  claim if result is some(message) {
    names_last_to_leave(@crossings.services, clock, message.promise)
  }

  claim @outbox.message_count == old @outbox.message_count + Int(result is not none)

  @crossings.send_off(clock, edit lanes, edit @outbox)
  @outbox.take_message(@crossings.promise())
}
