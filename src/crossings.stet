// The trucks from one group to another, in order of arrival. A later truck may overtake an earlier
// one, so the first in this order that hasn't left is the one that limits the promise.
import ./lanes { Lanes }
import ./network { Network, Service, end_of_time }
import ./outbox { Outbox, Promise, final_promise }
import ./repeats { Repeats, occurs }

data Crossing { service: u32, link: u32, lane: u32, travel: u32 }

// `arrivals` has a series for each of `crossings`. The quickest come first, so of the trucks that
// arrive together, the first is the last to leave.
pub type Crossings {
  crossings: List<Crossing>,
  arrivals: Repeats,
  pub readonly services: ProofOnly<List<Service>>,
  // The sender's clock, as of the last trucks that were sent off.
  pub readonly clock: ProofOnly<Int> = proof_only(before_start),
  pub readonly sent: ProofOnly<List<SentTruck>> = proof_only([]),
}
  claim @is_sound()
  claim is_earliest(@services, @clock, @arrivals.next_at())

pub const before_start = -1

// One truck of one of the services.
pub data SentTruck { id: Size, arrives: u32 }

// Whether the service has a truck that leaves after `clock` and arrives in that minute.
pub spec fn is_to_come(service: Service, clock: Int, minute: Int) -> Bool {
  service.arrives_at(minute) and minute - service.travel > clock
}

// Whether `promised` is the earliest arrival of the trucks that leave after `clock`, or is the end
// of time if there are none.
pub spec fn is_earliest(services: [Service], clock: Int, promised: Int) -> Bool {
  (every service in services {
    every minute: Int {
      if is_to_come(service, clock, minute) { promised <= minute }
    }
  })
    and (promised == end_of_time
      or any service in services { is_to_come(service, clock, promised) })
}

// Whether the promise names the link that holds it back. Of the trucks that arrive in its minute,
// that's the link of the last to leave, since the promise can't move until then.
pub spec fn names_last_to_leave(services: [Service], clock: Int, promise: Promise) -> Bool {
  promise.minute == end_of_time or any service in services {
    service.link == promise.link
      and is_to_come(service, clock, promise.minute)
      and every other in services {
        if is_to_come(other, clock, promise.minute) { service.travel <= other.travel }
      }
  }
}

spec fn Crossings.is_sound(self) -> Bool {
  @arrivals.is_sound()
    and @crossings.size == @services.size
    and @arrivals.all.size == @services.size
    and are_quickest_first(@services)
    and (every id, service in @services {
      @crossings[id].travel == service.travel
        and @crossings[id].link == service.link
        and @arrivals.all[id] == service.arrivals()
    })
    and (every id, service in @services {
      every minute: Int {
        if is_to_come(service, @clock, minute) { @arrivals.awaits(id, minute) }
      }
    })
    and have_gone(@sent, @arrivals)
}

spec fn are_quickest_first(services: [Service]) -> Bool {
  every j in 0..services.size {
    every i in 0..j { services[i].travel <= services[j].travel }
  }
}

// Whether they're different trucks, which are on the timetable and have been sent.
spec fn have_gone(trucks: [SentTruck], arrivals: Repeats) -> Bool {
  trucks.all_distinct(truck => truck) and every truck in trucks {
    occurs(arrivals.all, truck.id, truck.arrives) and not arrivals.awaits(truck.id, truck.arrives)
  }
}

pub spec fn Crossings.has_same_trucks(self, other: Crossings) -> Bool {
  @services == other.services and @crossings == other.crossings
}

// Whether no lot in their lanes is waiting for a truck that has been sent.
pub spec fn Crossings.can_take(self, lanes: Lanes) -> Bool {
  @crossings.size == @services.size and every id, crossing in @crossings {
    lanes.all.get(crossing.lane) is some(lane)
      and lane.service == @services[id]
      and (lane.lots.is_empty() or @arrivals.awaits(id, lane.first_arrival()))
  }
}

// Whether their lanes are among those that lead away from the group.
pub spec fn Crossings.lead_away(self, lanes: Lanes) -> Bool {
  every crossing in @crossings { crossing.lane >= lanes.arrival_times.size }
}

// Whether its services are just those of the lanes with these numbers.
pub spec fn Crossings.are_of(self, network: Network, lanes: Lanes, numbers: [Size]) -> Bool {
  (every lane in numbers {
    any service in @services { service == lanes.service_of(network, lane) }
  })
    and every service in @services {
      any lane in numbers { service == lanes.service_of(network, lane) }
    }
}

pub fn Crossings.new(network: Network, lanes: Lanes, numbers: [Size]) -> Crossings {
  claim result.clock == before_start and result.sent.is_empty()
  claim result.services.size == numbers.size
  claim if lanes.is_fresh(network) { result.can_take(lanes) }
  claim if numbers.all(lane => lane >= lanes.arrival_times.size) { result.lead_away(lanes) }
  claim result.are_of(network, lanes, numbers)

  by_travel = numbers.sorted_by(lane => network.services[lanes.services[lane]].travel)
  crossings = by_travel.map(lane => {
    service = network.services[lanes.services[lane]]
    Crossing {
      service: u32(lanes.services[lane]),
      link: u32(service.link),
      lane: u32(lane),
      travel: u32(service.travel),
    }
  })

  arrivals = Repeats.new(crossings.map(crossing => network.services[crossing.service].arrivals()))
  spec services = crossings.map(crossing => network.services[crossing.service])
  Crossings { crossings, arrivals, services: proof_only(services) }
}

// The earliest arrival of the trucks that haven't been sent.
pub fn Crossings.promise(self) -> Promise {
  claim is_earliest(@services, @clock, result.minute)
  claim names_last_to_leave(@services, @clock, result)
  claim result.minute < end_of_time or result == final_promise

  next = @arrivals.next_id() else return final_promise
  Promise { minute: @arrivals.next_minute(), link: Size(@crossings[next].link) }
}

// Moves loads to the outbox a minute of arrival at a time, up to the first minute with a truck that
// leaves after `clock`. A truck may leave in the clock's own minute, since nothing that arrives
// then is sorted in time for it. That's what moves the promises on, even over links with no travel
// time.
pub fn Crossings.send_off(edit self, clock: Int, edit lanes: Lanes, edit outbox: Outbox) {
  proved require clock >= @clock, is_earliest(@services, @clock, outbox.promised), @can_take(lanes)
  claim @can_take(lanes) and lanes.is_drained_from(old lanes)
  claim @clock == clock and @has_same_trucks(old self)
  claim outbox.has_gained(old outbox, @sent.size - old @sent.size)
  claim @sent.size > old @sent.size or is_earliest(@services, @clock, outbox.promised)

  @clock = proof_only(clock)
  while @arrivals.next_id() is some(last_to_leave) {
    invariant @is_sound() and @clock == clock and @has_same_trucks(old self)
    invariant @can_take(lanes) and lanes.is_drained_from(old lanes)
    invariant @arrivals.next_at() >= outbox.promised
    invariant @sent.size > old @sent.size or @arrivals.next_at() == outbox.promised

    arrives = u32(@arrivals.next_minute())
    if arrives - @crossings[last_to_leave].travel > clock { return }
    due = @arrivals.due(arrives)

    // The others are no quicker, so they've left too.
    prove every gone in due { arrives - @crossings[gone.id].travel <= clock }
    spec earlier = lanes
    for at, event in due {
      invariant lanes.is_drained_from(earlier)
      invariant every gone in due[..at] {
        lanes.all[@crossings[gone.id].lane].first_arrival() > arrives
      }

      crossing = @crossings[event.id]
      outbox.depart(crossing.service, arrives, edit lanes.all[crossing.lane])
    }

    @sent = proof_only(@sent + due.map(event => SentTruck { id: event.id, arrives }))
    count = due.size
    @arrivals.remove_first(count)
  }
}
