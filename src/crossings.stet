// The trucks from one group to another, in order of arrival. A later truck may overtake an earlier
// one, so the first in this order that hasn't left is the one that limits the promise.
import ./lanes { Lanes }
import ./network { Network, end_of_time }
import ./outbox { Outbox, Promise, final_promise }
import ./repeats { Repeats }

data Crossing { service: u32, link: u32, lane: u32, travel: u32 }

// `arrivals` has a series for each of `crossings`.
pub type Crossings { crossings: List<Crossing>, arrivals: Repeats }
  claim @arrivals.is_sound()

pub fn Crossings.new(network: Network, lanes: Lanes, numbers: [Size]) -> Crossings {
  crossings = numbers.map(lane => {
    service = network.services[lanes.services[lane]]
    Crossing {
      service: u32(lanes.services[lane]),
      link: u32(service.link),
      lane: u32(lane),
      travel: u32(service.travel),
    }
  })

  arrivals = Repeats.new(crossings.map(crossing => network.services[crossing.service].arrivals()))
  Crossings { crossings, arrivals }
}

// The earliest arrival of the trucks that haven't been sent.
pub fn Crossings.promise(self) -> Promise {
  minute = @arrivals.next_minute()
  next = @arrivals.due(minute).first() else return final_promise
  Promise { minute, link: Size(@crossings[next.id].link) }
}

// Moves loads to the outbox, up to the first truck that leaves after `clock`. A truck may leave in
// the clock's own minute, since nothing that arrives then is sorted in time for it. That's what
// moves the promises on, even over links with no travel time.
pub fn Crossings.send_off(edit self, clock: Int, edit lanes: Lanes, edit outbox: Outbox) {
  while @arrivals.next_minute() < end_of_time {
    invariant @arrivals.is_sound()

    arrives = u32(@arrivals.next_minute())
    due = @arrivals.due(arrives)
    var count = 0
    while due.get(count) is some(event) and arrives - @crossings[event.id].travel <= clock {
      crossing = @crossings[event.id]
      outbox.depart(crossing.service, arrives, edit lanes.all[crossing.lane])
      count += 1
    }

    is_held = count < due.size
    @arrivals.remove_first(count)
    if is_held { return }
  }
}
