// The arrivals and hand-ins at some depots, in order of time.
import ./network { HandIn, Network, Times }
import ./repeats { Event, Repeats }
import ./singles { Singles }

pub type Agenda {
  pub readonly trucks: Repeats,
  // The next hand-in of each wide order, which is any that isn't a Single. It has a series in
  // `wide_times`.
  wide: List<HandIn>,
  wide_times: Repeats,
  singles: Singles,
  scratch: List<HandIn> = [],
  // The last minute that was taken.
  pub readonly done: Int = -1,
}

pub spec fn Agenda.is_sound(self) -> Bool {
  @trucks.is_sound() and @wide_times.is_sound() and every id in 0..@trucks.all.size {
    every minute: Int {
      @trucks.awaits(id, minute) == (@trucks.all[id].has(minute) and minute > @done)
    }
  }
}

// An arrival's id is a position in `arrival_times`, and trucks that arrive together go in that
// order.
pub fn Agenda.new(network: Network, is_own: [Bool], arrival_times: [Times]) -> Agenda {
  from network
  claim result.is_sound() and result.trucks.all == arrival_times and result.done == -1

  orders =
    network.orders.flat_map(piece => piece.wide_orders().filter(order => is_own[order.origin]))
  Agenda {
    trucks: Repeats.new(arrival_times),
    wide: orders.map(order => order.first_hand_in()),
    wide_times: Repeats.new(orders.map(order => order.times)),
    singles: Singles.new(network.orders, is_own),
  }
}

pub spec fn Agenda.next_at(self) -> Int {
  min(min(@trucks.next_at(), @wide_times.next_at()), @singles.next_minute())
}

// Returns `end_of_time` if nothing is left.
pub inline fn Agenda.next_minute(self) -> Int {
  claim result == @next_at()

  min(min(@trucks.next_minute(), @wide_times.next_minute()), @singles.next_minute())
}

// Passes the next minute's arrivals and hand-ins to `handle`, and then forgets them.
pub inline fn Agenda.take_minute(edit self, handle: fn(u32, [Event], [HandIn])) {
  now = u32(@next_minute())
  if now <= @done { panic("a hand-in is out of order") }
  @done = now
  @scratch.clear()
  for event in @wide_times.due(now) {
    edit next = @wide[event.id]
    @scratch.push(HandIn { ..next, minute: now })
    next.first_parcel += next.count
  }

  @wide_times.remove_first(@scratch.size)
  arrivals = @trucks.due(now)
  singles = @singles.due(now)

  // Each kind of order is in the order of the file, but the two together aren't.
  if not @scratch.is_empty() and not singles.is_empty() {
    @scratch.extend(singles)
    @scratch.sort_by(hand_in => hand_in.first_parcel)
  }

  handle(now, arrivals, if @scratch.is_empty() { singles } else { @scratch[..] })
  (arrival_count, single_count) = (arrivals.size, singles.size)
  @trucks.remove_first(arrival_count)
  @singles.remove_first(single_count)
}
