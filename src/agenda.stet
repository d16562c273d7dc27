// The arrivals and hand-ins at some depots, in order of time. They're listed a window at a time, so
// the lists stay small.
import ./network { HandIn, Network, Order, Times, end_of_time }
import ./repeats { Repeats }
import ./singles { Singles }
import ./sorting { sort_into }

// A window is widened or narrowed until it has about this many events.
const events_per_window = 8192

// `lane` is a position in the list of arrival times that the agenda was given.
pub data Arrival { minute: u32, lane: u32 }

pub type Agenda {
  trucks: Repeats,
  // `handed_in` has a series for each of the standing orders.
  standing: List<Order>,
  handed_in: Repeats,
  singles: Singles,
  window_minutes: Int = 16,
  arrivals: Window<Arrival> = Window {},
  hand_ins: Window<HandIn> = Window {},
}

// The events before `taken` are over. `unsorted` is scratch space.
data Window<T> { events: List<T> = [], taken: Size = 0, unsorted: List<T> = [] }

// Trucks that arrive together are listed in the order of `arrival_times`.
pub fn Agenda.new(network: Network, is_own: [Bool], arrival_times: [Times]) -> Agenda {
  from network

  standing =
    network.orders.flat_map(piece => piece.standing().filter(order => is_own[order.origin]))
  handed_in = Repeats.new(standing.map(order => order.times))
  singles = Singles.new(network.orders, is_own)
  var agenda = Agenda { trucks: Repeats.new(arrival_times), standing, handed_in, singles }
  agenda.fill_window()
  agenda
}

// Returns `end_of_time` if nothing is left.
pub inline fn Agenda.next_minute(self) -> Int {
  arrives: Int = @arrivals.events.get(@arrivals.taken)?.minute else end_of_time
  min(arrives, @hand_ins.events.get(@hand_ins.taken)?.minute else end_of_time)
}

// Passes the next minute's arrivals and hand-ins to `handle`, and then forgets them.
pub inline fn Agenda.take_minute(edit self, handle: fn([Arrival], [HandIn])) {
  now = @next_minute()
  arrivals = leading(@arrivals.events[@arrivals.taken..], arrival => arrival.minute == now)
  hand_ins = leading(@hand_ins.events[@hand_ins.taken..], hand_in => hand_in.minute == now)
  handle(arrivals, hand_ins)
  (arrival_count, hand_in_count) = (arrivals.size, hand_ins.size)
  @arrivals.taken += arrival_count
  @hand_ins.taken += hand_in_count
  if @next_minute() == end_of_time { @fill_window() }
}

inline fn leading<T>(events: [T], is_due: fn(T) -> Bool) -> [T] {
  events[..(events.find_where(event => not is_due(event)) else events.size)]
}

fn Agenda.fill_window(edit self) {
  // A window may have nothing but other groups' orders.
  while @next_minute() == end_of_time {
    start = min(min(@trucks.next_minute(), @handed_in.next_minute()), @singles.next_minute())
    if start == end_of_time { return }
    @list_events(start, @choose_width(start))
  }
}

fn Agenda.list_events(edit self, start: Int, minutes: Size) {
  @arrivals.unsorted.clear()
  @trucks.take_before(start + minutes, (lane, minute, _) => {
    @arrivals.unsorted.push(Arrival { minute, lane })
  })

  @hand_ins.unsorted.clear()
  @handed_in.take_before(start + minutes, (id, minute, repeat) => {
    @hand_ins.unsorted.push(@standing[id].hand_in(minute, repeat))
  })

  // Each kind of order has its ties in the order of the file, but the two together don't.
  standing_count = @hand_ins.unsorted.size
  @singles.take_before(start + minutes, edit @hand_ins.unsorted)
  if 0 < standing_count < @hand_ins.unsorted.size {
    @hand_ins.unsorted.sort_by_int(hand_in => hand_in.first_parcel)
  }

  @arrivals.start_over(minutes, arrival => arrival.minute - start)
  @hand_ins.start_over(minutes, hand_in => hand_in.minute - start)
}

// Every active series and every piece is visited for each window, so a window needs at least as
// many events.
fn Agenda.choose_width(edit self, start: Int) -> Size {
  wanted = max(
    events_per_window,
    @trucks.active_count() + @handed_in.active_count() + @singles.piece_count(),
  )
  loop {
    minutes = @window_minutes
    count = @trucks.count_before(start + minutes)
      + @handed_in.count_before(start + minutes)
      + @singles.count_before(start + minutes)
    if count > 4 * wanted and minutes > 1 {
      @window_minutes /= 2
      continue
    }

    if count < wanted and minutes < end_of_time { @window_minutes *= 2 }
    return minutes
  }
}

inline fn Window.start_over<T: Plain>(edit self, minutes: Size, minute_of: fn(T) -> Int) {
  sort_into(@unsorted, minutes, edit @events, minute_of)
  @taken = 0
}
