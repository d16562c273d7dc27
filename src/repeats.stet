// Goes through many series of times together, in order of time, without listing them all.
//
// Most timetables come round again every few hours or every day. While no series begins or ends,
// one such period is listed, and is then played over and over.
import ./network { Times, end_of_time }
import ./sorting { sort_into }
import ./window { Width, events_per_window, leading }

// `next` is the first time that has yet to be listed.
data Series { id: u32, next: u32, last: u32, interval: u32 }

// `id` is a series' position, and `offset` counts from the start of the window.
pub data Event { offset: u32, id: u32 }

pub type Repeats {
  // Those that haven't begun, with the earliest at the end.
  waiting: List<Series>,
  // In order of id.
  active: List<Series> = [],
  width: Width = Width.new(),
  // The window, whose events before `taken` are over.
  start: Int = 0,
  minutes: Size = 0,
  events: List<Event> = [],
  taken: Size = 0,
  // The window can be played again, as long as it ends by this minute.
  steady_until: Int = 0,
}

pub fn Repeats.new(all: [Times]) -> Repeats {
  var waiting = List.filled_by(all.size, id => {
    times = all[id]
    Series { id: u32(id), next: times.first, last: u32(times.last()), interval: times.interval }
  })

  waiting.sort_by_int(series => -Int(series.next))
  var repeats = Repeats { waiting }
  repeats.move_window()
  repeats
}

// Returns `end_of_time` if nothing is left.
pub inline fn Repeats.next_minute(self) -> Int {
  if @events.get(@taken) is some(event) { @start + event.offset } else { end_of_time }
}

// In order of id. The minute can't be later than the next.
pub inline fn Repeats.due(self, minute: Int) -> [Event] {
  leading(@events[@taken..], event => event.offset == minute - @start)
}

pub inline fn Repeats.remove_first(edit self, count: Size) {
  @taken += count
  if count > 0 and @taken == @events.size { @move_window() }
}

fn Repeats.move_window(edit self) {
  @start += @minutes
  @taken = 0
  if @minutes > 0 and @start + @minutes <= @steady_until { return }

  for edit series in @active { series.next += series.count_before(@start) * series.interval }
  @active.retain(series => series.next <= series.last)
  @start = @waiting.last()?.next else end_of_time
  for series in @active { @start = min(@start, series.next) }

  (@minutes, @steady_until) = @find_period() else (@choose_width(), 0)
  @begin_before(@start + @minutes)
  var unsorted = List<Event>()
  for series in @active {
    for minute in series.next..min(@start + @minutes, series.last + 1) by series.interval {
      unsorted.push(Event { offset: u32(minute - @start), id: series.id })
    }
  }

  sort_into(unsorted, @minutes, edit @events, event => event.offset)
}

// Returns a period that the events from `start` on have at least twice, and the minute when that
// ends.
fn Repeats.find_period(self) -> (Size, Int)? {
  var period = 1, until: Int = @waiting.last()?.next else end_of_time
  for series in @active {
    if series.next >= @start + series.interval { return none }
    if period % series.interval != 0 { period *= series.interval / period.gcd(series.interval) }
    until = min(until, series.last + series.interval)
    if @start + 2 * period > until { return none }
  }

  count = @active.sum(series => period / series.interval)
  if 0 < count <= 32 * max(events_per_window, @active.size) { (period, until) } else { none }
}

fn Repeats.choose_width(edit self) -> Size {
  var width = @width
  minutes = width.choose(@active.size, within => {
    end = @start + within
    @active.sum(series => Int(series.count_before(end)))
      + @waiting[@first_to_begin(end)..].sum(series => Int(series.count_before(end)))
  })

  @width = width
  minutes
}

fn Repeats.first_to_begin(self, end: Int) -> Size {
  @waiting.partition_point(series => series.next >= end)
}

fn Repeats.begin_before(edit self, end: Int) {
  first = @first_to_begin(end)
  if first == @waiting.size { return }
  @active.append(@waiting.split_off(first))
  @active.sort_by_int(series => series.id)
}

inline fn Series.count_before(self, end: Int) -> u32 {
  if @next >= end { 0 } else { (u32(min(end - 1, @last)) - @next) / @interval + 1 }
}
