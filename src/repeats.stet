// Goes through many series of times together, in order of time, without listing them all.
//
// Most timetables come round again every few hours or every day. While no series begins or ends,
// one such period is listed, and is then played over and over.
part proofs/repeats

import ./network { Times, end_of_time }
import ./sorting { sort_into }
import ./window { Width, events_per_window, leading }

// `next` is the first time that has yet to be listed.
data Series { id: u32, next: u32, last: u32, interval: u32 }

// `id` is a series' position, and `offset` counts from the start of the window.
pub data Event { offset: u32, id: u32 }

pub type Repeats {
  pub readonly all: ProofOnly<List<Times>>,
  // Those that haven't begun, with the earliest at the end.
  waiting: List<Series>,
  // In order of id.
  active: List<Series> = [],
  width: Width = Width.new(),
  // The window, whose events before `taken` are over.
  start: Int = 0,
  minutes: Size = 0,
  events: List<Event> = [],
  taken: Size = 0,
  // The window can be played again, as long as it ends by this minute.
  steady_until: Int = 0,
}

pub spec fn occurs(all: [Times], id: Int, minute: Int) -> Bool {
  0 <= id < all.size and all[id].has(minute)
}

// Whether that's an event which has yet to be removed.
pub spec fn Repeats.awaits(self, id: Int, minute: Int) -> Bool {
  next = @events.get(@taken) else return false
  occurs(@all, id, minute)
    and (minute > @start + next.offset or (minute == @start + next.offset and id >= next.id))
}

pub spec fn Repeats.next_at(self) -> Int {
  if @events.get(@taken) is some(event) { @start + event.offset } else { end_of_time }
}

// This holds between calls, but not while the window is being moved.
pub spec fn Repeats.is_sound(self) -> Bool {
  opaque

  @has_window() and (@taken < @events.size or (@taken == 0 and @start == end_of_time))
}

spec fn Repeats.has_window(self) -> Bool {
  0 <= @start <= end_of_time
    and are_waiting(@waiting, @all, @start + @minutes)
    and are_active(@active, @all, @start, @start + @minutes)
    and lists(@events, @all, @start, @minutes, @all.size)
    and is_by_time(@events)
    and (@steady_until == 0
      or (not @events.is_empty() and is_steady(@active, @all, @start, @minutes, @steady_until)))
}

pub fn Repeats.new(all: [Times]) -> Repeats {
  claim result.is_sound() and result.all == all
  claim every id in 0..all.size {
    every minute: Int { result.awaits(id, minute) == all[id].has(minute) }
  }

  var waiting = List.filled_by(all.size, id => {
    times = all[id]
    Series { id: u32(id), next: times.first, last: u32(times.last()), interval: times.interval }
  })

  waiting.sort_by_int(series => -Int(series.next))
  var repeats = Repeats { all: proof_only(all), waiting }
  repeats.move_window()
  repeats
}

// Returns `end_of_time` if nothing is left.
pub inline fn Repeats.next_minute(self) -> Int {
  claim result == @next_at()
  claim if @is_sound() {
    0 <= result <= end_of_time
      and (result == end_of_time or any id in 0..@all.size { @awaits(id, result) })
      and every id: Int {
        every minute: Int {
          if @awaits(id, minute) { result <= minute }
        }
      }
  }

  if @events.get(@taken) is some(event) { @start + event.offset } else { end_of_time }
}

// The lowest id of those in the next minute. Unlike `due`, it doesn't go through the others.
pub inline fn Repeats.next_id(self) -> u32? {
  proved require @is_sound()
  claim (result is none) == (@next_at() == end_of_time)
  claim if result is some(first) {
    @awaits(first, @next_at()) and every id: Int {
      if @awaits(id, @next_at()) { first <= id }
    }
  }

  @events.get(@taken)?.id
}

// In order of id. The minute can't be later than the next.
pub inline fn Repeats.due(self, minute: Int) -> [Event] {
  proved require @is_sound(), minute <= @next_at()
  claim every event in result { @awaits(event.id, minute) }
  claim every id: Int {
    if @awaits(id, minute) {
      any event in result { event.id == id }
    }
  }

  claim every j in 0..result.size {
    every i in 0..j { result[i].id < result[j].id }
  }

  claim @starts_with(result, minute)

  leading(@events[@taken..], event => event.offset == minute - @start)
}

// Whether those are the next events, and are all in that minute.
pub spec fn Repeats.starts_with(self, events: [Event], minute: Int) -> Bool {
  @taken + events.size <= @events.size and every at, event in events {
    event == @events[@taken + at] and @start + event.offset == minute
  }
}

// Whether the event is among the next `count`.
pub spec fn Repeats.is_within(self, count: Int, id: Int, minute: Int) -> Bool {
  count > 0
    and @events.get(@taken + count - 1) is some(last)
    and (minute < @start + last.offset or (minute == @start + last.offset and id <= last.id))
}

pub spec fn Repeats.listed(self) -> Int { @events.size - @taken }

pub inline fn Repeats.remove_first(edit self, count: Size) {
  proved require @is_sound(), count <= @listed()
  claim @is_sound() and @all == old @all
  claim every id: Int {
    every minute: Int {
      @awaits(id, minute)
        == ((old self).awaits(id, minute) and not (old self).is_within(count, id, minute))
    }
  }

  @taken += count
  if count > 0 and @taken == @events.size { @move_window() }
}

fn Repeats.move_window(edit self) {
  proved require @has_window()
  claim @is_sound() and @all == old @all
  claim every id: Int {
    every minute: Int {
      @awaits(id, minute) == (occurs(@all, id, minute) and minute >= old @start + old @minutes)
    }
  }

  @start += @minutes
  @taken = 0
  if @minutes > 0 and @start + @minutes <= @steady_until {
    proof plays_again(@events, @active, @all, old @start, @minutes, @steady_until)
    return
  }

  spec end = @start
  catch_up(edit @active, @start, @all, proof_only(old @start))
  @start = first_minute(@waiting, @active, @all, proof_only(end))
  (@minutes, @steady_until) = @find_period() else (@choose_width(), 0)
  begin_before(
    edit @waiting,
    edit @active,
    @start + @minutes,
    @all,
    proof_only(@start),
    proof_only(end),
  )
  list_window(@active, @start, @minutes, edit @events, @all)
}

// Moves each series on to its first time from `end` on, or drops it if it has none.
fn catch_up(
  edit active: List<Series>,
  end: Int,
  all: ProofOnly<List<Times>>,
  start: ProofOnly<Int>,
) {
  proved require start <= end, are_active(active, all, start, end)
  claim are_active(active, all, end, end) and none_before(active, end)

  for at, edit series in active {
    invariant every i in 0..at { (old active)[i].moves_to(active[i], all, end) }

    proof catches_up(series, all, start, end)
    series.next += series.count_before(end) * series.interval
  }

  active.retain(series => series.next <= series.last)
}

fn first_minute(
  waiting: [Series],
  active: [Series],
  all: ProofOnly<List<Times>>,
  end: ProofOnly<Int>,
) -> Int {
  proved require are_waiting(waiting, all, end),
    are_active(active, all, end, end),
    none_before(active, end)
  claim 0 <= result <= end_of_time and none_before(waiting, result) and none_before(active, result)
  claim result == end_of_time
    or (result >= end and any id in 0..all.size { occurs(all, id, result) })
  claim every id in 0..all.size {
    every minute in end..result { not occurs(all, id, minute) }
  } by {
    if active.first_where(series => series.id == id) is some(series) {
      times_from(series, all, end, minute)
    }
  }

  var first: Int = waiting.last()?.next else end_of_time
  for series in active { first = min(first, series.next) }
  first
}

fn list_window(
  active: [Series],
  start: Int,
  minutes: Size,
  edit events: List<Event>,
  all: ProofOnly<List<Times>>,
) {
  proved require are_active(active, all, start, start + minutes), none_before(active, start)
  claim lists(events, all, start, minutes, all.size) and is_by_time(events)

  var unsorted = List<Event>()
  for at, series in active {
    invariant lists(unsorted, all, start, minutes, if at == 0 { 0 } else { active[at - 1].id + 1 })

    series.list(start, minutes, edit unsorted, all)
  }

  sort_into(unsorted, minutes, edit events, event => event.offset)
}

inline fn Series.list(
  self,
  start: Int,
  minutes: Size,
  edit events: List<Event>,
  all: ProofOnly<List<Times>>,
) {
  proved require @keeps_up(all, start), @next >= start
  proved require is_by_series(events), lists(events, all, start, minutes, @id)
  claim is_by_series(events) and lists(events, all, start, minutes, @id + 1)

  end = min(start + minutes, @last + 1)
  var minute: Int = @next

  while minute < end {
    invariant minute >= start and (minute > @last or all[@id].has(minute))

    invariant every earlier in start..minute {
      if occurs(all, @id, earlier) { is_listed(events, @id, earlier - start) }
    }

    events.push(Event { offset: u32(minute - start), id: @id })
    minute += @interval
  }
}

// Returns a period that the events from `start` on have at least twice, and the minute when that
// ends.
fn Repeats.find_period(self) -> (Size, Int)? {
  proved require every series in @waiting { series.next < end_of_time }
  claim if result is some((period, until)) {
    period > 0
      and not @active.is_empty()
      and @start + 2 * period <= until <= end_of_time
      and (@waiting.is_empty() or until <= @waiting[@waiting.size - 1].next)
      and every series in @active { series.keeps_beat(@start, period, until) }
  }

  var period = 1, until: Int = @waiting.last()?.next else end_of_time
  for series in @active {
    if series.next >= @start + series.interval { return none }
    if period % series.interval != 0 { period = common_multiple(period, series.interval) }
    until = min(until, series.last + series.interval)
    if @start + 2 * period > until { return none }
  }

  count = @active.sum(series => period / series.interval)
  if 0 < count <= 32 * max(events_per_window, @active.size) { (period, until) } else { none }
}

fn common_multiple(period: Int, interval: Int) -> Int {
  proved require period > 0, interval > 0
  claim result > 0 and result % interval == 0
  claim every other: Int {
    if other > 0 and period % other == 0 { result % other == 0 }
  }

  divisor = period.gcd(interval)
  period * (interval / divisor)
}

fn Repeats.choose_width(edit self) -> Size {
  claim result > 0 and identical(self, Repeats { ..old self, width: @width })

  var width = @width
  minutes = width.choose(@active.size, within => {
    end = @start + within
    @active.sum(series => Int(series.count_before(end)))
      + @waiting[first_to_begin(@waiting, end)..].sum(series => Int(series.count_before(end)))
  })

  @width = width
  minutes
}

fn first_to_begin(waiting: [Series], end: Int) -> Size {
  waiting.partition_point(series => series.next >= end)
}

// `begun` is the end of the last window.
fn begin_before(
  edit waiting: List<Series>,
  edit active: List<Series>,
  end: Int,
  all: ProofOnly<List<Times>>,
  start: ProofOnly<Int>,
  begun: ProofOnly<Int>,
) {
  proved require are_waiting(waiting, all, begun), are_active(active, all, begun, begun)
  proved require none_before(waiting, start), none_before(active, start), start < end
  proved require begun <= start or start == end_of_time
  claim are_waiting(waiting, all, end)
    and are_active(active, all, start, end)
    and none_before(active, start)
  claim if none_before(old waiting, end) { active == old active }

  first = first_to_begin(waiting, end)
  if first == waiting.size { return }
  active.append(waiting.split_off(first))
  active.sort_by_int(series => series.id)
}

inline fn Series.count_before(self, end: Int) -> u32 {
  if @next >= end { 0 } else { (u32(min(end - 1, @last)) - @next) / @interval + 1 }
}
