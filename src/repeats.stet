// Goes through many series of times together, a stretch of time at once, without listing them all.
import ./network { Times, end_of_time }

// `done` of the times have been taken, and `next` is the first of the others.
data Series { id: u32, next: u32, last: u32, interval: u32, done: u32 = 0 }

pub type Repeats {
  // Those that haven't begun, with the earliest at the end.
  waiting: List<Series>,
  // In order of id.
  active: List<Series> = [],
}

// Each series' id is its position.
pub fn Repeats.new(all: [Times]) -> Repeats {
  var waiting = List.filled_by(all.size, id => {
    times = all[id]
    Series { id: u32(id), next: times.first, last: u32(times.last()), interval: times.interval }
  })

  waiting.sort_by_int(series => -Int(series.next))
  Repeats { waiting }
}

pub fn Repeats.active_count(self) -> Size { @active.size }

pub fn Repeats.next_minute(self) -> Int {
  var next: Int = @waiting.last()?.next else end_of_time
  for series in @active { next = min(next, series.next) }
  next
}

pub fn Repeats.count_before(self, end: Int) -> Int {
  @active.sum(series => series.count_before(end))
    + @waiting[@first_to_begin(end)..].sum(series => series.count_before(end))
}

// Calls `visit` with an id, a minute, and how many of that series' times came before. It goes in
// order of id, and not of time.
pub inline fn Repeats.take_before(edit self, end: Int, visit: fn(u32, u32, u32)) {
  @begin_before(end)
  for edit series in @active {
    count = u32(series.count_before(end))
    for i in 0..count {
      visit(series.id, series.next + u32(i) * series.interval, series.done + u32(i))
    }

    series.next += count * series.interval
    series.done += count
  }

  @active.retain(series => series.next <= series.last)
}

fn Repeats.first_to_begin(self, end: Int) -> Size {
  @waiting.partition_point(series => series.next >= end)
}

fn Repeats.begin_before(edit self, end: Int) {
  first = @first_to_begin(end)
  if first == @waiting.size { return }
  @active.append(@waiting.split_off(first))
  @active.sort_by_int(series => series.id)
}

inline fn Series.count_before(self, end: Int) -> Int {
  if @next >= end { 0 } else { (u32(min(end - 1, @last)) - @next) / @interval + 1 }
}
