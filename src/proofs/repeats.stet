// Why a window holds exactly the events of its stretch of time, and why it can be played again.
part of repeats

// Whether it stands at one of its times, with none that it has passed over from `start` on.
spec fn Series.keeps_up(self, all: [Times], start: Int) -> Bool {
  @id < all.size
    and @interval == all[@id].interval
    and @last == all[@id].exact_last()
    and all[@id].has(@next)
    and (@next == all[@id].first or @next < start + @interval)
}

spec fn has_id(list: [Series], id: Int) -> Bool {
  any series in list { series.id == id }
}

// `waiting` has just the series that begin at or after `end`, with the earliest last.
spec fn are_waiting(waiting: [Series], all: [Times], end: Int) -> Bool {
  (every series in waiting {
    series.keeps_up(all, 0) and series.next == all[series.id].first and series.next >= end
  })
    and (every j in 0..waiting.size {
      every i in 0..j {
        waiting[i].next >= waiting[j].next and waiting[i].id != waiting[j].id
      }
    })
    and every id in 0..all.size {
      if all[id].first >= end { has_id(waiting, id) }
    }
}

// `active` has the series that begin before `end`, unless they're over by `start`.
spec fn are_active(active: [Series], all: [Times], start: Int, end: Int) -> Bool {
  (every series in active { series.keeps_up(all, start) and all[series.id].first < end })
    and (every j in 0..active.size {
      every i in 0..j { active[i].id < active[j].id }
    })
    and every id in 0..all.size {
      if all[id].first < end and all[id].exact_last() >= start { has_id(active, id) }
    }
}

spec fn none_before(list: [Series], start: Int) -> Bool {
  every series in list { series.next >= start }
}

spec fn is_by_time(events: [Event]) -> Bool {
  every j in 0..events.size {
    every i in 0..j {
      events[i].offset < events[j].offset
        or (events[i].offset == events[j].offset and events[i].id < events[j].id)
    }
  }
}

spec fn is_by_series(events: [Event]) -> Bool {
  every j in 0..events.size {
    every i in 0..j {
      events[i].id < events[j].id
        or (events[i].id == events[j].id and events[i].offset < events[j].offset)
    }
  }
}

// Whether `events` has just those of a window, out of the series whose ids are below `id_limit`.
spec fn lists(events: [Event], all: [Times], start: Int, minutes: Int, id_limit: Int) -> Bool {
  (every event in events {
    event.id < id_limit and event.offset < minutes and occurs(all, event.id, start + event.offset)
  })
    and every id in 0..id_limit {
      every minute in start..start + minutes {
        if occurs(all, id, minute) { is_listed(events, id, minute - start) }
      }
    }
}

spec fn is_listed(events: [Event], id: Int, offset: Int) -> Bool {
  any event in events { event.id == id and event.offset == offset }
}

// From `start` to `until`, no series begins or ends, and each comes round again after `period`.
spec fn is_steady(active: [Series], all: [Times], start: Int, period: Int, until: Int) -> Bool {
  until <= end_of_time
    and (every series in active { series.keeps_beat(start, period, until) })
    and every times in all { times.first < start + period or times.first >= until }
}

spec fn Series.keeps_beat(self, start: Int, period: Int, until: Int) -> Bool {
  @interval > 0
    and period % @interval == 0
    and @next < start + @interval
    and until <= @last + @interval
}

// Whether `later` is the series at its first time from `end` on, or past its last.
spec fn Series.moves_to(self, later: Series, all: [Times], end: Int) -> Bool {
  later.id == @id
    and later.last == @last
    and if @last >= end {
      later.keeps_up(all, end) and later.next >= end
    } else {
      later.next > @last
    }
}

proof fn catches_up(series: Series, all: [Times], start: Int, end: Int) {
  require series.keeps_up(all, start), start <= end

  spec count = if series.next >= end {
    0
  } else {
    (min(end - 1, series.last) - series.next) / max(series.interval, 1) + 1
  }

  spec next = series.next + count * series.interval
  claim if series.last >= end {
    all[series.id].has(next) and next >= end and (count == 0 or next < end + series.interval)
  } else {
    next > series.last
  }

  all[series.id].has_from(series.next, next)
}

// A series that keeps up has no time that's off its beat.
proof fn times_from(series: Series, all: [Times], start: Int, minute: Int) {
  require series.keeps_up(all, start), minute >= start
  claim occurs(all, series.id, minute)
    == (series.next <= minute <= series.last and (minute - series.next) % series.interval == 0)
}

proof fn plays_again(
  events: [Event],
  active: [Series],
  all: [Times],
  start: Int,
  period: Int,
  until: Int,
) {
  require are_active(active, all, start, start + period),
    is_steady(active, all, start, period, until)
  require period > 0, start + 2 * period <= until, lists(events, all, start, period, all.size)
  claim lists(events, all, start + period, period, all.size)

  // The period is a multiple of every interval, and no series begins or ends in the next one.
  prove every id in 0..all.size {
    every minute in start..start + period {
      occurs(all, id, minute + period) == occurs(all, id, minute)
    }
  }
}
