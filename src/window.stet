// Events are listed a stretch of time at once, so that the lists stay small.
import ./network { end_of_time }

// A window is widened or narrowed until it has about this many events.
pub const events_per_window = 8192

pub type Width { minutes: Size = 16 }
  claim @minutes > 0

pub fn Width.new() -> Width { Width {} }

// Returns the minutes in the next window, given how many events each choice would have. Every
// source of events is visited for each window, so a window needs at least as many events as that.
pub fn Width.choose(edit self, source_count: Size, count_within: fn(Size) -> Int) -> Size {
  claim result > 0

  wanted = max(events_per_window, source_count)
  loop {
    minutes = @minutes
    count = count_within(minutes)
    if count > 4 * wanted and minutes > 1 {
      @minutes /= 2
      continue
    }

    if count < wanted and minutes < end_of_time { @minutes *= 2 }
    return minutes
  }
}

// The events at the front of a list that are due.
pub inline fn leading<T>(events: [T], is_due: fn(T) -> Bool) -> [T] {
  events[..(events.find_where(event => not is_due(event)) else events.size)]
}
