// A depot's sorter, which handles one parcel at a time.
import ./lot { Stairs, max_lot, ticks_per_parcel }
import ./network { Count }

pub type Sorter { parcels_per_hour: u32, busy_until_tick: Int = 0 }

// The next parcel has been sorted `queued` minutes after it arrived. Its last tick is
// `tick_in_minute` ticks into that minute.
pub type Turn { pub readonly queued: Int, tick_in_minute: u32, parcels_per_hour: u32 }

pub fn Sorter.new(parcels_per_hour: Count) -> Sorter {
  Sorter { parcels_per_hour: u32(parcels_per_hour) }
}

pub inline fn Sorter.next_turn(self, arrived: u32) -> Turn {
  // The threads rely on this: what arrives in a minute can't change what leaves in that minute.
  claim result.queued > 0

  now = Int(arrived) * @parcels_per_hour
  last_tick = u64(max(@busy_until_tick, now) - now) + (ticks_per_parcel - 1)
  minutes = last_tick / @parcels_per_hour
  Turn {
    queued: Int(minutes) + 1,
    tick_in_minute: u32(last_tick - minutes * @parcels_per_hour),
    parcels_per_hour: @parcels_per_hour,
  }
}

pub inline fn Sorter.sort(edit self, arrived: u32, count: u32) {
  @busy_until_tick =
    max(@busy_until_tick, Int(arrived) * @parcels_per_hour) + Int(count) * ticks_per_parcel
}

pub inline fn Turn.stairs(self) -> Stairs { Stairs.new(@tick_in_minute, @parcels_per_hour) }

// How many parcels would be sorted in the same minute as the next, counting that one.
pub inline fn Turn.in_first_minute(self) -> u32 {
  (@parcels_per_hour - @tick_in_minute + (ticks_per_parcel - 1)) / ticks_per_parcel
}

// The minutes that the next `count` parcels queue for, in all.
pub inline fn Turn.total_queued(self, count: u32) -> i128 {
  if count <= max_lot {
    count * @queued + @stairs().total(count)
  } else {
    @total_queued_by_lot(count)
  }
}

fn Turn.total_queued_by_lot(self, count: u32) -> i128 {
  var sorter = Sorter {
    parcels_per_hour: @parcels_per_hour,
    busy_until_tick: (@queued - 1) * @parcels_per_hour + @tick_in_minute - (ticks_per_parcel - 1),
  }

  var total: i128 = 0
  for done in 0..count by max_lot {
    size = min(count - u32(done), max_lot)
    turn = sorter.next_turn(0)
    total += size * turn.queued + turn.stairs().total(size)
    sorter.sort(0, size)
  }

  total
}
