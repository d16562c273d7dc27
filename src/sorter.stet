// A depot's sorter, which handles one parcel at a time.
import ./lot { Stairs, ticks_per_parcel }
import ./network { Count }

pub type Sorter { parcels_per_hour: Count, busy_until_tick: Int = 0 }

// A lot's first parcel has been sorted `queued` minutes after it arrived.
pub data Turn { queued: Int, stairs: Stairs }

pub fn Sorter.new(parcels_per_hour: Count) -> Sorter { Sorter { parcels_per_hour } }

// When the next lot would be sorted.
pub inline fn Sorter.next_turn(self, arrived: u32) -> Turn {
  // The threads rely on this: what arrives in a minute can't change what leaves in that minute.
  claim result.queued > 0

  backlog = max(@busy_until_tick - arrived * @parcels_per_hour, 0)
  last_tick = backlog + ticks_per_parcel - 1
  stairs = Stairs.new(last_tick % @parcels_per_hour, @parcels_per_hour)
  Turn { queued: last_tick / @parcels_per_hour + 1, stairs }
}

pub inline fn Sorter.sort(edit self, arrived: u32, count: u32) {
  @busy_until_tick =
    max(@busy_until_tick, arrived * @parcels_per_hour) + Int(count) * ticks_per_parcel
}
