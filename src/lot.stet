// Parcels move in lots, which have consecutive numbers and take the same trucks. A lot is split
// where its parcels part, so the work of a run goes by its lots and not by its parcels.

import hint

pub const max_lot = 64

// Output is put in order this many parcels at a time, and no lot spans two such shelves.
pub const shelf_size = 4096

pub type LotSize = Int where 1 <= it <= max_lot

// To keep its rate exact, a sorter counts in ticks, with `parcels_per_hour` ticks in a minute.
pub const ticks_per_parcel = 60

// A sorter that's faster than this takes less than a minute over any lot.
const max_pace = ticks_per_parcel * max_lot

// How many minutes after the first parcel of a lot each of the others was sorted. A minute has
// `pace` ticks, and the first parcel's last tick was `phase` ticks into its minute.
pub data Stairs { phase: u16, pace: u16 }

// This is for a lot that was all sorted in one minute.
pub const flat = Stairs { phase: 0, pace: max_pace }

pub inline fn pace_of(parcels_per_hour: Int) -> u16 { u16(min(parcels_per_hour, max_pace)) }

// A faster sorter is given `max_pace`, with as many ticks left in the minute as can matter.
pub inline fn Stairs.new(tick_in_minute: Int, parcels_per_hour: Int) -> Stairs {
  pace = pace_of(parcels_per_hour)
  Stairs { phase: u16(max(tick_in_minute - (parcels_per_hour - pace), 0)), pace }
}

pub inline fn Stairs.rise(self, index: Int) -> Int {
  u32(@phase + ticks_per_parcel * index) / u32(@pace)
}

// How many parcels have a rise of at most `minutes`, if the lot is large enough.
pub inline fn Stairs.count_within(self, minutes: Int) -> Int {
  ((minutes + 1) * @pace - @phase + ticks_per_parcel - 1) / ticks_per_parcel
}

// The sum of the first `count` rises. This is only for stairs from `Stairs.new`.
pub inline fn Stairs.total(self, count: LotSize) -> Int {
  // It counts those that are still waiting after each minute. Eight minutes are done side by side,
  // since the end of a short loop is hard to predict.
  first_tick = @pace + (ticks_per_parcel - 1) - @phase
  var waiting = [u16(0); 8], total: u16 = 0
  for k in 0..8 {
    waiting[k] = u16.wrap(count).saturating_sub((first_tick +% u16(k) *% @pace) / ticks_per_parcel)
  }

  for k in 0..8 { total +%= waiting[k] }
  if waiting[7] == 0 { total } else { @total_by_parcel(count) }
}

fn Stairs.total_by_parcel(self, count: LotSize) -> Int {
  hint.no_inline()

  var total = 0
  for index in 0..count { total += @rise(index) }
  total
}

// As of `arrives`, the parcel at `index` has been warm for `warm + stairs.rise(index)` minutes. The
// stairs are its origin's, since a lot is split by the minute at its other stops. `step` is a
// position in Routes.
pub data Lot {
  first: u32,
  count: u32,
  step: u32,
  destination: u32,
  arrives: u32,
  stairs: Stairs,
  warm: Int,
}

pub inline fn Lot.drop_first(edit self, count: u32) {
  @first += count
  @count -= count
  @stairs.phase += u16(count * ticks_per_parcel)
}
