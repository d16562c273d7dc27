// Parcels move in lots, which have consecutive numbers and take the same trucks. A lot is split
// where its parcels part, so the work of a run goes by its lots and not by its parcels.
part proofs/lot

pub const max_lot = 64

// Output is put in order this many parcels at a time, and no lot spans two such shelves.
pub const shelf_size = 4096

pub type LotSize = Int where 1 <= it <= max_lot

// To keep its rate exact, a sorter counts in ticks, with `parcels_per_hour` ticks in a minute.
pub const ticks_per_parcel = 60

// A sorter that's faster than this takes less than a minute over any lot.
const max_pace = ticks_per_parcel * max_lot

// A lot's phase grows as parcels are split off it, but stays below this.
pub const max_phase = 1 << 13

// How many minutes after the first parcel of a lot each of the others was sorted. A minute has
// `pace` ticks, and the first parcel's last tick was `phase` ticks into its minute.
pub data Stairs { phase: u16, pace: u16 }

// What the stairs mean. The code has several quicker ways to work this out.
pub spec fn Stairs.exact_rise(self, index: Int) -> Int { (@phase + 60 * index) / max(@pace, 1) }

// A sorter's stairs are like this, until their lot is split.
pub spec fn Stairs.is_fresh(self) -> Bool { @phase < @pace <= max_pace }

// This is for a lot that was all sorted in one minute.
pub const flat = Stairs { phase: 0, pace: max_pace }

pub inline fn pace_of(parcels_per_hour: Int) -> u16 { u16(min(parcels_per_hour, max_pace)) }

// A faster sorter is given `max_pace`, with as many ticks left in the minute as can matter.
pub inline fn Stairs.new(tick_in_minute: u32, parcels_per_hour: u32) -> Stairs {
  proved require tick_in_minute < parcels_per_hour
  claim result.is_fresh() and result.pace == pace_of(parcels_per_hour)
  claim every index in 0..max_lot {
    result.exact_rise(index) == (tick_in_minute + 60 * index) / parcels_per_hour
  }

  pace = pace_of(parcels_per_hour)
  Stairs { phase: pace - u16(min(parcels_per_hour - tick_in_minute, pace)), pace }
}

pub inline fn Stairs.flat_if(self, flag: u32) -> Stairs {
  Stairs {
    phase: if flag == 0 { @phase } else { flat.phase },
    pace: if flag == 0 { @pace } else { flat.pace },
  }
}

pub inline fn Stairs.rise(self, index: Int) -> Int {
  claim result == @exact_rise(index)

  u32(@phase + ticks_per_parcel * index) / u32(@pace)
}

// Gives one rise after another, by adding a fraction instead of dividing.
pub type Climb {
  height: Int,
  stride: Int,
  pub readonly stairs: ProofOnly<Stairs>,
  // The parcel whose rise is next.
  pub readonly index: ProofOnly<Int>,
}
  claim @stairs.pace <= max_pace and @stairs.phase < max_phase and @index >= 0
  claim @height == (@stairs.phase + 60 * @index) * slope_of(@stairs.pace)
  claim @stride == 60 * slope_of(@stairs.pace)

spec fn slope_of(pace: Int) -> Int { (1 << fraction_bits).ceil_div(max(pace, 1)) }

const fraction_bits = 26

// A Climb's height for each tick, by pace. It's rounded up, by too little to reach a minute early.
type Slopes { by_pace: List<u32> }
  claim @by_pace.size == max_pace + 1
  claim every pace, slope in @by_pace { slope == slope_of(pace) }

fn Slopes.new() -> Slopes {
  Slopes {
    by_pace: List.filled_by(max_pace + 1, pace => u32((1 << fraction_bits).ceil_div(max(pace, 1)))),
  }
}

const slopes = Slopes.new()

pub inline fn Stairs.climb_from(self, index: u32) -> Climb {
  require @phase < max_phase
  claim result.stairs == self and result.index == index

  slope: Int = slopes.by_pace[@pace]
  Climb {
    height: (@phase + Int(index) * ticks_per_parcel) * slope,
    stride: ticks_per_parcel * slope,
    stairs: proof_only(self),
    index: proof_only(index),
  }
}

pub inline fn Climb.next(edit self) -> Int {
  proved require @index < 2 * max_lot
  claim result == @stairs.exact_rise(old @index)
  claim @stairs == old @stairs and @index == old @index + 1

  proof rounding_is_harmless(@stairs.phase + 60 * @index, max(@stairs.pace, 1))
  @index = proof_only(@index + 1)
  rise = @height >> fraction_bits
  @height += @stride
  rise
}

// How many of the first `count` parcels have a rise of at most `minutes`.
pub inline fn Stairs.count_within(self, minutes: u32, count: u32) -> u32 {
  proved require @is_fresh()
  claim min(count, 1) <= result <= count
  claim every index in 0..count { (index < result) == (@exact_rise(index) <= minutes) }

  ticks = (Int(minutes) + 1) * @pace - @phase
  if ticks > Int(count) * ticks_per_parcel - ticks_per_parcel {
    count
  } else {
    u32(ticks.ceil_div(ticks_per_parcel))
  }
}

// The sum of the first `count` rises.
pub inline fn Stairs.total(self, count: LotSize) -> Int {
  require @phase < @pace <= max_pace
  claim result == @sum_of_rises(count)

  // It counts those that are still waiting after each minute. Sixteen minutes are done side by
  // side, since the end of a short loop is hard to predict.
  if @phase + ticks_per_parcel * (count - 1) >= 17 * Int(@pace) { return @total_by_parcel(count) }
  (size, pace, first_tick) = (u16(count), @pace, @pace + (ticks_per_parcel - 1) - @phase)
  var sorted = [u16(0); 16], total: u16 = 0
  for k in 0..16 {
    invariant every j in 0..k { sorted[j] == sorted_by_minute(self, j, count) }

    sorted[k] = min((first_tick + u16(k) * pace) / ticks_per_parcel, size)
  }

  for k in 0..16 { total += sorted[k] }

  proof rises_by_minute(self, count)
  16 * count - total
}

pub spec fn Stairs.sum_of_rises(self, count: Int) -> Int {
  decreases count

  if count <= 0 { 0 } else { @sum_of_rises(count - 1) + @exact_rise(count - 1) }
}

fn Stairs.total_by_parcel(self, count: LotSize) -> Int {
  claim result == @sum_of_rises(count)

  var total = 0
  for index in 0..count { total += @rise(index) }
  total
}

// As of `arrives`, the parcel at `index` has been warm for `warm + stairs.rise(index)` minutes. The
// stairs are its origin's, since a lot is split by the minute at its other stops. `step`
// numbers its stops: it goes up by one with each truck, from where its Dispatcher started it.
pub data Lot {
  first: u32,
  count: u32,
  step: u32,
  destination: u32,
  arrives: u32,
  stairs: Stairs,
  warm: Int,
}

// Its phase is low enough for a Climb, and for a packed finish, however it's split.
pub spec fn Lot.is_sound(self) -> Bool {
  1 <= @count <= max_lot
    and 1 <= @stairs.pace <= max_pace
    and @stairs.phase + 60 * @count < @stairs.pace + 60 * max_lot
}

// How long the parcel with that number has been warm.
pub spec fn Lot.warmth_of(self, parcel: Int) -> Int { @warm + @stairs.exact_rise(parcel - @first) }

// Whether it's what remains of `whole` without its first `count` parcels, each as warm as it was.
pub spec fn Lot.is_rest_of(self, whole: Lot, count: Int) -> Bool {
  @first == whole.first + count
    and @count == whole.count - count
    and (@step, @destination, @arrives) == (whole.step, whole.destination, whole.arrives)
    and every parcel in @first..@first + @count { @warmth_of(parcel) == whole.warmth_of(parcel) }
}

pub inline fn Lot.drop_first(edit self, count: u32) {
  claim @is_rest_of(old self, count)
  claim if (old self).is_sound() and @count > 0 { @is_sound() }

  @first += count
  @count -= count
  @stairs.phase += u16(count * ticks_per_parcel)
}
