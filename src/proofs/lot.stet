// Why `Stairs.total` can add up minutes in place of parcels, and a Climb needn't divide.
part of lot

// How many of the first `count` parcels have a rise of at most `minute`.
spec fn sorted_by_minute(stairs: Stairs, minute: Int, count: Int) -> Int {
  min((stairs.pace + 59 - stairs.phase + minute * stairs.pace) / 60, count)
}

spec fn sorted_in_minutes(stairs: Stairs, minutes: Int, count: Int) -> Int {
  decreases minutes

  if minutes <= 0 { return 0 }
  sorted_in_minutes(stairs, minutes - 1, count) + sorted_by_minute(stairs, minutes - 1, count)
}

// One more parcel is counted in each minute from its own on.
proof fn one_more_parcel(stairs: Stairs, minutes: Int, index: Int) {
  require stairs.is_fresh(), minutes >= 0, index >= 0
  claim sorted_in_minutes(stairs, minutes, index + 1)
    == sorted_in_minutes(stairs, minutes, index) + max(minutes - stairs.exact_rise(index), 0)

  if minutes > 0 { one_more_parcel(stairs, minutes - 1, index) }
}

proof fn rises_by_minute(stairs: Stairs, count: Int) {
  require stairs.is_fresh(), count >= 0, stairs.phase + 60 * (count - 1) < 17 * stairs.pace
  claim stairs.sum_of_rises(count) == 16 * count - sorted_in_minutes(stairs, 16, count)

  if count > 0 {
    rises_by_minute(stairs, count - 1)
    one_more_parcel(stairs, 16, count - 1)
  }
}

proof fn rounding_is_harmless(ticks: Int, pace: Int) {
  require 0 <= ticks < max_phase + 2 * max_pace, 1 <= pace <= max_pace
  claim (ticks * slope_of(pace)) >> fraction_bits == ticks / pace

  spec (rise, slope, one) = (ticks / pace, slope_of(pace), 1 << fraction_bits)

  // Rounding up adds less than one tick's worth in all, so it never reaches the next minute.
  prove 0 <= ticks * (slope * pace - one) < one
}
