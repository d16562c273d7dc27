// The one rule for warm minutes. The report's totals, a lot's own count and the history each work
// them out in a quicker way, and each is proved to follow this.
//
// Proved: warm minutes and flags are worked out with the network's own rates, limit and `unchilled`
// depots. At each stop, a parcel's warm minutes go up by just what the rule says for its stay, plus
// those of its ride. The report's total for a depot goes up by the warm minutes of each stay there.
// Only tested: that a ride counts as warm just when its truck is `unchilled`, and working out when
// the schedule ends, which sets a stranded parcel's wait. That a parcel keeps its warm minutes when
// it's loaded, and so that its final count is right. The total for the trucks, and adding up the
// threads' totals.
import ./dock { Truck }
import ./lot { Lot, Stairs, pace_of }
import ./outcome { FinishedLot, Stop }
import ./sorter { Sorter, Turn }

// A parcel is warm until it's sorted, and at an unchilled depot until it leaves as well.
pub spec fn warm_minutes(is_chilled: Bool, arrived: Int, sorted: Int, leaves: Int) -> Int {
  (if is_chilled { sorted } else { max(sorted, leaves) }) - arrived
}

// Some parcels' time at a depot. `sorter` is as it was when they arrived, with `ahead` others still
// to go before them. A parcel that's delivered leaves once it's sorted, so its `leaves` is 0.
pub spec data Stay { sorter: Sorter, is_chilled: Bool, arrived: Int, ahead: Int, leaves: Int }

pub spec fn Stay.sorted(self, index: Int) -> Int { @sorter.sorts_at(@arrived, @ahead + index) }

pub spec fn Stay.warm(self, index: Int) -> Int {
  warm_minutes(@is_chilled, @arrived, @sorted(index), @leaves)
}

pub spec fn Stay.total(self, count: Int) -> Int {
  decreases count

  if count <= 0 { 0 } else { @total(count - 1) + @warm(count - 1) }
}

// Whether the history can tell from the stop when each parcel was sorted, and when it departed.
pub spec fn Stay.is_told_by(self, stop: Stop) -> Bool {
  stairs = Stairs { phase: stop.phase, pace: pace_of(@sorter.parcels_per_hour) }
  (every index in 0..stop.count {
    @arrived + stop.queued + stairs.exact_rise(index) == @sorted(index)
  }) and (stop.ending is not :departed or @arrived + stop.queued + stop.docked == @leaves)
}

// Whether `loaded` has the first of the lot's parcels, and each was sorted after it arrived and in
// time for the truck, and is warmer by just its stay and its ride.
pub spec fn has_left(loaded: Lot, lot: Lot, stay: Stay, truck: Truck) -> Bool {
  loaded.first == lot.first
    and loaded.count <= lot.count
    and loaded.arrives == truck.departs + truck.travel
    and (stay.arrived, stay.leaves) == (lot.arrives, truck.departs)
    and every index in 0..loaded.count {
      lot.arrives < stay.sorted(index) <= truck.departs
        and loaded.warmth_of(lot.first + index)
          == lot.warmth_of(lot.first + index) + stay.warm(index) + truck.warm_ride
    }
}

// Whether `finished` has the lot's parcels, and each is warmer by just its stay.
pub spec fn has_ended(finished: FinishedLot, lot: Lot, stay: Stay) -> Bool {
  (finished.first, finished.count) == (lot.first, lot.count)
    and stay.arrived == lot.arrives
    and every index in 0..lot.count {
      finished.minute + finished.last_stairs.exact_rise(index)
          == max(stay.sorted(index), stay.leaves)
        and finished.warmth(index) == lot.warmth_of(lot.first + index) + stay.warm(index)
    }
}

// The total for parcels that are each warm for `least` minutes and their rise.
pub proof fn Stay.total_by_stairs(self, least: Int, stairs: Stairs, count: Int) {
  require count >= 0, every index in 0..count { @warm(index) == least + stairs.exact_rise(index) }
  claim @total(count) == count * least + stairs.sum_of_rises(count)

  if count > 0 { @total_by_stairs(least, stairs, count - 1) }
}

pub proof fn Stay.total_if_equal(self, each: Int, count: Int) {
  require count >= 0, every index in 0..count { @warm(index) == each }
  claim @total(count) == count * each

  if count > 0 { @total_if_equal(each, count - 1) }
}

pub proof fn Stay.total_by_turn(self, turn: Turn, count: Int) {
  require count >= 0, every index in 0..count { @warm(index) == turn.wait_of(index) }
  claim @total(count) == turn.sum_of_waits(count)

  if count > 0 { @total_by_turn(turn, count - 1) }
}
