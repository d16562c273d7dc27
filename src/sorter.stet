// A sorter, which handles one parcel at a time. Several depots may share one.
part proofs/sorter

import ./lot { Stairs, max_lot, pace_of, ticks_per_parcel }
import ./network { Count }

spec data Tally { parcels: Int }

pub type Sorter {
  pub readonly parcels_per_hour: u32,
  busy_until_tick: Int = 0,
  // How many have joined its queue, at any of its depots.
  taken: ProofOnly<Tally> = proof_only(Tally { parcels: 0 }),
}
  claim @parcels_per_hour > 0

// The sorter's rule. Of the parcels that reach it next, in the minute `arrived`, this is when the
// one at `index` has been sorted: it starts when the sorter is free, and ends on a whole minute.
pub spec fn Sorter.sorts_at(self, arrived: Int, index: Int) -> Int {
  // The threads rely on this: what arrives in a minute can't change what leaves in that minute.
  claim if index >= 0 { result > arrived }

  start = max(@busy_until_tick, arrived * @parcels_per_hour)
  (start + 60 * (index + 1)).ceil_div(@parcels_per_hour)
}

// The next parcel has been sorted `queued` minutes after it arrived. Its last tick is
// `tick_in_minute` ticks into that minute.
pub type Turn { pub readonly queued: Int, tick_in_minute: u32, pub readonly parcels_per_hour: u32 }
  claim @queued > 0 and @tick_in_minute < @parcels_per_hour
  claim (@queued - 1) * @parcels_per_hour + @tick_in_minute >= ticks_per_parcel - 1

// How long the parcel at `index` queues for.
pub spec fn Turn.wait_of(self, index: Int) -> Int {
  @queued + (@tick_in_minute + 60 * index) / @parcels_per_hour
}

pub fn Sorter.new(parcels_per_hour: Count) -> Sorter {
  Sorter { parcels_per_hour: u32(parcels_per_hour) }
}

pub inline fn Sorter.next_turn(self, arrived: u32) -> Turn {
  claim result.parcels_per_hour == @parcels_per_hour
  claim every index: Size { arrived + result.wait_of(index) == @sorts_at(arrived, index) }

  now = Int(arrived) * @parcels_per_hour
  last_tick = u64(max(@busy_until_tick, now) - now) + (ticks_per_parcel - 1)
  minutes = last_tick / @parcels_per_hour
  Turn {
    queued: Int(minutes) + 1,
    tick_in_minute: u32(last_tick - minutes * @parcels_per_hour),
    parcels_per_hour: @parcels_per_hour,
  }
}

// Whether it's `earlier`, once that has taken `count` parcels which arrived in that minute.
pub spec fn Sorter.has_sorted(self, earlier: Sorter, arrived: Int, count: Int) -> Bool {
  @parcels_per_hour == earlier.parcels_per_hour
    and @taken.parcels == earlier.taken.parcels + count
    and max(@busy_until_tick, arrived * @parcels_per_hour)
      == max(earlier.busy_until_tick, arrived * @parcels_per_hour) + 60 * count
}

// Whether it's `earlier`, with a parcel's whole time set aside for each that it has taken since.
pub spec fn Sorter.comes_after(self, earlier: Sorter) -> Bool {
  since = @taken.parcels - earlier.taken.parcels
  @parcels_per_hour == earlier.parcels_per_hour
    and since >= 0
    and @busy_until_tick >= earlier.busy_until_tick + 60 * since
}

pub inline fn Sorter.sort(edit self, arrived: u32, count: u32) {
  // So it makes no difference how the parcels of one minute are divided into lots.
  claim every index: Size {
    @sorts_at(arrived, index) == (old self).sorts_at(arrived, count + index)
  }

  claim @has_sorted(old self, arrived, count) and @comes_after(old self)

  @busy_until_tick =
    max(@busy_until_tick, Int(arrived) * @parcels_per_hour) + Int(count) * ticks_per_parcel
  @taken = proof_only(Tally { parcels: @taken.parcels + count })
}

pub inline fn Turn.stairs(self) -> Stairs {
  claim result.is_fresh() and result.pace == pace_of(@parcels_per_hour)
  claim every index in 0..max_lot { @queued + result.exact_rise(index) == @wait_of(index) }

  Stairs.new(@tick_in_minute, @parcels_per_hour)
}

// How many parcels would be sorted in the same minute as the next, counting that one.
pub inline fn Turn.in_first_minute(self) -> u32 {
  claim result > 0
  claim every index: Size { (index < result) == (@wait_of(index) == @queued) }
  claim 60 * (result - 1) < @parcels_per_hour

  (@parcels_per_hour - @tick_in_minute + (ticks_per_parcel - 1)) / ticks_per_parcel
}

pub spec fn Turn.sum_of_waits(self, count: Int) -> Int {
  decreases count

  if count <= 0 { 0 } else { @sum_of_waits(count - 1) + @wait_of(count - 1) }
}

// The minutes that the next `count` parcels queue for, in all.
pub inline fn Turn.total_queued(self, count: u32) -> i128 {
  claim result == @sum_of_waits(count)

  if count <= max_lot {
    count * @queued + @stairs().total(count)
  } else {
    @total_queued_by_lot(count)
  }
}

fn Turn.total_queued_by_lot(self, count: u32) -> i128 {
  claim result == @sum_of_waits(count)

  var sorter = Sorter {
    parcels_per_hour: @parcels_per_hour,
    busy_until_tick: (@queued - 1) * @parcels_per_hour + @tick_in_minute - (ticks_per_parcel - 1),
  }

  spec start = sorter.busy_until_tick
  var total: i128 = 0
  for done in 0..count by max_lot {
    size = min(count - u32(done), max_lot)
    turn = sorter.next_turn(0)
    prove every index in 0..size { turn.wait_of(index) == @wait_of(done + index) } by {
      prove sorter.sorts_at(0, index)
        == (start + 60 * (done + index + 1)).ceil_div(@parcels_per_hour)
    }

    proof waits_of_lot(self, done, turn, turn.stairs(), size)
    total += size * turn.queued + turn.stairs().total(size)
    sorter.sort(0, size)
  }

  total
}

// `turn` is that of a lot which has `done` parcels ahead of it in `whole`.
proof fn waits_of_lot(whole: Turn, done: Int, turn: Turn, stairs: Stairs, count: Int) {
  require done >= 0, count >= 0
  require every index in 0..count {
    turn.queued + stairs.exact_rise(index) == whole.wait_of(done + index)
  }

  claim whole.sum_of_waits(done + count)
    == whole.sum_of_waits(done) + count * turn.queued + stairs.sum_of_rises(count)

  if count > 0 { waits_of_lot(whole, done, turn, stairs, count - 1) }
}
