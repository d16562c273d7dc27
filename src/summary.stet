// What a report shows of the parcels. It's kept as they finish, so a report needs no list of them.
//
// Proved: the count of flagged parcels goes by whether each one's warm minutes exceed the limit.
// Only tested: that every parcel is counted, and the flags in the report's ranking.
import ./outcome { FinishedParcel, FinishedLot }

pub type Summary {
  pub readonly warm_limit: Int,
  pub readonly parcels: Int = 0,
  pub readonly stranded: Int = 0,
  pub readonly flagged: Int = 0,
  top: Size,
  // These include the `top` warmest parcels so far. Once there are `top`, that many are in order.
  candidates: List<FinishedParcel> = [],
  // A parcel with fewer warm minutes than this can't be among the warmest.
  cutoff: Int,
}

pub fn Summary.new(warm_limit: Int, top: Size) -> Summary {
  Summary { warm_limit, top, cutoff: if top == 0 { Int.max_value() } else { 0 } }
}

pub inline fn Summary.add(edit self, lot: FinishedLot) {
  claim @flagged == old @flagged + over_limit(lot, @warm_limit, lot.count)

  @parcels += lot.count
  if lot.is_stranded { @stranded += lot.count }

  // No parcel of a lot is warmer than its last.
  warmest = lot.warm_of(lot.count - 1)
  if warmest > @warm_limit { @flagged += count_over(lot, @warm_limit) }
  if warmest >= @cutoff { @rank_lot(lot) }
}

fn count_over(lot: FinishedLot, limit: Int) -> Int {
  claim result == over_limit(lot, limit, lot.count)

  var index = 0
  while index < lot.count and lot.warm_of(index) <= limit { index += 1 }

  proof all_over_from(lot, limit, index, lot.count)
  lot.count - index
}

// How many of a lot's first `count` parcels have more warm minutes than the limit.
spec fn over_limit(lot: FinishedLot, limit: Int, count: Int) -> Int {
  decreases count

  if count <= 0 {
    0
  } else {
    over_limit(lot, limit, count - 1) + Int(lot.warmth(count - 1) > limit)
  }
}

proof fn all_over_from(lot: FinishedLot, limit: Int, start: Int, count: Int) {
  require 0 <= start <= count, start == count or lot.warmth(start) > limit
  claim over_limit(lot, limit, count) == over_limit(lot, limit, start) + count - start

  if start < count { all_over_from(lot, limit, start, count - 1) }
}

pub fn Summary.merge(edit self, other: Summary) {
  claim @flagged == old @flagged + other.flagged

  @parcels += other.parcels
  @stranded += other.stranded
  @flagged += other.flagged
  for finish in other.candidates { @rank(finish) }
}

// Warmest first. A tie goes to the earlier parcel.
pub fn Summary.warmest(self) -> List<FinishedParcel> {
  var ranked = @candidates.sorted_by(rank_key)
  ranked.truncate(@top)
  ranked
}

fn Summary.rank_lot(edit self, lot: FinishedLot) {
  for index in reverse 0..lot.count {
    if lot.warm_of(index) < @cutoff { return }
    @rank(lot.parcel(index))
  }
}

fn Summary.rank(edit self, finish: FinishedParcel) {
  if @candidates.get(@top - 1) is some(last) and rank_key(last) < rank_key(finish) { return }
  @candidates.push(finish)
  if @candidates.size % @top == 0 {
    @candidates = @warmest()
    @cutoff = @candidates[@top - 1].warm
  }
}

inline fn rank_key(finish: FinishedParcel) -> (Int, u32) { (-finish.warm, finish.parcel) }
