// What a report shows of the parcels. It's kept as they finish, so a report needs no list of them.
import ./outcome { Finish }

pub type Summary {
  pub readonly warm_limit: Int,
  pub readonly parcels: Int = 0,
  pub readonly stranded: Int = 0,
  pub readonly flagged: Int = 0,
  pub readonly warm_minutes: i128 = 0,
  top: Size,
  // These include the `top` warmest parcels so far. Once there are `top`, that many are in order.
  candidates: List<Finish> = [],
}

pub fn Summary.new(warm_limit: Int, top: Size) -> Summary { Summary { warm_limit, top } }

pub inline fn Summary.add(edit self, finish: Finish) {
  claim @flagged == old @flagged + if finish.warm > @warm_limit { 1 } else { 0 }

  @parcels += 1
  @stranded += Int(finish.ending is :stranded)
  @flagged += Int(finish.is_flagged(@warm_limit))
  @warm_minutes += finish.warm
  @rank(finish)
}

pub fn Summary.merge(edit self, other: Summary) {
  claim @flagged == old @flagged + other.flagged

  @parcels += other.parcels
  @stranded += other.stranded
  @flagged += other.flagged
  @warm_minutes += other.warm_minutes
  for finish in other.candidates { @rank(finish) }
}

// Warmest first. A tie goes to the earlier parcel.
pub fn Summary.warmest(self) -> List<Finish> {
  var ranked = @candidates.sorted_by(rank_key)
  ranked.truncate(@top)
  ranked
}

inline fn Summary.rank(edit self, finish: Finish) {
  if @top == 0 { return }
  if @candidates.get(@top - 1) is some(last) and rank_key(last) < rank_key(finish) { return }
  @candidates.push(finish)
  if @candidates.size % @top == 0 { @candidates = @warmest() }
}

inline fn rank_key(finish: Finish) -> (Int, u32) { (-finish.warm, finish.parcel) }
