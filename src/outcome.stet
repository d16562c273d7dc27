// What a run found out about the parcels.
import ./journal { FiledPage }
import ./lot { Stairs }
import ./network { Network }
import ./summary { Summary }

// What a run records. Only `summary` and `pages_by_group` add up the totals.
// The second has each depot's group, and hands over each group's stops and visits as their pages
// fill.
pub type Detail = summary(top: Size) | finishes | histories | pages_by_group(List<Size>)

pub type Ending = departed | delivered | stranded

// A lot's time at one depot, as its sorter's Turn and what came next. The depot and the time of
// arrival follow from the stop before it. `depth` puts a parcel's stops in order. If it departed,
// `docked` is how long its first parcel waited once it was sorted, and `exit` is its truck's.
pub data Stop {
  first: u32,
  count: u32,
  depth: u32,
  phase: u16,
  ending: Ending,
  queued: Int,
  docked: u32,
  exit: u32,
}

// What a Stop leaves to be worked out, which `verify` compares as well. `warm` and `stairs` give
// the warm minutes as the lot counts them, once it has ended or has had its ride.
pub data Visit { depot: u32, arrived: u32, warm: Int, stairs: Stairs }

// Keeping whole visits would make `verify` half as slow again. The parts don't overlap, and the
// multiplier is odd, so a difference is missed only if two of them happen to cancel out.
pub inline fn Visit.fingerprint(self) -> u64 {
  place = (u64(@depot) << 32) | u64(@arrived)
  warmth = (u64.wrap(@warm) <<% 25) ^ (u64(@stairs.phase) << 12) ^ u64(@stairs.pace)
  place *% 0x9e37_79b9_7f4a_7c15 +% warmth
}

// Where and when a parcel was delivered or stranded.
pub data FinishedParcel { parcel: u32, depot: u32, is_stranded: Bool, minute: Int, warm: Int }

// The last stairs add to `minute`, and both add to `warm`.
pub data FinishedLot {
  first: u32,
  count: u32,
  depot: u32,
  is_stranded: Bool,
  minute: Int,
  warm: Int,
  first_stairs: Stairs,
  last_stairs: Stairs,
}

// The warm minutes of the parcel at `index`.
pub spec fn FinishedLot.warmth(self, index: Int) -> Int {
  @warm + @first_stairs.exact_rise(index) + @last_stairs.exact_rise(index)
}

pub inline fn FinishedLot.warm_of(self, index: Int) -> Int {
  claim result == @warmth(index)

  @warm + @first_stairs.rise(index) + @last_stairs.rise(index)
}

pub fn FinishedLot.parcel(self, index: Int) -> FinishedParcel {
  claim result.warm == @warmth(index) and result.minute == @minute + @last_stairs.exact_rise(index)

  minute = @minute + @last_stairs.rise(index)
  FinishedParcel {
    parcel: @first + u32(index),
    depot: @depot,
    is_stranded: @is_stranded,
    minute,
    warm: @warm_of(index),
  }
}

pub inline fn is_flagged(warm: Int, warm_limit: Int) -> Bool {
  // A parcel that's exactly at the limit hasn't exceeded it.
  claim result == (warm - warm_limit >= 1)

  warm > warm_limit
}

// The pages are in no particular order. They have finishes or stops, as the run's Detail asks.
pub data Outcome {
  summary: Summary,
  pages: List<FiledPage>,
  warm_at_depot: List<i128>,
  warm_on_trucks: Int,
  // For each link, how often a parcel's first choice was one of its trucks, and that was full.
  left_behind: List<Int>,
  // How many parcels were delivered or stranded. Every Detail counts these.
  ended: Int = 0,
}

pub fn Outcome.new(network: Network, detail: Detail) -> Outcome {
  Outcome {
    summary: Summary.new(network.warm_limit, if detail is :summary(top) { top } else { 0 }),
    pages: [],
    warm_at_depot: List.filled(network.depots.size, 0),
    warm_on_trucks: 0,
    left_behind: List.filled(if network.routing is :timetable { network.links.size } else { 0 }, 0),
  }
}

pub fn Outcome.warm_minutes(self) -> i128 { @warm_at_depot.sum() + @warm_on_trucks }

// Adds the outcome of another group of depots.
pub fn Outcome.merge(edit self, take other: Outcome) {
  for depot, warm in other.warm_at_depot { @warm_at_depot[depot] += warm }
  @warm_on_trucks += other.warm_on_trucks
  for link, parcels in other.left_behind { @left_behind[link] += parcels }
  @ended += other.ended
  @summary.merge(other.summary)
  @pages.append(take other.pages)
}

// Call this once all of the groups' outcomes have been merged.
pub fn Outcome.check_all_ended(self, network: Network) {
  if @ended != network.parcel_count() { panic("a parcel was lost, or ended twice") }
}

pub fn Outcome.has_same_totals(self, other: Outcome) -> Bool {
  (@summary, @warm_at_depot, @warm_on_trucks, @left_behind)
    == (other.summary, other.warm_at_depot, other.warm_on_trucks, other.left_behind)
}
