// The line of parcels that are waiting for one link's trucks.
//
// This is a plain list and not a ring, so a truck takes one slice, and a dock that keeps being
// emptied keeps using the same few cache lines.
import ./depots { Parcel }

// The parcel's warm minutes are counted as far as `sorted`.
pub data Waiting { parcel: Parcel, arrived: u32, sorted: Int }

// The items before `first` have left. The rest are in order of `sorted`, since one sorter feeds a
// dock.
pub type Dock { items: List<Waiting> = [], first: Size = 0 }

pub fn Dock.new() -> Dock { Dock {} }

pub inline fn Dock.add(edit self, waiting: Waiting) { @items.push(waiting) }

pub fn Dock.waiting(self) -> [Waiting] { @items[@first..] }

// The parcels at the front that are sorted by `minute`, up to `capacity`.
pub fn Dock.ready(self, minute: Int, capacity: Size) -> [Waiting] {
  front = @waiting().first_items(capacity)
  if front.last() is some(last) and last.sorted <= minute { return front }
  front[..front.partition_point(waiting => waiting.sorted <= minute)]
}

pub fn Dock.remove_first(edit self, count: Size) {
  @first += count

  // This never moves more items than have left since the last time.
  if @first >= @items.size - @first {
    @items.remove_range(0, @first)
    @first = 0
  }
}
