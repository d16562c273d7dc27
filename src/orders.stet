// The `parcels` lines of one piece of a file. A file may have millions, so each piece is read by
// itself, and is packed into a few flat lists.
import ./network { HandIn, Order, Times }
import ./sheet { block_size }
import ./sorting { sort_into }

// A piece's lines are numbered in 16 bits.
pub const max_lines = 1 << 16

// Collects the lines in the order of the file.
pub type Draft {
  // The first hand-in of each line, with `standing_mark` as its minute if it has more.
  hand_ins: List<HandIn> = [],
  repeats: List<Times> = [],
  names: List<u8> = [],
  name_ends: List<u32> = [],
  pub readonly parcel_count: Int = 0,
  largest_total: Int = 0,
}

const standing_mark = u32.max_value()

pub fn Draft.new() -> Draft { Draft {} }

pub inline fn Draft.add(
  edit self,
  name: [u8],
  origin: u32,
  destination: u32,
  times: Times,
  count: u32,
) {
  if times.count > 1 { @repeats.push(times) }
  minute = if times.count > 1 { standing_mark } else { times.first }
  @hand_ins.push(HandIn { minute, first_parcel: u32(@parcel_count), count, origin, destination })
  total = Int(count) * times.count
  @parcel_count += total
  @largest_total = max(@largest_total, total)
  @names.extend(name)
  @name_ends.push(u32(@names.size))
}

pub type Orders {
  // The number of the piece's first parcel. In `hand_ins`, they're numbered from 0.
  pub first_parcel: u32 = 0,
  pub readonly parcel_count: Int,
  // The most parcels of any one line.
  pub readonly largest_total: Int,
  // The single orders in order of time, and then the standing ones. Ties are in the order of the
  // file.
  hand_ins: List<HandIn>,
  // The times of each standing order.
  repeats: List<Times>,
  // Where each line is in `hand_ins`.
  places: List<u16>,
  // These lie end to end, with padding so that a whole block can be read from each.
  pub readonly names: List<u8>,
  name_ends: List<u32>,
}

pub fn Draft.finish(self) -> Orders {
  var earliest = standing_mark, latest: u32 = 0
  for hand_in in @hand_ins {
    earliest = min(earliest, hand_in.minute)
    latest = max(latest, if hand_in.minute == standing_mark { 0 } else { hand_in.minute })
  }

  span = max(Int(latest) - earliest + 1, 0)
  lines = List.filled_by(@hand_ins.size, line => u16(line))
  var by_time = List<u16>(), places = List<u16>.filled(lines.size, 0)
  sort_into(lines, span + 1, edit by_time, line => min(@hand_ins[line].minute - earliest, span))
  for place, line in by_time { places[line] = u16(place) }

  Orders {
    parcel_count: @parcel_count,
    largest_total: @largest_total,
    hand_ins: by_time.map(line => @hand_ins[line]),
    repeats: @repeats,
    places,
    names: concat([@names, [u8(0); block_size]]),
    name_ends: @name_ends,
  }
}

pub fn Orders.line_count(self) -> Size { @places.size }

// In order of time. Their parcels are numbered from `first_parcel`.
pub inline fn Orders.singles(self) -> [HandIn] { @hand_ins[..@hand_ins.size - @repeats.size] }

// In the order of the file.
pub fn Orders.standing(self) -> List<Order> {
  List.filled_by(@repeats.size, index => @order_at(@singles().size + index))
}

pub inline fn Orders.order(self, line: Size) -> Order { @order_at(@places[line]) }

pub inline fn Orders.prefetch_order(self, line: Size) {
  if @places.get(line) is some(place) { @hand_ins.prefetch(place) }
}

inline fn Orders.order_at(self, place: Size) -> Order {
  HandIn { minute, first_parcel, count, origin, destination } = @hand_ins[place]
  times = if minute == standing_mark {
    @repeats[place - @singles().size]
  } else {
    Times { first: minute, interval: 1, count: 1 }
  }

  Order { times, first_parcel: @first_parcel + first_parcel, count, origin, destination }
}

// Where a line's name begins and ends in `names`.
pub inline fn Orders.name_bounds(self, line: Size) -> (Size, Size) {
  (if line == 0 { 0 } else { @name_ends[line - 1] }, @name_ends[line])
}

pub fn Orders.name(self, line: Size) -> Str {
  (start, end) = @name_bounds(line)
  @names[start..end].utf8() else panic("a name was checked as it was read")
}

pub fn Orders.line_of(self, parcel: Int) -> Size {
  @places.partition_point(place => @first_parcel + @hand_ins[place].first_parcel <= parcel) - 1
}

pub fn Orders.last_minute(self) -> Int {
  max(@singles().last()?.minute else 0, @repeats.map(times => times.last()).max() else 0)
}
