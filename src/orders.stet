// The `parcels` lines of one piece of a file. A file may have millions, so each piece is read by
// itself, and is packed into a few flat lists.
import ./network { HandIn, Order, Times }
import ./sheet { block_size }
import ./sorting { sort_into }

// A piece's lines are numbered in 16 bits.
pub const max_lines = 1 << 16

// A Single's minute and count share 32 bits.
const count_bits = 8
const minute_bits = 32 - count_bits
const max_single_count = (1 << count_bits) - 1

// An order with one hand-in, whose numbers are small enough for 12 bytes. Its parcels are numbered
// from the start of its piece. Any other order is wide: it repeats, or has a number that's too
// large.
pub type Single {
  minute_and_count: u32,
  first_parcel: u32,
  pub readonly origin: u16,
  pub readonly destination: u16,
}

pub inline fn Single.minute(self) -> u32 { @minute_and_count >> count_bits }

pub inline fn Single.count(self) -> u32 { @minute_and_count & max_single_count }

pub inline fn Single.hand_in(self, piece_start: u32) -> HandIn {
  HandIn {
    minute: @minute(),
    first_parcel: piece_start + @first_parcel,
    count: @count(),
    origin: @origin,
    destination: @destination,
  }
}

// Collects the lines in the order of the file.
pub type Draft {
  // There's one for each line. If that's in `wide`, its count is 0.
  singles: List<Single> = [],
  wide: List<Order> = [],
  names: List<u8> = [],
  name_ends: List<u32> = [],
  pub readonly parcel_count: Int = 0,
}

// It has room for the usual lines in that many bytes.
pub fn Draft.new(byte_count: Size = 0) -> Draft {
  var draft = Draft {}
  draft.singles.reserve(byte_count / 40)
  draft.name_ends.reserve(byte_count / 40)
  draft.names.reserve(byte_count / 4)
  draft
}

pub inline fn Draft.add(
  edit self,
  name: [u8],
  origin: u32,
  destination: u32,
  times: Times,
  count: u32,
) {
  first_parcel = u32(@parcel_count)
  excess = (times.count >> 1)
    | (times.first >> minute_bits)
    | (count >> count_bits)
    | ((origin | destination) >> 16)
  if excess == 0 {
    minute_and_count = (times.first << count_bits) | count
    @singles.push(Single {
      minute_and_count,
      first_parcel,
      origin: u16(origin),
      destination: u16(destination),
    })
  } else {
    @singles.push(Single { minute_and_count: 0, first_parcel, origin: 0, destination: 0 })
    @wide.push(Order { times, first_parcel, count, origin, destination })
  }

  @parcel_count += Int(count) * times.count
  @names.extend(name)
  @name_ends.push(u32(@names.size))
}

pub type Orders {
  // The number of the piece's first parcel.
  pub first_parcel: u32 = 0,
  pub readonly parcel_count: Int,
  // In order of time, and then in the order of the file.
  pub readonly singles: List<Single>,
  // All of the other orders, in the order of the file.
  wide: List<Order>,
  // Where each line is in `singles`, or in `wide` as if that came after it.
  places: List<u16>,
  // These lie end to end, with padding so that a whole block can be read from each.
  pub readonly names: List<u8>,
  name_ends: List<u32>,
}

// `offset` counts from the piece's first minute. The wide orders are put after its last.
data Line { number: u16, offset: u32 }

pub fn Draft.finish(self) -> Orders {
  var earliest = u32.max_value(), latest: u32 = 0
  for single in @singles {
    earliest = min(earliest, if single.count() == 0 { u32.max_value() } else { single.minute() })
    latest = max(latest, single.minute())
  }

  span = max(Int(latest) - earliest + 1, 0)
  lines = List.filled_by(@singles.size, line => {
    single = @singles[line]
    Line {
      number: u16(line),
      offset: if single.count() == 0 { u32(span) } else { single.minute() - earliest },
    }
  })

  var by_time = List<Line>(), places = List<u16>.filled(lines.size, 0)
  sort_into(lines, span + 1, edit by_time, line => line.offset)
  for place, line in by_time { places[line.number] = u16(place) }
  var names = List<u8>()
  names.reserve_exact(@names.size + block_size)
  names.extend(@names)
  names.grow_by(block_size, 0)
  Orders {
    parcel_count: @parcel_count,
    singles: by_time[..lines.size - @wide.size].map(line => @singles[line.number]),
    wide: @wide,
    places,
    names,
    name_ends: @name_ends,
  }
}

pub fn Orders.line_count(self) -> Size { @places.size }

pub fn Orders.wide_orders(self) -> List<Order> { @wide.map(order => @renumber(order)) }

pub inline fn Orders.order(self, line: Size) -> Order {
  single = @singles.get(@places[line]) else return @renumber(@wide[@places[line] - @singles.size])
  HandIn { minute, first_parcel, count, origin, destination } = single.hand_in(@first_parcel)
  Order {
    times: Times { first: minute, interval: 1, count: 1 },
    first_parcel,
    count,
    origin,
    destination,
  }
}

inline fn Orders.renumber(self, order: Order) -> Order {
  Order { ..order, first_parcel: @first_parcel + order.first_parcel }
}

pub inline fn Orders.prefetch_order(self, line: Size) {
  if @places.get(line) is some(place) { @singles.prefetch(place) }
}

// Where a line's name begins and ends in `names`.
pub inline fn Orders.name_bounds(self, line: Size) -> (Size, Size) {
  (if line == 0 { 0 } else { @name_ends[line - 1] }, @name_ends[line])
}

pub fn Orders.name(self, line: Size) -> Str {
  (start, end) = @name_bounds(line)
  @names[start..end].utf8() else panic("a name was checked as it was read")
}

pub fn Orders.line_of(self, parcel: Int) -> Size {
  var low: Size = 0, high = @line_count()
  while high - low > 1 {
    middle = (low + high) / 2
    if @order(middle).first_parcel <= parcel { low = middle } else { high = middle }
  }

  low
}

pub fn Orders.last_minute(self) -> Int {
  var last: Int = @singles.last()?.minute() else 0
  for order in @wide { last = max(last, order.times.last()) }
  last
}

// No line has more parcels than this.
pub fn Orders.largest_total(self) -> Int {
  max(max_single_count, @wide.map(order => order.total()).max() else 0)
}
