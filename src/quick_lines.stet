// The quick reading's short cut, for `parcels` lines that are written in the usual way: an ASCII
// name, one space between words, short numbers and no comment. It refuses nothing, but stops at any
// other line, and leaves that to the general rules.
//
// A line that it reads never meets those rules, so it has to stop at every line that they refuse:
// - words.stet's are about `#`, CR and characters outside ASCII. Here each byte is part of a known
//   word, a name, a number, a single space or the line's ending.
// - `parse_name` in fields.stet allows all that `is_in_name` does.
// - `Reader.add_batch` needs both depots to be known, as `read_depot` does, and no more than
//   `max_count` parcels. `read_line` keeps a piece to that, and `Reader.add_orders` the whole file.
// - Fields and `take_times` need `at`, no other settings but `count`, `every` and `until`, and none
//   twice. `count` and `every` are at least 1, and `every` goes with an `until` that's no earlier
//   than `at`. `read_settings` keeps those.
// - `parse_minutes` needs H:MM, or minutes with no leading zero, up to `max_minutes`, as
//   `read_minutes` does.
// A name that's used twice is found afterwards, by fingerprints.stet.
import masks
import ./network { Times, max_count }
import ./orders { Draft }

// A line can be at most 128 bytes long, and this many can be read from its start.
const reach = 256

type Offset = Int where 0 <= it < reach

// Finds a depot by a name of up to 16 bytes, which is read as two numbers. The table is kept
// sparse, since a collision costs a mispredicted branch. Each slot is a position in `entries`, or 0
// if it's unused.
pub type ShortNames { slots: List<u32>, shift: Int where 32 <= it <= 63, entries: List<Entry> }

data Entry { low: u64, high: u64, depot: u32 }

pub fn ShortNames.new() -> ShortNames {
  ShortNames {
    slots: List.filled(16, 0),
    shift: 60,
    entries: [Entry { low: 0, high: 0, depot: 0 }],
  }
}

// A longer name is left out.
pub fn ShortNames.add(edit self, name: [u8], depot: u32) {
  if name.size > 16 { return }
  (low, high) =
    (name.first_items(8).load_le64_padded(), name[min(name.size, 8)..].load_le64_padded())
  @slots[@find(low, high)] = u32(@entries.size)
  @entries.push(Entry { low, high, depot })
  if @entries.size * 8 > @slots.size and @shift > 33 {
    @shift -= 2
    @slots = List.filled(1 << (64 - @shift), 0)
    for index in 1..@entries.size {
      @slots[@find(@entries[index].low, @entries[index].high)] = u32(index)
    }
  }
}

inline fn ShortNames.find(self, low: u64, high: u64) -> Size {
  product = (low +% high *% 0xd6e8_feb8_6659_fd93) *% 0x9e37_79b9_7f4a_7c15
  var at = Size(((product ^ (product >> 32)) *% 0x9e37_79b9_7f4a_7c15) >> @shift)
  loop {
    entry = @entries[@slots[at]]
    if ((entry.low ^ low) | (entry.high ^ high)) == 0 or @slots[at] == 0 { return at }
    at = (at + 1) & (@slots.size - 1)
  }
}

// Adds the lines from `start` on to the draft, and returns where the first that it can't read
// begins. `long_names` is for the depots that `short_names` leaves out.
pub simd fn read(
  lines: [u8],
  start: Size,
  short_names: ShortNames,
  long_names: Map<Text, Size>,
  edit draft: Draft,
) -> Size {
  var at = start
  while at + reach <= lines.size {
    at += read_line(lines[at..at + reach], short_names, long_names, edit draft) else break
  }

  at
}

// Returns the line's size, with its line feed.
inline fn read_line(
  line: [u8],
  short_names: ShortNames,
  long_names: Map<Text, Size>,
  edit draft: Draft,
) -> Size? {
  require line.size == reach

  // The end is found first, so that the processor can start on the next line.
  var line_feed = masks.bitmask_x64(k => line[k] == '\n').trailing_zeros()
  if line_feed == 64 {
    line_feed += try first_of(masks.bitmask_x64(k => line[64 + k] == '\n'))
  }

  if line.load_le64(0) != parcels_word { return none }

  name_size = (~masks.bitmask_x32(k => is_in_name(line[8 + k]))).trailing_zeros()
  if name_size == 0 or line[8 + name_size] != ' ' { return none }
  (origin, to_start) = try read_depot(line, 9 + name_size, short_names, long_names)
  (destination, settings_start) = try read_depot(line, to_start, short_names, long_names)
  end = line_feed - Int(line[max(line_feed - 1, 0)] == '\r')
  (times, count) = try read_settings(line, settings_start - 1, end)

  if Int(count) * times.count > max_count - draft.parcel_count { return none }
  draft.add(line[8..8 + name_size], origin, destination, times, count)
  line_feed + 1
}

inline fn first_of(mask: u64) -> Int? {
  if mask == 0 { none } else { mask.trailing_zeros() }
}

inline fn is_in_name(byte: u8) -> Bool {
  ((byte | 32) -% 'a' < 26) | (byte -% '0' < 10) | (byte -% '-' < 2) | (byte == '_')
}

// Each of these keeps the first few of 16 bytes.
const prefixes: List<(u64, u64)> =
  List.filled_by(17, size => (low_bytes(min(size, 8)), low_bytes(max(size - 8, 0))))

fn low_bytes(count: Int) -> u64 {
  if count == 0 { 0 } else { u64.max_value() >> (64 - 8 * count) }
}

// Returns the depot, and where the next word begins. A word that's found is a whole, valid name.
inline fn read_depot(
  line: [u8],
  at: Offset,
  short_names: ShortNames,
  long_names: Map<Text, Size>,
) -> (u32, Offset)? {
  require line.size == reach, at <= 128

  size = masks.bitmask_x32(k => line[at + k] <= ' ').trailing_zeros()
  if line[at + size] != ' ' { return none }
  if size > 16 {
    return (try long_depot(line[at..at + size], long_names), at + size + 1)
  }

  low = line.load_le64(at) & prefixes[size].0
  slot = short_names.slots[short_names.find(low, line.load_le64(at + 8) & prefixes[size].1)]
  if slot == 0 { none } else { (short_names.entries[slot].depot, at + size + 1) }
}

fn long_depot(name: [u8], long_names: Map<Text, Size>) -> u32? {
  u32(try long_names.get(try name.utf8()))
}

const parcels_word = "parcels ".bytes.load_le64_padded()
const at_word = " at ".bytes.load_le64_padded()
const count_word = " count ".bytes.load_le64_padded()
const every_word = " every ".bytes.load_le64_padded()
const until_word = " until ".bytes.load_le64_padded()

const absent = -1

// Each setting begins with its space. Returns the times and the count.
inline fn read_settings(line: [u8], start: Offset, end: Int) -> (Times, u32)? {
  require line.size == reach, end < 128

  var first = absent, count = absent, interval = absent, last = absent, at: Int = start
  while at < end {
    word = line.load_le64(at) & 0xff_ffff_ffff_ffff
    if word & 0xffff_ffff == at_word and first == absent {
      (first, at) = try read_minutes(line, at + 4)
    } else if word == count_word and count == absent {
      (count, at) = try read_number(line, at + 7)
    } else if word == every_word and interval == absent {
      (interval, at) = try read_minutes(line, at + 7)
    } else if word == until_word and last == absent {
      (last, at) = try read_minutes(line, at + 7)
    } else {
      return none
    }
  }

  if at != end or first == absent or count == 0 { return none }
  parcels = if count == absent { 1 } else { u32(count) }
  if interval == absent and last == absent {
    return (Times { first: u32(first), interval: 1, count: 1 }, parcels)
  }

  if interval < 1 or last < first { return none }
  (
    Times { first: u32(first), interval: u32(interval), count: u32((last - first) / interval + 1) },
    parcels,
  )
}

// Even as hours, a number that's this short is within `max_minutes`.
inline fn read_minutes(line: [u8], at: Offset) -> (Int, Int)? {
  require line.size == reach, at < 200

  (number, end) = try read_number(line, at)
  if line[end] != ':' {
    // `parse_minutes` refuses a leading zero.
    return if (line[at] == '0') & (end > at + 1) { none } else { (number, end) }
  }

  (tens, ones) = (line[end + 1] -% '0', line[end + 2] -% '0')
  if tens < 6 and ones < 10 { (number * 60 + Int(tens) * 10 + ones, end + 3) } else { none }
}

// Reads from one to seven digits, all at once. Returns their value and where they end.
inline fn read_number(line: [u8], at: Offset) -> (Int, Int)? {
  require line.size == reach, at < 200

  size = masks.bitmask_x16(k => line[at + k] -% '0' > 9).trailing_zeros()
  if size == 0 or size > 7 { return none }
  digits = (line.load_le64(at) <<% (64 - 8 * size)) & 0x0f0f_0f0f_0f0f_0f0f
  pairs = ((digits *% (1 + (10 << 8))) >> 8) & 0x00ff_00ff_00ff_00ff
  fours = ((pairs *% (1 + (100 << 16))) >> 16) & 0x0000_ffff_0000_ffff
  (Int((fours *% (1 + (10_000 << 32))) >> 32), at + size)
}
