// Keeps a run's stops or finishes, in a word or two each, until they can be read in order of
// parcel.
//
// They're written to a page in order of time. A full page is filed by shelf, which is a range of
// parcels, and a shelf is later gathered from all of the pages. Both fit in a core's cache.
//
// Proved: a stop or a finish that's packed into a page reads back exactly, except for a delivery's
// depot, which its order gives.
// Only tested: filing the pages, and gathering a shelf from them.
import ./lot { Stairs, max_lot, max_phase, shelf_size }
import ./outcome { Ending, FinishedLot, Stop, Visit }

// A record that doesn't fit in its words is kept whole, and its word has its position.
pub data Wide { stops: List<Stop> = [], finishes: List<FinishedLot> = [] }

// `shelves` has the shelf of each word. A page that `verify` compares also has the
// fingerprint of each stop's Visit.
pub type Page {
  words: List<u64> = [],
  shelves: List<u32> = [],
  wide: Wide = Wide {},
  pub readonly visits: List<u64> = [],
}
  claim @shelves.size == @words.size

pub fn Page.new() -> Page { Page {} }

pub inline fn Page.size(self) -> Size { @words.size }

// A shelf's words go from its place in `starts` to the next shelf's.
pub type FiledPage { words: List<u64>, starts: List<u32>, wide: Wide }

// Some of a word's bits.
data Field { at: Int where 0 <= it < 64, bits: Int where 0 < it < 64 }

inline fn Field.of(self, word: u64) -> Int { Int((word >> @at) & ((u64(1) << @bits) - 1)) }

// A number that may not fit is tried with `excess` first.
inline fn Field.holding(self, number: Int) -> u64 { u64.wrap(number) <<% @at }

// This is 0 if the number fits.
inline fn Field.excess(self, number: Int) -> Int { number >> @bits }

spec fn Field.fits(self, number: Int) -> Bool { number < 1 << @bits }

// Every record's first word begins with these. A wide one has only a position besides.
const offset = Field { at: 0, bits: 12 }
const count_less_one = Field { at: 12, bits: 6 }
const kind = Field { at: 18, bits: 2 }
const position = Field { at: 20, bits: 40 }
const wide_kind = 3

// The rest of a Stop, whose kind is its Ending.
const depth = Field { at: 20, bits: 4 }
const phase = Field { at: 24, bits: 12 }
const queued = Field { at: 36, bits: 9 }
const docked = Field { at: 45, bits: 11 }
const exit = Field { at: 56, bits: 8 }

// The rest of a FinishedLot that was delivered, and then its second word.
const first_phase = Field { at: 20, bits: 13 }
const first_pace = Field { at: 33, bits: 12 }
const last_phase = Field { at: 45, bits: 12 }
const last_pace = Field { at: 0, bits: 12 }
const warm = Field { at: 12, bits: 20 }
const minute = Field { at: 32, bits: 32 }

inline fn first_word(first: u32, count: u32) -> u64 {
  offset.holding(first % shelf_size) | count_less_one.holding(count - 1)
}

spec fn is_about(word: u64, first: Int, count: Int) -> Bool {
  offset.of(word) == first % shelf_size and count_less_one.of(word) == count - 1
}

inline fn wide_word(first: u32, count: u32, index: Size) -> u64 {
  require position.excess(index) == 0
  claim if 1 <= count <= max_lot {
    is_about(result, first, count) and kind.of(result) == wide_kind and position.of(result) == index
  }

  first_word(first, count) | kind.holding(wide_kind) | position.holding(index)
}

inline fn is_narrow_stop(stop: Stop) -> Bool {
  excess = depth.excess(stop.depth)
    | queued.excess(stop.queued)
    | docked.excess(stop.docked)
    | exit.excess(stop.exit)
  excess == 0
}

inline fn pack_stop(stop: Stop) -> u64 {
  claim if is_packable_stop(stop) and is_narrow_stop(stop) {
    is_about(result, stop.first, stop.count)
      and kind.of(result) == Int(stop.ending)
      and depth.of(result) == stop.depth
      and phase.of(result) == stop.phase
      and queued.of(result) == stop.queued
      and docked.of(result) == stop.docked
      and exit.of(result) == stop.exit
  }

  first_word(stop.first, stop.count)
    | kind.holding(Int(stop.ending))
    | depth.holding(stop.depth)
    | phase.holding(stop.phase)
    | queued.holding(stop.queued)
    | docked.holding(stop.docked)
    | exit.holding(stop.exit)
}

inline fn is_narrow_finish(lot: FinishedLot) -> Bool {
  not lot.is_stranded and (warm.excess(lot.warm) | minute.excess(lot.minute)) == 0
}

inline fn pack_finish(lot: FinishedLot) -> u64 {
  claim if is_packable_finish(lot) {
    is_about(result, lot.first, lot.count)
      and kind.of(result) == 0
      and first_phase.of(result) == lot.first_stairs.phase
      and first_pace.of(result) == lot.first_stairs.pace
      and last_phase.of(result) == lot.last_stairs.phase
  }

  first_word(lot.first, lot.count)
    | first_phase.holding(lot.first_stairs.phase)
    | first_pace.holding(lot.first_stairs.pace)
    | last_phase.holding(lot.last_stairs.phase)
}

inline fn second_word(lot: FinishedLot) -> u64 {
  claim if is_packable_finish(lot) and is_narrow_finish(lot) {
    last_pace.of(result) == lot.last_stairs.pace
      and warm.of(result) == lot.warm
      and minute.of(result) == lot.minute
  }

  last_pace.holding(lot.last_stairs.pace) | warm.holding(lot.warm) | minute.holding(lot.minute)
}

// These two say what a page takes for granted, since it tests only the other numbers' sizes.
pub spec fn is_packable_stop(stop: Stop) -> Bool {
  1 <= stop.count <= max_lot and phase.fits(stop.phase)
}

pub spec fn is_packable_finish(lot: FinishedLot) -> Bool {
  1 <= lot.count <= max_lot
    and lot.first_stairs.phase < max_phase
    and first_pace.fits(lot.first_stairs.pace)
    and lot.last_stairs.is_fresh()
}

// Whether the word at that position says which parcels its record is about.
spec fn Page.covers(self, at: Int, first: Int, count: Int) -> Bool {
  0 <= at < @words.size
    and @shelves[at] == first / shelf_size
    and is_about(@words[at], first, count)
}

inline fn Page.add_word(edit self, first: u32, word: u64) {
  @words.push(word)
  @shelves.push(first / shelf_size)
}

pub inline fn Page.add_stop(edit self, stop: Stop) {
  proved require is_packable_stop(stop)

  // The stop reads back exactly, and nothing else on the page changes.
  claim @stop_at(old @words.size) == stop and @covers(old @words.size, stop.first, stop.count)
  claim @words.size == old @words.size + 1 and @continues(old self)

  if is_narrow_stop(stop) {
    @add_word(stop.first, pack_stop(stop))
  } else {
    @add_word(stop.first, wide_word(stop.first, stop.count, @wide.stops.size))
    @wide.stops.push(stop)
  }
}

pub inline fn Page.add_finish(edit self, lot: FinishedLot) {
  proved require is_packable_finish(lot)

  // The lot reads back exactly, but for a delivery's depot, and nothing else on the page changes.
  claim @has_finish(old @words.size, lot) and @covers(old @words.size, lot.first, lot.count)
  claim @words.size == old @words.size + 2 and @continues(old self)

  if is_narrow_finish(lot) {
    @add_word(lot.first, pack_finish(lot))
  } else {
    @add_word(lot.first, wide_word(lot.first, lot.count, @wide.finishes.size))
    @wide.finishes.push(lot)
  }

  @add_word(lot.first, second_word(lot))
}

pub inline fn Page.add_visit(edit self, visit: Visit) { @visits.push(visit.fingerprint()) }

spec fn Page.continues(self, earlier: Page) -> Bool {
  earlier.words.is_prefix_of(@words)
    and earlier.shelves.is_prefix_of(@shelves)
    and earlier.wide.stops.is_prefix_of(@wide.stops)
    and earlier.wide.finishes.is_prefix_of(@wide.finishes)
}

spec fn Page.has_finish(self, at: Int, lot: FinishedLot) -> Bool {
  if at < 0 or at + 1 >= @words.size { return false }
  word = @words[at]
  if kind.of(word) == wide_kind { return @wide.finishes.get(position.of(word)) == lot }
  start = u32.of(@shelves[at] * shelf_size) else return false
  unpack_finish(start, word, @words[at + 1]) == FinishedLot { ..lot, depot: 0 }
}

// How many words fill a page. A filed page has a start for each shelf, and those mustn't outweigh
// its words.
pub fn page_size(shelf_count: Size) -> Size { max(1 << 15, 8 * shelf_count) }

// This is for a page of stops.
pub fn Page.stop_at(self, at: Size) -> Stop? {
  word = try @words.get(at)
  if kind.of(word) == wide_kind {
    @wide.stops[position.of(word)]
  } else {
    unpack_stop(@shelves[at] * shelf_size, word)
  }
}

// Leaves the page empty, with room for as much again.
pub fn Page.tear_off(edit self) -> Page {
  var next = Page {}
  next.words.reserve_exact(@words.size)
  next.shelves.reserve_exact(@words.size)
  next.visits.reserve_exact(@visits.size)
  replace(edit self, next)
}

// Leaves the page empty.
pub fn Page.file(edit self, shelf_count: Size) -> FiledPage {
  var starts = List<u32>.filled(shelf_count + 2, 0), words = List<u64>.filled(@words.size, 0)
  for shelf in @shelves { starts[shelf + 2] += 1 }
  for at in 2..starts.size { starts[at] += starts[at - 1] }
  for at, shelf in @shelves {
    words[starts[shelf + 1]] = @words[at]
    starts[shelf + 1] += 1
  }

  @words.clear()
  @shelves.clear()
  FiledPage { words, starts, wide: replace(edit @wide, Wide {}) }
}

// One shelf's records. It can be used for one shelf after another.
pub type Shelf {
  first_parcel: u32 = 0,
  words: List<u64> = [],
  wide: Wide = Wide {},
  gathered: List<u64> = [],
}

pub fn Shelf.new() -> Shelf { Shelf {} }

// Calls `visit` for each stop, in order of first parcel and then of time. So each comes after the
// one that led to it.
pub inline fn Shelf.each_stop(edit self, pages: [FiledPage], number: Size, visit: fn(Stop)) {
  @gather(pages, number, words_per_record: 1)
  @sort_stops()
  for word in @words {
    visit(
      if kind.of(word) == wide_kind {
        @wide.stops[position.of(word)]
      } else {
        unpack_stop(@first_parcel, word)
      }
    )
  }
}

// Calls `visit` for each lot, in order. A lot that was delivered may have 0 as its depot.
pub inline fn Shelf.each_finish(
  edit self,
  pages: [FiledPage],
  number: Size,
  visit: fn(FinishedLot),
) {
  @gather(pages, number, words_per_record: 2)
  @words.grow_to(2 * shelf_size, 0)
  for at in 0..@gathered.size by 2 {
    place = 2 * offset.of(@gathered[at])
    (@words[place], @words[place + 1]) = (@gathered[at], @gathered[at + 1])
  }

  // The lots lie end to end.
  var place = 0
  for _ in 0..@gathered.size / 2 {
    (word, second) = (@words[place], @words[place + 1])
    place += 2 * (count_less_one.of(word) + 1)
    visit(
      if kind.of(word) == wide_kind {
        @wide.finishes[position.of(word)]
      } else {
        unpack_finish(@first_parcel, word, second)
      }
    )
  }
}

fn Shelf.gather(edit self, pages: [FiledPage], number: Size, words_per_record: Size) {
  @first_parcel = u32(number * shelf_size)
  @wide = Wide {}
  @gathered.clear()
  for page in pages { page.words.prefetch(page.starts[number]) }
  for page in pages {
    start = @gathered.size
    @gathered.extend(page.words[page.starts[number]..page.starts[number + 1]])
    if page.wide.stops.is_empty() and page.wide.finishes.is_empty() { continue }
    for at in start..@gathered.size by words_per_record {
      edit word = @gathered[at]
      if kind.of(word) == wide_kind { word = @wide.adopt(word, page.wide) }
    }
  }
}

// Copies a wide record from a page, which has only one type, and returns its new word.
fn Wide.adopt(edit self, word: u64, from: Wide) -> u64 {
  index = @stops.size + @finishes.size
  at = position.of(word)
  if from.stops.is_empty() {
    @finishes.push(from.finishes[at])
  } else {
    @stops.push(from.stops[at])
  }

  (word ^ position.holding(at)) | position.holding(index)
}

// The stops that share a first parcel have consecutive depths, so each can go straight to its
// place.
fn Shelf.sort_stops(edit self) {
  var ends = [i32(0); shelf_size], deepest = [i32(0); shelf_size]
  for word in @gathered {
    ends[offset.of(word)] += 1
    deepest[offset.of(word)] = max(deepest[offset.of(word)], @depth_of(word))
  }

  // From here on, `ends` has the place of depth 0.
  var total: i32 = 0
  for at in 0..shelf_size {
    total += ends[at]
    ends[at] = total - 1 - deepest[at]
  }

  @words.truncate(@gathered.size)
  @words.grow_to(@gathered.size, 0)
  for word in @gathered { @words[ends[offset.of(word)] + @depth_of(word)] = word }
}

inline fn Shelf.depth_of(self, word: u64) -> i32 {
  if kind.of(word) == wide_kind {
    i32(@wide.stops[position.of(word)].depth)
  } else {
    i32(depth.of(word))
  }
}

inline fn unpack_stop(first_parcel: u32, word: u64) -> Stop {
  Stop {
    first: first_parcel + u32(offset.of(word)),
    count: u32(count_less_one.of(word) + 1),
    depth: u32(depth.of(word)),
    phase: u16(phase.of(word)),
    ending: Ending.all[kind.of(word)],
    queued: queued.of(word),
    docked: u32(docked.of(word)),
    exit: u32(exit.of(word)),
  }
}

inline fn unpack_finish(first_parcel: u32, word: u64, second: u64) -> FinishedLot {
  FinishedLot {
    first: first_parcel + u32(offset.of(word)),
    count: u32(count_less_one.of(word) + 1),
    depot: 0,
    is_stranded: false,
    minute: minute.of(second),
    warm: warm.of(second),
    first_stairs: Stairs { phase: u16(first_phase.of(word)), pace: u16(first_pace.of(word)) },
    last_stairs: Stairs { phase: u16(last_phase.of(word)), pace: u16(last_pace.of(second)) },
  }
}
