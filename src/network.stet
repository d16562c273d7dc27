// What the planners supply. Its parts refer to each other by position.
import ./lot { shelf_size }
import ./orders { Orders }

// These limits keep a sorter's arithmetic inside 64 bits, and a parcel's number inside 32.
pub const max_minutes = 1_000_000_000
pub const max_count = 2_000_000_000

// Timetable routes list every truck, so only they have this limit.
pub const max_trucks = 10_000_000

// Later than any truck's arrival.
pub const end_of_time = 2 * max_minutes + 1

// A length of time, or a time counted from the start of the run.
pub type Minutes = Int where 0 <= it <= max_minutes
pub type Count = Int where 1 <= it <= max_count

pub type Transfer = Int where 1 <= it <= max_minutes

// Whether parcels take the links with the least travel time, or the trucks that arrive earliest.
pub type Routing = fixed | timetable

// What the file says of a sorter. `depot` is the one whose line gives its rate, and later ones may
// share it. sorter.stet has a Sorter at work.
pub data SorterSetup { depot: Size, parcels_per_hour: Count }

// `transfer` is what a journey allows there between one truck's arrival and the next's departure.
pub data Depot { name: Text, sorter: Size, transfer: Transfer, is_chilled: Bool, group: Text? }

// A pair of depots that trucks run between, in one direction. `travel` is the quickest truck's.
pub data Link { from: Size, to: Size, travel: Minutes }

// The times that `at`, `every` and `until` describe. Without `every`, the interval is 1.
pub data Times { first: u32, interval: u32, count: u32 }
  where 1 <= interval <= max_minutes
    and count >= 1
    and first + (Int(count) - 1) * interval < end_of_time

pub fn Times.last(self) -> Int { @first + (Int(@count) - 1) * @interval }

pub spec fn Times.exact_last(self) -> Int {
  opaque

  claim result == @last() and @first <= result < end_of_time

  @first + (@count - 1) * @interval
}

pub spec fn Times.has(self, minute: Int) -> Bool {
  opaque

  claim if result { @first <= minute <= @exact_last() }
  claim if minute == @first or minute == @exact_last() { result }

  @first <= minute <= @exact_last() and (minute - @first) % @interval == 0
}

pub fn Times.includes(self, minute: u32) -> Bool {
  claim result == @has(minute)

  @first <= minute <= @last() and (minute - @first) % @interval == 0
}

// The `n`th of those that are later than `minute`, or `end_of_time` if there aren't that many.
pub fn Times.nth_after(self, minute: Int, n: Count) -> Int {
  index = max((minute - @first).floor_div(@interval), -1) + n
  if index < @count { @first + index * @interval } else { end_of_time }
}

// Any one of the times gives the beat of the others.
pub proof fn Times.has_from(self, known: Int, minute: Int) {
  require @has(known)
  claim @has(minute) == (@first <= minute <= @exact_last() and (minute - known) % @interval == 0)
  claim if @has(minute) and minute != known {
    minute <= known - @interval or minute >= known + @interval
  }

  claim known == @first or known >= @first + @interval
}

// The trucks of one line of the file. `exit` counts the earlier lines from the same depot.
pub data Service {
  link: Size,
  exit: Size,
  departures: Times,
  travel: Minutes,
  capacity: Count,
  is_chilled: Bool,
} where departures.last() <= max_minutes

// Whether one of its trucks arrives in that minute.
pub spec fn Service.arrives_at(self, minute: Int) -> Bool { @departures.has(minute - @travel) }

pub fn Service.warm_ride(self) -> u32 {
  if @is_chilled { 0 } else { u32(@travel) }
}

pub fn Service.arrivals(self) -> Times {
  claim never panics
  claim every minute: Int { result.has(minute) == @arrives_at(minute) }

  Times { ..@departures, first: @departures.first + u32(@travel) }
}

// Parcels that reach their origin together. Parcels are numbered from 0, in the order of the lines.
pub data HandIn { minute: u32, first_parcel: u32, count: u32, origin: u32, destination: u32 }

// The parcels of one line of the file, which has `count` at each of its times.
pub data Order { times: Times, first_parcel: u32, count: u32, origin: u32, destination: u32 }

pub inline fn Order.total(self) -> Int { Int(@count) * @times.count }

// When one of the order's parcels is handed in.
pub inline fn Order.minute_of(self, parcel: u32) -> u32 {
  @times.first + (parcel - @first_parcel) / @count * @times.interval
}

pub fn Order.first_hand_in(self) -> HandIn {
  Order { times, first_parcel, count, origin, destination } = self
  HandIn { minute: times.first, first_parcel, count, origin, destination }
}

pub data Batch { name: Str, order: Order }

// The lists are in the order of the file.
pub data Network {
  warm_limit: Minutes,
  routing: Routing,
  sorters: List<SorterSetup>,
  depots: List<Depot>,
  links: List<Link>,
  services: List<Service>,
  // One for each piece of the file that has any.
  orders: List<Orders>,
}

// Why a network can't be simulated, in words for the planner.
pub data Refusal { message: Text }

pub fn Network.last_hand_in(self) -> Int { @orders.map(piece => piece.last_minute()).max() else 0 }

// The minute of the last truck's arrival or the last hand-in.
pub fn Network.end_of_schedule(self) -> Int {
  var end = @last_hand_in()
  for service in @services { end = max(end, service.arrivals().last()) }
  end
}

pub fn Network.shares_sorters(self) -> Bool {
  claim result == any number, depot in @depots { depot.sorter != number }

  for number, depot in @depots {
    if depot.sorter != number { return true }
  }

  false
}

// The first of the depots that use the same sorter as this one.
pub fn Network.host_of(self, depot: Size) -> Size { @sorters[@depots[depot].sorter].depot }

pub fn Network.parcel_count(self) -> Size { @orders.sum(piece => piece.parcel_count) }

pub fn Network.truck_count(self) -> Int { @services.sum(service => Int(service.departures.count)) }

pub fn Network.shelf_count(self) -> Size { @parcel_count().ceil_div(shelf_size) }

pub fn Network.piece_of(self, parcel: Int) -> Size {
  @orders.partition_point(piece => piece.first_parcel <= parcel) - 1
}

pub fn Network.batch_of(self, parcel: Int) -> Batch {
  piece = @orders[@piece_of(parcel)]
  line = piece.line_of(parcel)
  Batch { name: piece.name(line), order: piece.order(line) }
}

// A parcel that's alone in its batch has the batch's name. Others are brie/1, brie/2 and so on.
pub fn Batch.add_parcel_name(self, parcel: Int, edit text: Text) {
  text.add(@name)
  if @order.total() > 1 { text.add("/{parcel - @order.first_parcel + 1}") }
}
