// Reads a network file. README.md describes the format.
import ./fields { Fields, parse_minutes, parse_name }
import ../loops
import ../network { Link, Refusal }
import ./schedule { Batch, Count, Depot, HandIn, Minutes, Network, Truck, max_count }

type Reader {
  max_listed: Size,
  warm_limit: Minutes? = none,
  routes: Text? = none,
  truck_count: Int = 0,
  depots: List<Depot> = [],
  links: List<Link> = [],
  trucks: List<Truck> = [],
  batches: List<Batch> = [],
  hand_ins: List<HandIn> = [],
  parcel_count: Size = 0,
  depot_by_name: Map<Text, Size> = Map(),
  link_by_ends: Map<(Size, Size), Size> = Map(),
  batch_names: Set<Text> = Set(),
}

// The times that `at`, `every` and `until` describe.
data Times { first: Minutes, interval: Minutes, count: Count }

pub fn parse(text: Str) -> Network { parse_abridged(text, max_count) }

// Lists only the first `max_listed` repeats of each line, and its last.
pub fn parse_abridged(text: Str, max_listed: Size) -> Network {
  var reader = Reader { max_listed }
  for index, line in text.trim_prefix("\u{feff}").lines() {
    (content, comment) = line.cut('#')
    if comment is some(rest) and rest.split('\r').list()[1..].any(hidden => hidden.trim() != "") {
      fail Refusal {
        message: "line {index + 1}: a line has to end with LF or CR LF, and not with CR alone",
      }
    }

    chars = content.char_list()
    if chars.find_where(char => char.is_space() and char.utf8_size() > 1) is some(at) {
      fail Refusal {
        message: "line {index + 1}: character {at + 1} is U+{Int(chars[at]).hex(4).upper_ascii()}, "
          + "a space that isn't ASCII, so type a plain space there",
      }
    }

    if comment is not none and not " {line}".replace("\t", " ").cut('#').0.ends_with(" ") {
      fail Refusal {
        message: "line {index + 1}: a `#` starts a comment, so it has to begin its line or follow "
          + "a space or a tab",
      }
    }

    reader.read_line(content.words().list()) catch refusal {
      fail Refusal { message: "line {index + 1}: {refusal.message}" }
    }
  }

  warm_limit = reader.warm_limit else fail Refusal { message: "there's no `limit` line" }
  if loops.find_instant_loop(reader.depots.size, reader.links) is some(stops) {
    names = stops.map(depot => reader.depots[depot].name).join(" -> ")
    fail Refusal { message: "the loop {names} has no travel time" }
  }

  follows_timetable = reader.routes == "timetable"
  if follows_timetable and reader.truck_count > 10_000_000 {
    fail Refusal {
      message: "there are too many trucks: timetable routes allow 10000000, counting repeats",
    }
  }

  reader.trucks.sort_by_int(truck => truck.departs)
  reader.hand_ins.sort_by_int(hand_in => hand_in.minute)
  Reader { depots, links, trucks, batches, hand_ins, .. } = take reader
  Network { warm_limit, follows_timetable, depots, links, trucks, batches, hand_ins }
}

fn Reader.read_line(edit self, words: [Str]) {
  match words {
    [] => {}
    ["limit", minutes] => @set_limit(minutes)
    ["routes", ..] => @set_routes(words[1..].join(" "))
    ["depot", name, ..] => @add_depot(name, Fields.parse(words[2..]))
    ["truck", from, to, ..] => @add_trucks(from, to, Fields.parse(words[3..]))
    ["parcels", name, from, to, ..] => @add_batch(name, from, to, Fields.parse(words[4..]))
    else => fail Refusal {
      message: "expected `limit MINUTES`, `routes KIND`, `depot NAME ...`, `truck FROM TO ...` "
        + "or `parcels NAME FROM TO ...`",
    }
  }
}

fn Reader.set_limit(edit self, minutes: Str) {
  if @warm_limit is not none { fail Refusal { message: "the limit is given twice" } }
  @warm_limit = parse_minutes(minutes)
}

fn Reader.set_routes(edit self, kind: Str) {
  if @routes is not none { fail Refusal { message: "`routes` is given twice" } }
  if kind != "timetable" and kind != "fixed" {
    fail Refusal { message: "expected `routes timetable` or `routes fixed`" }
  }

  @routes = kind
}

fn Reader.add_depot(edit self, name: Str, take fields: Fields) {
  if @depot_by_name.has(name) { fail Refusal { message: "there's already a depot `{name}`" } }
  checked_name = parse_name(name)
  (owner, rate) = match (fields.take_count("rate"), fields.take_name("shares")) {
    (some(own_rate), none) => (@depots.size, own_rate)
    (none, some(other_name)) => {
      other = @depots[@depot_named(other_name)]
      (other.owner, other.parcels_per_hour)
    }
    (none, none) => fail missing("rate")
    else => fail Refusal { message: "a depot has `rate` or `shares`, but not both" }
  }

  transfer: Int = fields.take_minutes("transfer") else ((60 + rate - 1) / rate)
  if transfer == 0 {
    fail Refusal { message: "`transfer` needs at least a minute" }
  }

  depot = Depot {
    name: checked_name,
    owner,
    parcels_per_hour: rate,
    transfer,
    is_chilled: fields.take_is_chilled(),
    group: fields.take_name("group"),
  }

  if depot.group == "unchilled" {
    fail Refusal { message: "`group` needs a name, and that can't be `unchilled`" }
  }

  fields.refuse_leftovers()
  @depot_by_name[name] = @depots.size
  @depots.push(depot)
}

fn Reader.add_trucks(edit self, from_name: Str, to_name: Str, take fields: Fields) {
  from = @depot_named(from_name)
  to = @depot_named(to_name)
  times = take_times(edit fields)
  travel = fields.take_minutes("travel") else fail missing("travel")
  capacity = fields.take_count("holds") else max_count
  is_chilled = fields.take_is_chilled()
  fields.refuse_leftovers()

  link = @link_by_ends.get_or_insert((from, to), @links.size)
  if link == @links.size { @links.push(Link { from, to, travel }) }
  @links[link].travel = min(@links[link].travel, travel)
  @truck_count += times.count
  for repeat in listed_repeats(times.count, @max_listed) {
    @trucks.push(Truck { link, departs: times.at(repeat), travel, capacity, is_chilled })
  }
}

fn Reader.add_batch(edit self, name: Str, from: Str, to: Str, take fields: Fields) {
  if @batch_names.has(name) {
    fail Refusal { message: "there are already parcels `{name}`" }
  }

  origin = @depot_named(from)
  destination = @depot_named(to)
  times = take_times(edit fields)
  count = fields.take_count("count") else 1
  fields.refuse_leftovers()

  total = count * times.count
  if total > max_count - @parcel_count {
    fail Refusal { message: "there are more than {max_count} parcels" }
  }

  batch = @batches.size
  first_parcel = @parcel_count
  @batches.push(Batch { name: parse_name(name), origin, destination, first_parcel, count: total })
  @batch_names.add(name)
  @parcel_count += total
  for repeat in listed_repeats(times.count, @max_listed) {
    @hand_ins.push(HandIn {
      minute: times.at(repeat),
      batch,
      first_parcel: first_parcel + repeat * count,
      count,
    })
  }
}

pub fn listed_repeats(count: Int, max_listed: Size) -> List<Int> {
  var repeats: List<Int> = List.filled_by(min(count, max_listed), repeat => repeat)
  if count > max_listed { repeats.push(count - 1) }
  repeats
}

fn Reader.depot_named(self, name: Str) -> Size {
  @depot_by_name.get(name) else fail Refusal { message: "no earlier line has a depot `{name}`" }
}

fn take_times(edit fields: Fields) -> Times {
  first = fields.take_minutes("at") else fail missing("at")
  match (fields.take_minutes("every"), fields.take_minutes("until")) {
    (none, none) => Times { first, interval: 0, count: 1 }
    (some(interval), some(last)) => {
      if interval == 0 { fail Refusal { message: "`every` needs at least a minute" } }
      if last < first { fail Refusal { message: "`until` is earlier than `at`" } }
      Times { first, interval, count: (last - first) / interval + 1 }
    }
    else => fail Refusal { message: "`every` and `until` go together" }
  }
}

fn Times.at(self, repeat: Int) -> Minutes { @first + repeat * @interval }

fn missing(key: Str) -> Refusal { Refusal { message: "`{key}` is missing" } }
