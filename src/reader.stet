// The rules for each kind of line, and the network that the lines so far describe. They're the same
// in both of network_file.stet's readings.
import ./fields { Fields, parse_minutes, parse_name }
import ./loops
import ./network {
  Count, Depot, Link, Minutes, Network, Refusal, Routing, Service, SorterSetup, Times, Transfer,
  max_count, max_trucks,
}
import ./orders { Draft, Orders }
import ./quick_lines { ShortNames }

pub type Reader {
  warm_limit: Minutes? = none,
  routing: Routing? = none,
  sorters: List<SorterSetup> = [],
  depots: List<Depot> = [],
  links: List<Link> = [],
  services: List<Service> = [],
  exit_counts: List<Size> = [],
  pub readonly orders: List<Orders> = [],
  parcel_count: Size = 0,
  pub readonly depot_by_name: Map<Text, Size> = Map(),
  pub readonly short_names: ShortNames = ShortNames.new(),
  link_by_ends: Map<(Size, Size), Size> = Map(),
}

pub fn Reader.new() -> Reader { Reader {} }

// Call this after the last line. It makes the refusals that aren't about any one line.
pub fn Reader.finish(take self) -> Network {
  warm_limit = @warm_limit else fail Refusal { message: "there's no `limit` line" }
  if loops.find_instant_loop(@depots.size, @links) is some(stops) {
    names = stops.map(depot => @depots[depot].name).join(" -> ")
    fail Refusal { message: "the loop {names} has no travel time" }
  }

  Reader { routing, sorters, depots, links, services, orders, .. } = take self
  network = Network {
    warm_limit,
    routing: routing else :fixed,
    sorters,
    depots,
    links,
    services,
    orders,
  }

  if network.routing is :timetable and network.truck_count() > max_trucks {
    fail Refusal {
      message: "there are too many trucks: timetable routes allow {max_trucks}, counting repeats",
    }
  }

  network
}

// Adds the `parcels` lines of the file's next piece.
pub fn Reader.add_orders(edit self, take orders: Orders) {
  if orders.parcel_count > max_count - @parcel_count { fail too_many_parcels() }
  orders.first_parcel = u32(@parcel_count)
  @parcel_count += orders.parcel_count
  if orders.line_count() > 0 { @orders.push(orders) }
}

// Reads any line but a `parcels` line, which goes to `add_batch`.
pub fn Reader.read_setup_line(edit self, words: [Str]) {
  match words {
    [] => {}
    ["limit", minutes] => @set_limit(minutes)
    ["routes", ..] => @set_routing(words[1..])
    ["depot", name, ..] => @add_depot(name, Fields.parse(words[2..]))
    ["truck", from, to, ..] => @add_trucks(from, to, Fields.parse(words[3..]))
    else => fail Refusal {
      message: "expected `limit MINUTES`, `routes KIND`, `depot NAME ...`, `truck FROM TO ...` "
        + "or `parcels NAME FROM TO ...`",
    }
  }
}

fn Reader.set_limit(edit self, minutes: Str) {
  if @warm_limit is not none { fail Refusal { message: "the limit is given twice" } }
  @warm_limit = parse_minutes(minutes)
}

fn Reader.set_routing(edit self, words: [Str]) {
  if @routing is not none { fail Refusal { message: "`routes` is given twice" } }
  @routing = match words {
    ["fixed"] => :fixed
    ["timetable"] => :timetable
    else => fail Refusal { message: "expected `routes timetable` or `routes fixed`" }
  }
}

fn Reader.add_depot(edit self, name: Str, take fields: Fields) {
  if @depot_by_name.has(name) { fail Refusal { message: "there's already a depot `{name}`" } }
  checked_name = parse_name(name)
  sorter = @take_sorter(edit fields)
  depot = Depot {
    name: checked_name,
    sorter,
    transfer: take_transfer(edit fields, @sorters[sorter].parcels_per_hour),
    is_chilled: fields.take_is_chilled(),
    group: take_group(edit fields),
  }

  fields.refuse_leftovers()
  @depot_by_name[name] = @depots.size
  @short_names.add(name, u32(@depots.size))
  @depots.push(depot)
  @exit_counts.push(0)
}

// Returns the sorter of the depot that's being added.
fn Reader.take_sorter(edit self, edit fields: Fields) -> Size {
  rate = fields.take_count("rate")
  if fields.take_name("shares") is some(other) {
    if rate is not none {
      fail Refusal { message: "a depot has `rate` or `shares`, but not both" }
    }

    return @depots[@depot_named(other)].sorter
  }

  parcels_per_hour = rate else fail missing("rate")
  @sorters.push(SorterSetup { depot: @depots.size, parcels_per_hour })
  @sorters.size - 1
}

fn Reader.add_trucks(edit self, from_name: Str, to_name: Str, take fields: Fields) {
  from = @depot_named(from_name)
  to = @depot_named(to_name)
  times = take_times(edit fields)
  travel = fields.take_minutes("travel") else fail missing("travel")
  capacity = fields.take_count("holds") else max_count
  is_chilled = fields.take_is_chilled()
  fields.refuse_leftovers()

  link = @link_by_ends.get_or_insert((from, to), @links.size)
  if link == @links.size { @links.push(Link { from, to, travel }) }
  @links[link].travel = min(@links[link].travel, travel)
  exit = @exit_counts[from]
  @exit_counts[from] += 1
  @services.push(Service { link, exit, departures: times, travel, capacity, is_chilled })
}

// Adds a `parcels` line to its piece's draft. The caller sees to it that no name is used twice.
// A new rule here, or in what this calls, has to be kept by quick_lines.stet too.
pub fn Reader.add_batch(
  self,
  edit draft: Draft,
  name: Str,
  from: Str,
  to: Str,
  take fields: Fields,
) {
  origin = @depot_named(from)
  destination = @depot_named(to)
  times = take_times(edit fields)
  count = fields.take_count("count") else 1
  fields.refuse_leftovers()

  if count * times.count > max_count - @parcel_count - draft.parcel_count {
    fail too_many_parcels()
  }

  draft.add(parse_name(name), u32(origin), u32(destination), times, u32(count))
}

fn too_many_parcels() -> Refusal {
  Refusal { message: "there are more than {max_count} parcels" }
}

fn Reader.depot_named(self, name: Str) -> Size {
  @depot_by_name.get(name) else fail Refusal { message: "no earlier line has a depot `{name}`" }
}

fn take_group(edit fields: Fields) -> Text? {
  name = try fields.take_name("group")
  if name == "unchilled" {
    fail Refusal { message: "`group` needs a name, and that can't be `unchilled`" }
  }

  name
}

fn take_transfer(edit fields: Fields, parcels_per_hour: Count) -> Transfer {
  minutes = fields.take_minutes("transfer") else return 60.ceil_div(parcels_per_hour)
  Transfer.of(minutes) else fail Refusal { message: "`transfer` needs at least a minute" }
}

fn take_times(edit fields: Fields) -> Times {
  first = fields.take_minutes("at") else fail missing("at")
  match (fields.take_minutes("every"), fields.take_minutes("until")) {
    (none, none) => Times { first: u32(first), interval: 1, count: 1 }
    (some(interval), some(last)) => {
      if interval == 0 { fail Refusal { message: "`every` needs at least a minute" } }
      if last < first { fail Refusal { message: "`until` is earlier than `at`" } }
      Times {
        first: u32(first),
        interval: u32(interval),
        count: u32((last - first) / interval + 1),
      }
    }
    else => fail Refusal { message: "`every` and `until` go together" }
  }
}

fn missing(key: Str) -> Refusal { Refusal { message: "`{key}` is missing" } }
