// A plain simulator that only the tests use, to check the real one: one thread, one list of every
// event, and one parcel at a time. It keeps all of today's rules, so a new rule goes here too.
import unicode
import ./journeys { Journeys }
import ./network_file
import ./routes { Routes }
import ./schedule { Network, Truck }

// `report` has the sections that don't depend on the threads.
pub data Output { parcels: Text, history: Text, report: Text }

pub fn output(file: Str, top: Size) -> Output {
  network = network_file.parse(file)
  routes = Routes.plan(network)
  depots = simulate_all(network, routes)
  Output { parcels: depots.parcels(), history: depots.history(), report: depots.report(top) }
}

type Ending = departed | delivered | stranded

// `step` is a position in Routes.
data Parcel { number: Size, step: Size, warm: Int }
data Waiting { parcel: Parcel, arrived: Int, sorted: Int }

// A parcel that has chosen a truck. `ticket` gives the order in which parcels were sorted.
data Chooser { waiting: Waiting, ticket: Int, truck: Size, refusals: List<Size> }

data Stop { depot: Size, arrived: Int, sorted: Int, ending: Ending, ended: Int, warm: Int }

type Depots {
  network: read Network,
  routes: read Routes,
  // A sorter has `parcels_per_hour` ticks in a minute, so each parcel takes 60.
  busy_until_tick: List<Int>,
  docks: List<Deque<Waiting>>,
  stops_by_parcel: List<List<Stop>>,
  warm_at_depot: List<Int>,
  warm_on_trucks: Int = 0,
  // The rest are for timetable routes. Choosers are listed by the minute when their truck leaves.
  journeys: Journeys,
  choosers: Map<Int, List<Chooser>> = Map(),
  tickets: Int = 0,
  left_behind: List<Int>,
}

// Within a minute, events happen in this order.
type Kind = departure | arrival | hand_in

data Event { minute: Int, kind: Kind, index: Size }

fn simulate_all(network: Network, routes: Routes) -> Depots {
  var events = List<Event>()
  for index, truck in network.trucks {
    events.push(Event { minute: truck.departs, kind: :departure, index })
    events.push(Event { minute: truck.arrives(), kind: :arrival, index })
  }

  for index, hand_in in network.hand_ins {
    events.push(Event { minute: hand_in.minute, kind: :hand_in, index })
  }

  events.sort_by_int(event => event.minute * Kind.all.size + Int(event.kind))

  var loads = List.filled(network.trucks.size, List<Parcel>())
  var depots = Depots {
    network,
    routes,
    busy_until_tick: List.filled(network.depots.size, 0),
    docks: List.filled(network.links.size, Deque<Waiting>()),
    stops_by_parcel: List.filled(network.batches.sum(batch => Int(batch.count)), List<Stop>()),
    warm_at_depot: List.filled(network.depots.size, 0),
    journeys: Journeys.new(network),
    left_behind: List.filled(network.links.size, 0),
  }

  for Event { minute, kind, index } in events {
    match kind {
      :departure if network.follows_timetable => depots.load_choosers(minute, edit loads)
      :departure => loads[index] = depots.load(network.trucks[index])
      :arrival => for parcel in loads[index] {
        depots.receive(network.links[network.trucks[index].link].to, minute, parcel)
      }
      :hand_in => {
        hand_in = network.hand_ins[index]
        step = routes.first_step(hand_in.batch)
        for number in hand_in.first_parcel..hand_in.first_parcel + hand_in.count {
          depots.receive(network.batches[hand_in.batch].origin, minute, Parcel {
            number,
            step,
            warm: 0,
          })
        }
      }
    }
  }

  end = network.end_of_schedule()
  for index, link in network.links {
    while depots.docks[index].pop_front() is some(waiting) {
      _ = depots.leave(link.from, waiting, :stranded, max(end, waiting.sorted))
    }
  }

  depots
}

fn Depots.receive(edit self, depot: Size, arrived: Int, parcel: Parcel) {
  rate = @network.depots[depot].parcels_per_hour
  owner = @network.depots[depot].owner
  @busy_until_tick[owner] = max(@busy_until_tick[owner], arrived * rate) + 60
  waiting = Waiting { parcel, arrived, sorted: @busy_until_tick[owner].ceil_div(rate) }
  if depot == @network.batch_of(parcel.number).destination {
    _ = @leave(depot, waiting, :delivered, waiting.sorted)
  } else if @network.follows_timetable {
    @tickets += 1
    @choose(depot, waiting, @tickets, waiting.sorted, [])
  } else {
    @docks[@routes.link_at(parcel.step) else panic("a route ends at its destination")].push_back(
      waiting
    )
  }
}

fn Depots.choose(
  edit self,
  depot: Size,
  waiting: Waiting,
  ticket: Int,
  minute: Int,
  refusals: [Size],
) {
  destination = @network.batch_of(waiting.parcel.number).destination
  if @journeys.choose(depot, destination, minute, refusals) is some(truck) {
    departs = @network.trucks[truck].departs
    @choosers.get_or_insert(departs, []).push(Chooser { waiting, ticket, truck, refusals })
  } else {
    _ = @leave(depot, waiting, :stranded, max(@network.end_of_schedule(), waiting.sorted))
  }
}

// Loads all of the trucks that leave in that minute, since a parcel may try several.
fn Depots.load_choosers(edit self, minute: Int, edit loads: [List<Parcel>]) {
  choosers = @choosers.swap_remove(minute) else return
  for first_try in choosers.sorted_by(chooser => chooser.ticket) {
    var tries: List<Chooser> = [first_try]
    while tries is [Chooser { waiting, ticket, truck: index, refusals }] {
      truck = @network.trucks[index]
      depot = @network.links[truck.link].from
      if loads[index].size < truck.capacity {
        loads[index].push(@board(truck, waiting))
      } else {
        if refusals.is_empty() { @left_behind[truck.link] += 1 }
        @choose(depot, waiting, ticket, minute, refusals + [index])
      }

      tries = @choosers.swap_remove(minute) else []
    }
  }
}

fn Depots.load(edit self, truck: Truck) -> List<Parcel> {
  var parcels = List<Parcel>()
  while parcels.size < truck.capacity and @docks[truck.link].first() is some(waiting) {
    if waiting.sorted > truck.departs { break }
    @docks[truck.link].pop_front()
    parcels.push(@board(truck, waiting))
  }

  parcels
}

fn Depots.board(edit self, truck: Truck, waiting: Waiting) -> Parcel {
  warm_ride = if truck.is_chilled { 0 } else { truck.travel }
  warm = @leave(@network.links[truck.link].from, waiting, :departed, truck.departs)
  @warm_on_trucks += warm_ride
  Parcel { ..waiting.parcel, step: waiting.parcel.step + 1, warm: warm + warm_ride }
}

// Ends a parcel's stop, and returns its warm minutes so far.
fn Depots.leave(edit self, depot: Size, waiting: Waiting, ending: Ending, ended: Int) -> Int {
  Waiting { parcel, arrived, sorted } = waiting
  warm_here = (if @network.depots[depot].is_chilled { sorted } else { ended }) - arrived
  warm = parcel.warm + warm_here
  @warm_at_depot[depot] += warm_here
  @stops_by_parcel[parcel.number].push(Stop { depot, arrived, sorted, ending, ended, warm })
  warm
}

fn Depots.parcel_name(self, parcel: Int) -> Text {
  var name = ""
  @network.batch_of(parcel).add_parcel_name(parcel, edit name)
  name
}

fn Depots.name(self, depot: Size) -> Str { @network.depots[depot].name }

fn Depots.last_stop(self, parcel: Int) -> Stop {
  @stops_by_parcel[parcel].last() else panic("every parcel has a stop")
}

fn Depots.flag(self, stop: Stop) -> Str {
  if stop.warm > @network.warm_limit { "yes" } else { "no" }
}

fn Depots.parcels(self) -> Text {
  var text = "parcel,from,to,status,depot,minute,warm_minutes,flagged\n"
  for parcel in 0..@stops_by_parcel.size {
    batch = @network.batch_of(parcel)
    stop = @last_stop(parcel)
    text.add("{@parcel_name(parcel)},{@name(batch.origin)},{@name(batch.destination)}")
    text.add(",{stop.ending.name},{@name(stop.depot)},{stop.ended},{stop.warm},{@flag(stop)}\n")
  }

  text
}

fn Depots.history(self) -> Text {
  var text = "parcel,depot,arrived,sorted,status,minute,warm_minutes\n"
  for parcel, stops in @stops_by_parcel {
    name = @parcel_name(parcel)
    for stop in stops {
      text.add("{name},{@name(stop.depot)},{stop.arrived},{stop.sorted}")
      text.add(",{stop.ending.name},{stop.ended},{stop.warm}\n")
    }
  }

  text
}

fn Depots.report(self, top: Size) -> Text {
  text = [@overview(), @warmest_parcels(top), @warmest_places(top)].join("\n")
  if @network.follows_timetable { "{text}\n{@full_links(top)}" } else { text }
}

fn Depots.overview(self) -> Text {
  ends = List.filled_by(@stops_by_parcel.size, parcel => @last_stop(parcel))
  stranded = ends.count(stop => stop.ending is :stranded)
  flagged = ends.count(stop => stop.warm > @network.warm_limit)
  warm = ends.sum(stop => stop.warm)
  each_parcel = if ends.is_empty() {
    ""
  } else {
    " ({(F64(warm) / F64(ends.size)).to_fixed(1)} for each parcel)"
  }

  "Parcels: {ends.size} ({ends.size - stranded} delivered, {stranded} stranded)\n"
    + "Flagged: {flagged} (warm for more than {@network.warm_limit.with_noun("minute", "minutes")})\n"
    + "Warm minutes: {warm}{each_parcel}\n"
}

fn Depots.warmest_parcels(self, top: Size) -> Text {
  ranked = List.filled_by(@stops_by_parcel.size, i => i).sorted_by(i => -@last_stop(i).warm)
  var rows: List<List<Text>> = [["parcel", "warm minutes", "flagged", "from", "to", "status"]]
  for parcel in ranked.first_items(top) {
    batch = @network.batch_of(parcel)
    stop = @last_stop(parcel)
    status = if stop.ending is :stranded {
      "stranded at {@name(stop.depot)}"
    } else {
      "delivered at {stop.ended / 60}:{(stop.ended % 60).zero_pad(2)}"
    }

    (from, to) = (@name(batch.origin), @name(batch.destination))
    rows.push([@parcel_name(parcel), "{stop.warm}", @flag(stop), from, to, status])
  }

  section("Warmest parcels", rows)
}

fn Depots.warmest_places(self, top: Size) -> Text {
  var places = List<(Text, Int)>()
  for depot, warm in @warm_at_depot { places.push((@name(depot), warm)) }
  places.push(("(unchilled trucks)", @warm_on_trucks))
  places.retain(((_, warm)) => warm > 0)
  places.sort_with((a, b) => a.1 > b.1)

  var rows: List<List<Text>> = [["place", "warm minutes"]]
  for (name, warm) in places.first_items(top) { rows.push([name, "{warm}"]) }
  section("Where parcels were warm", rows)
}

fn Depots.full_links(self, top: Size) -> Text {
  var counts = List<(Text, Int)>()
  for index, link in @network.links {
    counts.push(("{@name(link.from)} -> {@name(link.to)}", @left_behind[index]))
  }

  counts.retain(((_, count)) => count > 0)
  counts.sort_with((a, b) => a.1 > b.1)

  var rows: List<List<Text>> = [["link", "parcels"]]
  for (name, count) in counts.first_items(top) { rows.push([name, "{count}"]) }
  section("Left behind by full trucks", rows)
}

fn section(title: Str, rows: [List<Text>]) -> Text {
  if rows.size == 1 { return "{title}: none\n" }
  var text = "{title}\n"
  for line in unicode.format_table(rows, [:left, :right]).lines() { text.add("  {line}\n") }
  text
}
