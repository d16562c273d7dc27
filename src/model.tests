// Random networks, and a slow model that walks through them a minute at a time. The model follows
// README.md and NOTES.md, and calls none of the program's code.
import random

// A site that `shares` another's sorter doesn't use its `rate`.
data Site { rate: Int, is_chilled: Bool, transfer: Int? = none, shares: Int? = none }
data Trip { from: Int, to: Int, at: Int, travel: Int, holds: Int, is_chilled: Bool }
data Order { from: Int, to: Int, at: Int, count: Int }

pub type World {
  limit: Int,
  sites: List<Site>,
  trips: List<Trip>,
  orders: List<Order>,
  by_timetable: Bool = false,
}

// Times are drawn from a narrow range, so that many events share a minute.
pub fn World.random(seed: Int) -> World {
  var rng = random.new(seed)
  size = 2 + rng.below(5)
  sites = List.filled_by(size, _ => {
    Site { rate: [20, 45, 60, 150, 6000][rng.below(5)], is_chilled: rng.chance(0.6) }
  })

  // The first trips form a ring, so that every order has a route.
  trips = List.filled_by(size + rng.below(70), i => {
    from = if i < size { i } else { rng.below(size) }
    to = if i < size { (i + 1) % size } else { rng.below(size) }

    // Only a trip to a later site may take no time, so no loop does.
    travel = [0, 0, 1, 2, 3, 9][rng.below(6)] + Int(to <= from)
    holds = [1, 2, 99][rng.below(3)]
    Trip { from, to, at: rng.below(40), travel, holds, is_chilled: rng.chance(0.7) }
  })

  orders = List.filled_by(rng.below(14), _ => {
    Order { from: rng.below(size), to: rng.below(size), at: rng.below(15), count: 1 + rng.below(4) }
  })

  World { limit: rng.below(15), sites, trips, orders }
}

// The same world, but on timetable routes. Some transfers are shorter than the sorting takes.
pub fn World.random_by_timetable(seed: Int) -> World {
  var world = World { ..World.random(seed), by_timetable: true }, rng = random.stream(seed, 2)
  for edit site in world.sites {
    if rng.chance(0.4) { site.transfer = 1 + rng.below(6) }
  }

  // With few minutes to leave in, a parcel is often turned away twice in one.
  beat = [1, 1, 4][rng.below(3)]
  for edit trip in world.trips { trip.at -= trip.at % beat }
  world
}

// The same world, but some sites share an earlier one's sorter.
pub fn World.with_sharing(take self, seed: Int) -> World {
  var rng = random.stream(seed, 3)
  for i, edit site in @sites {
    if i > 0 and rng.chance(0.5) { site.shares = rng.below(i) }
  }

  self
}

pub fn World.file(self) -> Text {
  var text = "limit {@limit}\n"
  for i, site in @sites {
    transfer = if site.transfer is some(minutes) { " transfer {minutes}" } else { "" }
    sorter = if site.shares is some(other) { "shares d{other}" } else { "rate {site.rate}" }
    text.add("depot d{i} {sorter}{mark(site.is_chilled)}{transfer}\n")
  }

  for trip in @trips {
    text.add("truck d{trip.from} d{trip.to} at {trip.at} travel {trip.travel} ")
    text.add("holds {trip.holds}{mark(trip.is_chilled)}\n")
  }

  for i, order in @orders {
    text.add("parcels p{i} d{order.from} d{order.to} at {order.at} count {order.count}\n")
  }

  if @by_timetable { text + "routes timetable\n" } else { text }
}

fn mark(is_chilled: Bool) -> Str {
  if is_chilled { "" } else { " unchilled" }
}

// The least travel time, and then the fewest links, from each site to `goal`.
fn World.distances_to(self, goal: Int) -> List<(Int, Int)> {
  var best = List.filled_by(@sites.size, site => if site == goal { (0, 0) } else { (9999, 0) })
  for _ in @sites {
    for trip in @trips {
      best[trip.from] = min(best[trip.from], (best[trip.to].0 + trip.travel, best[trip.to].1 + 1))
    }
  }

  best
}

fn World.next_site(self, site: Int, goal: Int) -> Int {
  best = @distances_to(goal)
  leaving = @trips.filter(trip => trip.from == site)
  first = leaving.first_where(trip => leaving.any(other => {
    other.to == trip.to and (best[trip.to].0 + other.travel, best[trip.to].1 + 1) == best[site]
  }))

  first?.to else panic("the ring reaches every site")
}

// The site whose sorter this one uses.
fn World.owner(self, site: Int) -> Int {
  if @sites[site].shares is some(other) { @owner(other) } else { site }
}

fn World.transfer(self, site: Int) -> Int {
  rate = @sites[@owner(site)].rate
  @sites[site].transfer else ((60 + rate - 1) / rate)
}

// The earliest arrival of the journeys that begin with that trip, and the fewest trips to make it.
fn World.best_journey(self, first: Int, goal: Int) -> (Int, Int)? {
  var last_trips: List<Trip> = [@trips[first]], endings = List<(Int, Int)>(), length = 1
  while not last_trips.is_empty() {
    for trip in last_trips {
      if trip.to == goal { endings.push((trip.at + trip.travel, length)) }
    }

    last_trips = @trips.filter(next => last_trips.any(trip => {
      trip.to != goal
        and next.from == trip.to
        and next.at >= trip.at + trip.travel + @transfer(trip.to)
    }))

    length += 1
  }

  endings.min()
}

// Only fixed routes have `docked`, and only timetable routes have the next two.
type Place =
  | unsent
  | queued
  | docked(next: Int)
  | waiting(trip: Int)
  | stuck
  | riding(trip: Int)
  | done

// `ticket` rises each time that any parcel joins a line, so it gives the order of every line.
data Carton {
  name: Text,
  order: Order,
  site: Int,
  place: Place = :unsent,
  ticket: Int = 0,
  arrived: Int = 0,
  sorted: Int = 0,
  warm: Int = 0,
  // The trips that have turned it away at this stop.
  refusals: List<Int> = [],
  // When its first best journey arrives, unless it has since been left behind or sorted too slowly.
  due: Int? = none,
  history: Text = "",
  last_row: Text = "",
}

type Model {
  world: read World,
  cartons: List<Carton>,
  work_done: List<Int>,
  tickets: Int = 0,
  // The sites at the ends of each first choice that was full.
  missed: List<(Int, Int)> = [],
}

// What the `parcels` and `history` commands should print, and the words of each row of the report's
// "Left behind by full trucks".
pub data Expected { parcels: Text, history: Text, left_behind: List<Text> }

pub fn World.expected(self) -> Expected {
  var model = Model { world: self, cartons: [], work_done: List.filled(@sites.size, 0) }
  for i, order in @orders {
    for k in 1..=order.count {
      name = if order.count == 1 { "p{i}" } else { "p{i}/{k}" }
      model.cartons.push(Carton { name, order, site: order.from })
    }
  }

  end = (@trips.map(trip => trip.at + trip.travel) + @orders.map(order => order.at)).max() else 0
  var now = 0
  while model.cartons.any(carton => carton.place != :done) {
    model.turn_away(now)
    model.depart(now)
    model.arrive(now)
    if now >= end {
      for i in model.line_of(carton => carton.place is :docked(_) | :stuck) {
        model.finish(i, "stranded", now)
      }
    }

    model.warm_up()
    now += 1
    for owner, site in @sites {
      if site.shares is none { model.sort(owner, now) }
    }
  }

  Expected {
    parcels: "parcel,from,to,status,depot,minute,warm_minutes,flagged\n"
      + model.cartons.map(carton => carton.last_row).join(""),
    history: "parcel,depot,arrived,sorted,status,minute,warm_minutes\n"
      + model.cartons.map(carton => carton.history).join(""),
    left_behind: Set.of(@trips.map(trip => (trip.from, trip.to)))
      .keys()
      .map(link => (link, model.missed.count(other => other == link)))
      .filter(((_, count)) => count > 0)
      .sorted_by(((_, count)) => -count)
      .map(((link, count)) => "d{link.0} -> d{link.1} {count}"),
  }
}

fn Model.line_of(self, is_in_line: fn(Carton) -> Bool) -> List<Int> {
  List
    .filled_by(@cartons.size, i => i)
    .filter(i => is_in_line(@cartons[i]))
    .sorted_by(i => @cartons[i].ticket)
}

fn Model.join(edit self, i: Int, place: Place) {
  @tickets += 1
  @cartons[i].ticket = @tickets
  @cartons[i].place = place
}

// It keeps its ticket.
fn Model.choose(edit self, i: Int, now: Int) {
  edit carton = @cartons[i]
  var options = List<(Int, Int, Int, Int)>()
  for number, trip in @world.trips {
    if trip.from != carton.site or trip.at < now or carton.refusals.has(number) { continue }
    if @world.best_journey(number, carton.order.to) is some((arrives, length)) {
      options.push((arrives, length, trip.at, number))
    }
  }

  carton.place = if options.min() is some(best) { :waiting(best.3) } else { :stuck }
  if carton.history.is_empty() and carton.refusals.is_empty() { carton.due = options.min()?.0 }
}

// Each truck that's about to leave turns away those that it has no room for, until none has too
// many.
fn Model.turn_away(edit self, now: Int) {
  var is_settled = false
  while not is_settled {
    is_settled = true
    for number, trip in copy @world.trips {
      if trip.at != now { continue }
      for place, i in @line_of(carton => carton.place == :waiting(number)) {
        if place < trip.holds { continue }
        if @cartons[i].refusals.is_empty() { @missed.push((trip.from, trip.to)) }
        @cartons[i].refusals.push(number)
        @cartons[i].due = none
        @choose(i, now)
        is_settled = false
      }
    }
  }
}

fn Model.depart(edit self, now: Int) {
  for number, trip in copy @world.trips {
    if trip.at != now { continue }
    waiting = @line_of(carton => {
      carton.site == trip.from
        and (carton.place == :docked(trip.to) or carton.place == :waiting(number))
    })

    for i in waiting.first_items(trip.holds) {
      @record(i, "departed", now)
      @cartons[i].site = trip.to
      @cartons[i].refusals.clear()
      @join(i, :riding(number))
    }
  }
}

fn Model.arrive(edit self, now: Int) {
  trips = copy @world.trips
  unloaded = @line_of(carton => carton.place is :riding(n) and trips[n].at + trips[n].travel == now)
  for i in unloaded + @line_of(carton => carton.place == :unsent and carton.order.at == now) {
    @cartons[i].arrived = now
    @join(i, :queued)
  }
}

fn Model.warm_up(edit self) {
  for edit carton in @cartons {
    carton.warm += Int(match carton.place {
      :unsent | :done => false
      :queued => true
      :docked(_) | :waiting(_) | :stuck => not @world.sites[carton.site].is_chilled
      :riding(trip) => not @world.trips[trip].is_chilled
    })
  }
}

// Does the work of the minute that ends at `now`. A parcel takes 60 units of work.
fn Model.sort(edit self, owner: Int, now: Int) {
  @work_done[owner] += @world.sites[owner].rate
  for i in @line_of(carton => @world.owner(carton.site) == owner and carton.place == :queued) {
    if @work_done[owner] < 60 { return }
    @work_done[owner] -= 60
    @cartons[i].sorted = now
    (site, goal) = (@cartons[i].site, @cartons[i].order.to)
    if site == goal {
      @finish(i, "delivered", now)
    } else if @world.by_timetable {
      edit carton = @cartons[i]
      is_change = not carton.history.is_empty()
      if is_change and now > carton.arrived + @world.transfer(site) { carton.due = none }
      @join(i, :stuck)
      @choose(i, now)
    } else {
      @join(i, :docked(@world.next_site(site, goal)))
    }
  }

  @work_done[owner] = 0
}

fn Model.record(edit self, i: Int, status: Str, now: Int) {
  edit carton = @cartons[i]
  carton.history.add(
    "{carton.name},d{carton.site},{carton.arrived},{carton.sorted},{status},{now},{carton.warm}\n"
  )
}

fn Model.finish(edit self, i: Int, status: Str, now: Int) {
  @record(i, status, now)
  edit carton = @cartons[i]
  if carton.due is some(due) { expect status == "delivered" and carton.arrived <= due }
  flag = if carton.warm > @world.limit { "yes" } else { "no" }
  carton.place = :done
  carton.last_row = "{carton.name},d{carton.order.from},d{carton.order.to},{status},d{carton.site},{now},{carton.warm},{flag}\n"
}
