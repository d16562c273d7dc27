import ./model { World }
import ./network_file
import ./outcome { Stop, Visit }
import ./samples
import ./tables { Desk, Kit, Table }
import ./unpacked

// Returns each stop as "depot arrived sorted ending ended warm".
fn history_of(text: Str) -> List<Text> {
  network = network_file.parse("limit 5\n{text}")
  routes = Routes.plan(network)
  outcome = run(network, routes, :histories)
  var desk = Desk {}
  Table.history.write_shelf(Kit.new(network, outcome.pages), 0, edit desk)
  desk.sheet.bytes[..desk.sheet.size].utf8_lossy()
    .lines()
    .map(row => row.split(',').list()[1..].join(" "))
}

test "a sorter keeps its exact rate, and saves up nothing while it's idle" {
  expect history_of("depot a rate 40\nparcels p a a at 0 count 3\nparcels q a a at 100") == [
    "a 0 2 delivered 2 2",
    "a 0 3 delivered 3 3",
    "a 0 5 delivered 5 5",
    "a 100 102 delivered 102 2",
  ]
}

test "a truck takes what's sorted and fits, and the rest waits or is stranded" {
  text = """
    depot a rate 60 unchilled
    depot b rate 6000
    truck a b at 1 travel 10
    truck a b at 5 travel 20 holds 1 unchilled
    parcels p a b at 0 count 3
    """
  expect history_of(text) == [
    "a 0 1 departed 1 1",
    "b 11 12 delivered 12 2",
    "a 0 2 departed 5 5",
    "b 25 26 delivered 26 26",
    "a 0 3 stranded 25 25",
  ]
}

test "the largest times and rates don't overflow" {
  text = """
    depot a rate 1
    depot b rate 2000000000
    truck a b at 1000000000 travel 1000000000 unchilled
    parcels p a b at 0
    """
  expect history_of(text)
    == ["a 0 60 departed 1000000000 60", "b 2000000000 2000000001 delivered 2000000001 1000000061"]
}

test "the warm minutes of the places add up to those of the parcels" (seed: Int) {
  network = network_file.parse(World.random(seed).file())
  outcome = run(network, Routes.plan(network), :finishes)
  of_parcels = unpacked.finishes(outcome, network)
    .sum(lot => List.filled_by(lot.count, i => lot.warm_of(i)).sum())
  expect run(network, Routes.plan(network), :summary(0)).warm_minutes() == of_parcels
}

// Each Detail has its own copy of the depots' loops, and `verify` runs only one of them.
test "the run that verify compares is the one that the other commands make" (seed: Int) {
  network =
    network_file.parse(each(samples.random_file(seed), samples.random_file_by_timetable(seed)))
  routes = Routes.plan(network)
  var stops = List<Stop>(), ends = List<(u32, u64)>()
  one_group = network.depots.map(_ => Size(0))
  compared = run(network, routes, :pages_by_group(one_group), (_, take page) => {
    expect page.visits.size == page.size()
    for at, visit in page.visits {
      stop = page.stop_at(at) else panic("each visit has a stop")
      stops.push(stop)
      if stop.ending is not :departed { ends.push((stop.first, visit)) }
    }
  })

  expect compared.has_same_totals(run(network, routes, :summary(0)))
  sorted = stops.sorted_by(stop => (stop.first, stop.depth))
  expect sorted == unpacked.stops(run(network, routes, :histories), network)
  finishes = unpacked.finishes(run(network, routes, :finishes), network)
  last_stops = sorted.filter(stop => stop.ending is not :departed)
  expect ends.size == finishes.size
  for at, (_, fingerprint) in ends.sorted() {
    lot = finishes[at]
    expect (lot.first, lot.count) == (last_stops[at].first, last_stops[at].count)

    // A stranded lot's finish doesn't say when it arrived.
    if lot.is_stranded { continue }
    depot = network.batch_of(lot.first).order.destination
    arrived = u32(lot.minute - last_stops[at].queued)
    expect fingerprint
      == Visit { depot, arrived, warm: lot.warm, stairs: lot.first_stairs }.fingerprint()
  }
}
