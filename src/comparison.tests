import ./network_file
import ./outcome { Stop }
import ./unpacked

const sample = """
  limit 5
  depot a rate 60
  depot b rate 60
  truck a b at 9 travel 5
  parcels p a b at 0 every 1 until 2
  """

fn difference_after(damage: fn(edit List<Stop>)) -> Int? {
  network = network_file.parse(sample)
  routes = Routes.plan(network)
  outcome = single_thread.run(network, routes, :histories)
  stops = unpacked.stops(outcome, network)
  var damaged = copy stops
  damage(edit damaged)
  difference(page_of(damaged), page_of(stops))
}

fn page_of(stops: [Stop]) -> Page {
  var page = Page.new()
  for stop in stops { page.add_stop(stop) }
  page
}

test "the first parcel whose history differs is found" {
  delay = each(1, 9999)
  expect difference_after((edit _) => {}) is none
  expect difference_after((edit stops) => { stops[2].queued += delay }) == 1
  expect difference_after((edit stops) => { stops.remove(0) }) == 0
  expect difference_after((edit stops) => { stops.pop() }) == 2
}

// Compares the threads with a single-threaded run of another network.
fn verdict_against(reference: Str) -> Text {
  network = network_file.parse(sample)
  routes = Routes.plan(network)
  other = network_file.parse(reference)
  compare(network, other, routes, Grouping.balanced(network, routes, 2)) catch mismatch {
    return mismatch.message
  }

  "the same"
}

test "a difference in either group is reported" {
  expect verdict_against(sample) == "the same"
  expect verdict_against(sample.replace("until 2", "until 1"))
    == "the runs differ in the history of p/3"
  expect verdict_against(sample.replace("b rate 60", "b rate 30"))
    == "the runs differ in the history of p/1"
  expect verdict_against(sample.replace("travel 5", "travel 5 unchilled"))
    == "the runs differ in the history of p/1"
  expect verdict_against(sample.replace("limit 5", "limit 2"))
    == "the runs have the same histories, but different totals"
}

test "a difference that leaves every stop as it was is reported" {
  later = sample.replace("at 9", "at 10").replace("at 0 every 1 until 2", "at 1 every 1 until 3")
  expect verdict_against(later) == "the runs differ in the history of p/1"

  // Each depot takes the other's place in the file.
  swapped = sample.replace("depot a rate 60\ndepot b", "depot b rate 60\ndepot a")
  expect difference(only_page(sample), only_page(swapped)) == 0
}

fn only_page(text: Str) -> Page {
  network = network_file.parse(text)
  var page = Page.new()
  _ = single_thread.run(network, Routes.plan(network), :pages_by_group([0, 0]), (_, take full) => {
    page = full
  })

  page
}

test "pages are compared however the threads take turns" {
  network = network_file.parse("""
    limit 5
    depot a rate 60 group west
    depot b rate 60 group east
    truck a b at 0 travel 1 every 9000 until 36000
    parcels p a b at 0 count 64 every 64 until 34000
    """)
  routes = Routes.plan(network)
  expect simulate(only: [], () => verify(network, routes, Grouping.from_names(network))) succeeds
}
