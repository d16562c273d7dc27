import ./network_file
import ./routes { Routes }
import ./single_thread

const sample = """
  limit 33
  depot leeds rate 60 group north
  depot york rate 6000 group east
  depot hull rate 60 group east
  truck leeds york at 0:40 travel 30 unchilled
  truck york leeds at 0 travel 30 every 10 until 20
  parcels brie leeds york at 0 count 3
  parcels cod leeds york at 0:40
  """

// The threads' figures vary from run to run, so the caller makes them up.
fn report_on(text: Str, threads: [ThreadStats], top: Size) -> Text {
  network = network_file.parse(text)
  routes = Routes.plan(network)
  run = Run { outcome: single_thread.run(network, routes, :summary(top)), threads }
  report(network, Grouping.from_names(network), run, top)
}

const stats: List<ThreadStats> = [
  ThreadStats { messages: 1, holds_by_link: Map.of_pairs([(1, Hold { count: 3, time: 50us })]) },
  ThreadStats {
    messages: 3,
    null_messages: 2,
    holds_by_link: Map.of_pairs([(0, Hold { count: 1, time: 2ms })]),
  },
]

test "the report has all of its sections, laid out in columns" {
  expect report_on(sample, stats, 10) == """
    Parcels: 4 (3 delivered, 1 stranded)
    Flagged: 1 (warm for more than 33 minutes)
    Warm minutes: 100 (25.0 for each parcel)

    Warmest parcels
      parcel  warm minutes  flagged  from   to    status
      brie/3            34  yes      leeds  york  delivered at 1:11
      brie/2            33  no       leeds  york  delivered at 1:11
      brie/1            32  no       leeds  york  delivered at 1:11
      cod                1  no       leeds  york  stranded at leeds

    Where parcels were warm
      place               warm minutes
      (unchilled trucks)            90
      leeds                          7
      york                           3

    Promise traffic
      thread  depots  trucks to others  messages  promise only
      north        1                 1         1             0
      east         2                 3         3             2

    Links that held threads back
      link           thread held  waits     time
      leeds -> york  east             1  2.00 ms
      york -> leeds  north            3  0.05 ms

    """
}

test "each ranking is cut to its top rows" {
  text = report_on(sample, stats, 1)
  expect ["brie/3", "(unchilled trucks)", "leeds -> york"].all(row => text.contains(row))
  expect not ["brie/2", "\n  leeds  ", "york -> leeds"].any(row => text.contains(row))
}

test "a network with nothing in it still gets a report" {
  expect report_on("limit 1", [], 10) == """
    Parcels: 0 (0 delivered, 0 stranded)
    Flagged: 0 (warm for more than 1 minute)
    Warm minutes: 0

    Warmest parcels: none

    Where parcels were warm: none

    Promise traffic: none

    Links that held threads back: none

    """
}

test "links that left as many behind go in the order of the file, and the others are left out" {
  text = """
    limit 5
    routes timetable
    depot a rate 6000 group all
    depot b rate 6000 group all
    depot c rate 6000 group all
    truck c a at 5 travel 1
    truck b c at 5 travel 1 holds 1
    truck a b at 5 travel 1 holds 1
    truck c b at 5 travel 1 holds 1
    parcels p a b at 0 count 3
    parcels q b c at 0 count 3
    parcels r c b at 0 count 4
    parcels s c a at 0 count 9
    """
  top_two = """

    Left behind by full trucks
      link    parcels
      c -> b        3
      b -> c        2

    """
  expect report_on(text, [ThreadStats {}], 9).contains(top_two + "  a -> b        2\n\nPromise")
  expect report_on(text, [ThreadStats {}], 2).contains(top_two + "\nPromise")
}

expect report_on("limit 1\nroutes timetable", [], 10)
  .contains("warm: none\n\nLeft behind by full trucks: none\n\nPromise")
