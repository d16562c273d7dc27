import ./journal { Page }
import ./network_file
import ./outcome { Stop }
import ./routes { Routes }
import ./single_thread

fn difference_after(damage: fn(edit List<Stop>), extra_warmth: Int = 0) -> Text? {
  network = network_file.parse("limit 5\ndepot a rate 60\nparcels p a a at 0 every 1 until 2")
  routes = Routes.plan(network)
  single = single_thread.run(network, routes, :histories)
  var stops = single.stops(network), page = Page {}
  damage(edit stops)
  for stop in stops { page.add_stop(stop) }
  difference(
    network,
    Outcome { ..single, pages: [page.file(1)], warm_on_trucks: extra_warmth },
    single,
  )
}

test "the first parcel whose history differs is named" {
  expect difference_after((edit _) => {}) is none
  expect difference_after((edit stops) => { stops[1].queued += 1 })
    == "the runs differ in the history of p/2"
  expect difference_after((edit stops) => { stops.remove(0) })
    == "the runs differ in the history of p/1"
  expect difference_after((edit stops) => { stops.pop() })
    == "the runs differ in the history of p/3"
  expect difference_after((edit _) => {}, extra_warmth: 1)
    == "the runs have the same histories, but different totals"
}
