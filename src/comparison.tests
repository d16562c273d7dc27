import ./network_file
import ./routes { Routes }
import ./single_thread

fn difference_after(damage: fn(edit Outcome)) -> Text? {
  network = network_file.parse("limit 5\ndepot a rate 60\nparcels p a a at 0 every 1 until 2")
  routes = Routes.plan(network)
  single = single_thread.run(network, routes, :histories)
  var threaded = copy single
  damage(edit threaded)
  difference(network, threaded, single)
}

test "the first parcel whose history differs is named" {
  expect difference_after((edit _) => {}) is none
  expect difference_after((edit outcome) => { outcome.stops[1].queued += 1 })
    == "the runs differ in the history of p/2"
  expect difference_after((edit outcome) => { outcome.stops.remove(0) })
    == "the runs differ in the history of p/1"
  expect difference_after((edit outcome) => { outcome.stops.pop() })
    == "the runs differ in the history of p/3"
  expect difference_after((edit outcome) => { outcome.warm_on_trucks += 1 })
    == "the runs have the same histories, but different totals"
}
