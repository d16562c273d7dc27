import ./model { World }
import ./network_file
import ./single_thread
import ./unpacked

test "however the threads take turns, the histories are those of a single thread" {
  network = network_file.parse(World.random(each(0..6)).file())
  routes = Routes.plan(network)
  grouping = Grouping.balanced(network, routes, 3)
  threaded = simulate(only: [], () => run(network, routes, grouping, :histories).outcome)
  expected = single_thread.run(network, routes, :histories)
  expect unpacked.stops(threaded, network) == unpacked.stops(expected, network)
    and threaded.has_same_totals(expected)
}

test "a network with no depots needs no threads" {
  network = network_file.parse("limit 5")
  routes = Routes.plan(network)
  expect run(network, routes, Grouping.balanced(network, routes, 4), :histories)
    == Run { outcome: Outcome.new(network, :histories), threads: [] }
}
