import ./network_file

// Each road is two depots and a travel time. Returns the depots that a parcel from a to d passes.
fn route_over(roads: Str) -> Text {
  var text = "limit 5\n"
  for name in ["a", "b", "c", "d"] { text.add("depot {name} rate 1\n") }
  for road in roads.words() {
    text.add("truck {road[..1]} {road[1..2]} at 0 travel {road[2..]}\n")
  }

  network = network_file.parse(text + "parcels other b b at 0\nparcels brie a d at 0")
  var route = "a"
  Routes.plan(network).each_link(1, link => route.add(network.depots[network.links[link].to].name))
  route
}

test "the route with the least travel time is taken" {
  expect route_over("ad9 ab2 bc0 cd6") == "abcd"
  expect route_over("ad9 ab2 bc0 cd6 ad7") == "ad"
}

test "a tie goes to the route with fewer links, and then to the earlier link" {
  expect route_over("ab2 bd2 ad4") == "ad"
  expect route_over("ab1 bd3 ac3 cd1") == "abd"
  expect route_over("bd3 ac3 ab1 cd1") == "acd"
}

test "parcels with no route are refused" {
  expect route_over("ab1 da1") fails Refusal { message: "parcels `brie` have no route from a to d" }
}
