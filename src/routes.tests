import ./network_file
import ./plain/network_file as plain_file
import ./plain/routes as plain_routes

// Each road is two depots and a travel time. Returns the depots that a parcel from a to d passes.
fn route_over(roads: Str) -> Text {
  var text = "limit 5\n"
  for name in ["a", "b", "c", "d"] { text.add("depot {name} rate 1\n") }
  for road in roads.words() {
    text.add("truck {road[..1]} {road[1..2]} at 0 travel {road[2..]}\n")
  }

  network = network_file.parse(text + "parcels other b b at 0\nparcels brie a d at 0")
  links = Routes.plan(network).links_between(network, 0, 3)
  "a" + links.map(link => network.depots[network.links[link].to].name).join("")
}

fn Routes.links_between(self, network: Network, origin: Size, destination: Size) -> List<Size> {
  (first_step, first_link) = @start(origin, destination)
  var links = List<Size>(), depot = origin
  while depot != destination {
    step = first_step + u32(links.size)
    expect @depth(step + 1) == @depth(step) + 1
    link = if links.is_empty() { first_link } else { @link_at(step, destination) }
    links.push(link)
    depot = network.links[link].to
  }

  links
}

test "the route with the least travel time is taken" {
  expect route_over("ad9 ab2 bc0 cd6") == "abcd"
  expect route_over("ad9 ab2 bc0 cd6 ad7") == "ad"
}

test "a tie goes to the route with fewer links, and then to the earlier link" {
  expect route_over("ab2 bd2 ad4") == "ad"
  expect route_over("ab1 bd3 ac3 cd1") == "abd"
  expect route_over("bd3 ac3 ab1 cd1") == "acd"
}

test "parcels with no route are refused" {
  expect route_over("ab1 da1") fails Refusal { message: "parcels `brie` have no route from a to d" }
}

type SmallDepot = Int where 0 <= it < 6

test "spurs and trunks give the plain version's routes, or its refusal" (
  roads: List<(SmallDepot, SmallDepot, Bool)>,
  orders: List<(SmallDepot, SmallDepot)>,
) {
  var text = "limit 5\n"
  for depot in 0..6 { text.add("depot d{depot} rate 1\n") }
  for (from, to, is_slow) in roads {
    text.add("truck d{from} d{to} at 0 travel {1 + Int(is_slow)}\n")
  }

  for i, (from, to) in orders { text.add("parcels p{i} d{from} d{to} at 0 count {i + 1}\n") }

  network = network_file.parse(text)
  plain_network = plain_file.parse(text)
  plain = plain_routes.Routes.plan(plain_network) catch refusal {
    expect Routes.plan(network) fails refusal
    return
  }

  routes = Routes.plan(network)
  expect routes.parcels_per_link == plain.parcels_per_link(plain_network)
  for i, (from, to) in orders {
    var links = List<Size>()
    plain.each_link(i, link => links.push(link))
    expect routes.links_between(network, from, to) == links
  }
}
