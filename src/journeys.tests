import ./choices { ChoiceCursor }
import ./network_file

fn network_of(trucks: Str) -> Network {
  depots = ["a", "b", "c", "d"].map(name => "depot {name} rate 60\n").join("")
  network_file.parse("limit 5\n{depots}parcels p a c at 0\n{trucks}")
}

// The choices for c, each as its place among the `truck` lines and its time of departure.
fn choices_from(depot: Size, trucks: Str) -> List<(u32, u32)> {
  journeys = Journeys.plan(network_of(trucks))
  choices = journeys.choices_at(depot, 2) else return []
  var cursor = ChoiceCursor.new(), listed = List<(u32, u32)>()
  _ = choices.seek(edit cursor, position => {
    trip = journeys.departure(depot, position)
    listed.push((trip.service, trip.departs))
    false
  })

  listed
}

test "choices go by arrival, then trucks, then departure and then the file" {
  trucks = """
    truck a b at 25 travel 1
    truck a c at 25 travel 30
    truck a c at 25 travel 25
    truck a c at 25 travel 25
    truck a c at 20 travel 30
    truck b c at 40 travel 10
    """
  expect choices_from(0, trucks) == [(4, 20), (2, 25), (3, 25), (0, 25), (1, 25)]
}

test "a truck that a later one beats is no choice, and nor is one that starts no journey" {
  trucks = """
    truck a c at 10 travel 60
    truck a b at 15 travel 1
    truck b c at 20 travel 30
    truck a c at 30 travel 20
    truck a b at 40 travel 1
    truck a a at 0 travel 1 every 1 until 50
    """
  expect choices_from(0, trucks) == [(3, 30)]
}

test "there are choices only where parcels can get to, and only their links are used" {
  trucks = """
    truck a b at 0 travel 5
    truck b c at 10 travel 5 every 10 until 20
    truck d c at 10 travel 5
    truck c b at 16 travel 1
    """
  expect choices_from(1, trucks) == [(1, 10), (1, 20)]
  expect choices_from(each(2, 3), trucks).is_empty()
  expect Journeys.plan(network_of(trucks)).is_used == [true, true, false, false]
}
