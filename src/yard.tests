import ./network_file
import ./routes { Routes }
import ./samples { cheese }

test "lots join their lane by truck, and then in the order that they came" {
  network = network_file.parse("""
    limit 5
    depot a rate 60
    depot b rate 60
    truck a b at 10 travel 5 every 10 until 30
    parcels p a b at 0
    """)
  var lanes = Lanes.new(network, Routes.plan(network), [true, true])
  var yard = Yard.new([network.services[0]])
  expect yard.truck(0, each(0, 15, 40)) is none
  for number, departs in [u32(30), 20, 10, 20] {
    truck = yard.truck(0, departs) else panic("it's on the timetable")
    yard.add(truck, cheese(truck.arrives(), u32(number)))
  }

  var released = List<(Int, u32)>()
  for minute in [9, 20, 29, 30] {
    yard.release(minute, edit lanes)
    while not lanes.all[0].is_empty() {
      released.push((minute, lanes.all[0].front().first))
      lanes.all[0].drop_front()
    }
  }

  expect released == [(20, 2), (20, 1), (20, 3), (30, 0)] and yard.is_empty()
}
