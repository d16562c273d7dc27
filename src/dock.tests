import ./network { Times }

type Few = Int where 1 <= it <= 4

data Line { first: Few, interval: Few, count: Few, capacity: Few }

test "a dock agrees with a list of every truck" (lines: List<Line>, gaps: List<Few>) {
  var services = List<Service>(), trucks = List<(Int, Int, Int)>()
  for number, Line { first, interval, count, capacity } in lines {
    departures = Times { first: u32(first - 1), interval: u32(interval), count: u32(count) }
    services.push(Service {
      link: 0,
      exit: number,
      departures,
      travel: 1,
      capacity,
      is_chilled: true,
    })

    for i in 0..count { trucks.push((first - 1 + i * interval, number, capacity)) }
  }

  var dock = Dock.new(0, proof_only(services))
  for lane, service in services { dock.add_service(Truck.first_of(service, lane)) }

  trucks.sort()
  var sorted = 1
  for gap in gaps {
    sorted += max(gap - 2, 0)
    found = trucks.find_where(((departs, _, room)) => departs >= sorted and room > 0)
    expect dock.find_truck(sorted) == (found is not none)
    at = found else continue
    expect (Int(dock.truck.departs), Int(dock.truck.exit), Int(dock.room)) == trucks[at]
    dock.fill(1)
    trucks[at].2 -= 1
  }
}
