import ./network { Times }

type Few = Int where 1 <= it <= 4

data Line { first: Few, interval: Few, count: Few, capacity: Few }

test "a dock agrees with a list of every truck" (lines: List<Line>, gaps: List<Few>) {
  var dock = Dock.new(), trucks = List<(Int, Int, Int)>()
  for number, Line { first, interval, count, capacity } in lines {
    departures = Times { first: u32(first - 1), interval: u32(interval), count: u32(count) }
    service = Service { link: 0, exit: number, departures, travel: 1, capacity, is_chilled: true }
    dock.add_service(Truck.first_of(service, 0))
    for i in 0..count { trucks.push((first - 1 + i * interval, number, capacity)) }
  }

  trucks.sort()
  var sorted = 1
  for gap in gaps {
    sorted += max(gap - 2, 0)
    found = trucks.find_where(((departs, _, room)) => departs >= sorted and room > 0)
    expect dock.find_truck(sorted) == (found is not none)
    at = found else continue
    expect (Int(dock.truck.departs), Int(dock.truck.exit), Int(dock.room)) == trucks[at]
    dock.fill(1)
    trucks[at].2 -= 1
  }
}
