// Which trucks parcels take on fixed routes. timetable_routes.tests also compares the two kinds.
import server/scenarios
import ../main { expect_output }

test "a fixed route goes by its links' quickest trucks, and a parcel takes the first that leaves"
    with scenarios {
  file = """
    limit 30
    depot a rate 60
    depot b rate 60
    depot c rate 60
    depot d rate 60
    depot e rate 60
    truck a c at 20 travel 3
    truck a b at 5 travel 1
    truck b d at 10 travel 3
    truck c d at 30 travel 1
    truck d e at 40 travel 2
    truck a e at 50 travel 6
    truck a e at 8 travel 30 unchilled
    parcels p a d at 0
    parcels q a e at 0
    """
  expected = """
    parcel,depot,arrived,sorted,status,minute,warm_minutes
    p,a,0,1,departed,20,1
    p,c,23,24,departed,30,2
    p,d,31,32,delivered,32,3
    q,a,0,2,departed,8,2
    q,e,38,39,delivered,39,33

    """
  expect_output("history", file, expected)
}

test "a truck with no travel time is unloaded before its minute's hand-ins" with scenarios {
  file = """
    limit 5
    depot a rate 120 group west
    depot b rate 120 group east
    depot c rate 120 group west
    truck a b at 1 travel 0
    truck b c at 1 travel 0 every 1 until 3
    parcels late b c at 1  # One line\u{2028}parcels hidden b c at 0
    parcels p a c at 0 count 2
    parcels early b c at 0
    """
  expected = """
    parcel,depot,arrived,sorted,status,minute,warm_minutes
    late,b,1,3,departed,3,2
    late,c,3,4,delivered,4,3
    p/1,a,0,1,departed,1,1
    p/1,b,1,2,departed,2,2
    p/1,c,2,3,delivered,3,3
    p/2,a,0,1,departed,1,1
    p/2,b,1,2,departed,2,2
    p/2,c,2,3,delivered,3,3
    early,b,0,1,departed,1,1
    early,c,1,2,delivered,2,2

    """
  expect_output("history", file, expected)
}
