// Which trucks parcels take on timetable routes, and what happens when those are full.
import server/scenarios
import ../main { expect_output, expect_refusal, expect_report }

const dairy = """
  limit 90
  routes timetable
  depot dairy rate 60 unchilled group west
  depot hub rate 60 group middle
  depot city rate 60 group east
  truck dairy city at 7:00 travel 2:00
  truck dairy hub at 6:00 travel 1:00 every 30 until 12:00
  truck hub city at 6:00 travel 1:30 every 30 until 12:00
  parcels milk dairy city at 6:45 every 2:00 until 12:45

  """

test "on timetable routes, parcels take the shuttle once the direct truck has gone" with scenarios {
  expected = """
    parcel,from,to,status,depot,minute,warm_minutes,flagged
    milk/1,dairy,city,delivered,city,541,16,no
    milk/2,dairy,city,delivered,city,721,17,no
    milk/3,dairy,city,stranded,dairy,810,165,yes
    milk/4,dairy,city,stranded,dairy,810,45,no

    """
  expect_output("parcels", dairy, expected)
}

test "on fixed routes, parcels keep to the direct link, and a transfer changes nothing"
    with scenarios {
  file = dairy.replace("timetable", "fixed").replace("hub rate 60", "hub rate 60 transfer 10")
  expected = """
    parcel,from,to,status,depot,minute,warm_minutes,flagged
    milk/1,dairy,city,delivered,city,541,16,no
    milk/2,dairy,city,stranded,dairy,810,285,yes
    milk/3,dairy,city,stranded,dairy,810,165,yes
    milk/4,dairy,city,stranded,dairy,810,45,no

    """
  expect_output("parcels", file, expected)
}

test "tied journeys go by fewest trucks, then earliest truck and then first in the file"
    with scenarios {
  file = """
    limit 30
    routes timetable
    depot a rate 60
    depot b rate 60
    depot c rate 60
    truck a b at 5 travel 10
    truck b c at 20 travel 30
    truck a c at 10 travel 60
    truck a c at 30 travel 20
    truck a c at 25 travel 25 unchilled
    truck a c at 25 travel 25
    parcels p a c at 0
    parcels q a c at 25
    parcels r c c at 0
    """
  expected = """
    parcel,depot,arrived,sorted,status,minute,warm_minutes
    p,a,0,1,departed,25,1
    p,c,50,51,delivered,51,27
    q,a,25,26,departed,30,1
    q,c,50,52,delivered,52,3
    r,c,0,1,delivered,1,1

    """
  expect_output("history", file, expected)
}

test "a parcel that misses its connection may go back, and one that's early needn't wait"
    with scenarios {
  file = """
    limit 20
    depot a rate 600 group one
    depot b rate 12 group two
    depot c rate 60 group three
    depot d rate 60 transfer 0:30 group two
    depot e rate 60 group one
    truck a d at 5 travel 5
    truck e d at 5 travel 5
    truck d c at 15 travel 5 every 60 until 75
    truck a b at 10 travel 10
    truck b c at 24 travel 1
    truck b c at 25 travel 10
    truck b a at 30 travel 10
    truck a c at 60 travel 10
    parcels p a c at 0 count 2
    parcels q e c at 0
    routes timetable
    """
  expected = """
    parcel,depot,arrived,sorted,status,minute,warm_minutes
    p/1,a,0,1,departed,10,1
    p/1,b,20,25,departed,25,6
    p/1,c,35,36,delivered,36,7
    p/2,a,0,1,departed,10,1
    p/2,b,20,30,departed,30,11
    p/2,a,40,41,departed,60,12
    p/2,c,70,71,delivered,71,13
    q,e,0,1,departed,5,1
    q,d,10,11,departed,15,2
    q,c,20,21,delivered,21,3

    """
  expect_output("history", file, expected)
}

const full_trucks = """
  limit 60
  routes timetable
  depot a rate 600 unchilled group one
  depot b rate 600 group two
  depot c rate 600 group three
  truck a b at 10 travel 5 every 20 until 50 holds 1
  truck b c at 20 travel 30 every 20 until 60
  truck a c at 20 travel 20 holds 1
  truck a c at 20 travel 15 holds 1
  parcels p a c at 0 count 5
  parcels q a b at 2 count 2
  """

test "a parcel that's left behind chooses again" with scenarios {
  expected = """
    parcel,depot,arrived,sorted,status,minute,warm_minutes
    p/1,a,0,1,departed,20,20
    p/1,c,35,36,delivered,36,21
    p/2,a,0,1,departed,20,20
    p/2,c,40,41,delivered,41,21
    p/3,a,0,1,departed,30,30
    p/3,b,35,36,departed,40,31
    p/3,c,70,71,delivered,71,32
    p/4,a,0,1,departed,50,50
    p/4,b,55,56,departed,60,51
    p/4,c,90,91,delivered,91,52
    p/5,a,0,1,stranded,90,90
    q/1,a,2,3,departed,10,8
    q/1,b,15,16,delivered,16,9
    q/2,a,2,3,stranded,90,88

    """
  expect_output("history", full_trucks, expected)
}

test "the report counts each first choice that was full" with scenarios {
  expected = """
    Parcels: 7 (5 delivered, 2 stranded)
    Flagged: 2 (warm for more than 60 minutes)
    Warm minutes: 313 (44.7 for each parcel)

    Warmest parcels
      parcel  warm minutes  flagged  from  to  status
      p/5               90  yes      a     c   stranded at a
      q/2               88  yes      a     b   stranded at a

    Where parcels were warm
      place  warm minutes
      a               306
      c                 4

    Left behind by full trucks
      link    parcels
      a -> c        4
      a -> b        1

    Promise traffic
      thread  depots  trucks to others  messages  promise only
      1            3                 0         0             0

    Links that held threads back: none

    """
  expect_report(full_trucks, 2, expected)
}

test "timetable routes have their own refusals, and the usual ones" with scenarios {
  start = "limit 30\nroutes timetable\n"
  pair = start + "depot a rate 60\ndepot b rate 60\nparcels p a b at 0\n"
  expect_refusal(start + "depot a rate 60 transfer 0", "line 3: `transfer` needs at least a minute")
  expect_refusal(
    pair + "truck a b at 0 travel 5 every 1 until 10000000",
    "there are too many trucks: timetable routes allow 10000000, counting repeats",
  )
  expect_refusal(pair, "parcels `p` have no route from a to b")
  expect_refusal(pair + "truck a a at 0 travel 0", "the loop a -> a has no travel time")
}
