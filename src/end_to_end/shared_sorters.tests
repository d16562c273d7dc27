// Depots that share a sorter.
import server/scenarios { CommandResult, run_command }
import ../main { expect_output, expect_refusal, expect_report, with_tool }

test "depots that share a sorter have one queue" with scenarios {
  file = """
    limit 2
    depot hall rate 90 group leeds
    depot yard shares hall group leeds
    parcels milk yard yard at 0 count 2
    parcels fish hall hall at 0 count 2
    parcels eggs yard yard at 1
    parcels ham hall hall at 10
    """
  expected = """
    parcel,from,to,status,depot,minute,warm_minutes,flagged
    milk/1,yard,yard,delivered,yard,1,1,no
    milk/2,yard,yard,delivered,yard,2,2,no
    fish/1,hall,hall,delivered,hall,2,2,no
    fish/2,hall,hall,delivered,hall,3,3,yes
    eggs,yard,yard,delivered,yard,4,3,yes
    ham,hall,hall,delivered,hall,11,1,no

    """
  expect_output("parcels", file, expected)
}

test "a shared sorter takes trucks in the order that they left, and then hand-ins" with scenarios {
  file = """
    limit 4
    depot farm rate 600 group west
    depot hall rate 60 group leeds
    depot north shares hall group leeds
    depot south shares north group leeds
    truck farm hall at 10 travel 10
    truck farm south at 10 travel 10
    truck farm north at 5 travel 15
    parcels late south south at 20
    parcels later hall hall at 20
    parcels milk farm south at 0
    parcels fish farm hall at 0
    parcels eggs farm north at 0
    """
  expected = """
    parcel,depot,arrived,sorted,status,minute,warm_minutes
    late,south,20,24,delivered,24,4
    later,hall,20,25,delivered,25,5
    milk,farm,0,1,departed,10,1
    milk,south,20,23,delivered,23,4
    fish,farm,0,1,departed,10,1
    fish,hall,20,22,delivered,22,3
    eggs,farm,0,1,departed,5,1
    eggs,north,20,21,delivered,21,2

    """
  expect_output("history", file, expected)
}

test "a parcel that goes between a sorter's depots is sorted at both" with scenarios {
  file = """
    limit 10
    depot hall rate 30
    depot yard shares hall unchilled
    depot shop rate 60
    truck hall yard at 2 travel 0 every 2 until 20
    truck yard shop at 9 travel 5 every 10 until 19
    parcels milk hall shop at 0 count 3
    """
  expected = """
    parcel,depot,arrived,sorted,status,minute,warm_minutes
    milk/1,hall,0,2,departed,2,2
    milk/1,yard,2,8,departed,9,9
    milk/1,shop,14,15,delivered,15,10
    milk/2,hall,0,4,departed,4,4
    milk/2,yard,4,10,departed,19,19
    milk/2,shop,24,25,delivered,25,20
    milk/3,hall,0,6,departed,6,6
    milk/3,yard,6,12,departed,19,19
    milk/3,shop,24,26,delivered,26,21

    """
  expect_output("history", file, expected)
}

test "a depot's transfer defaults to its shared sorter's time for a parcel" with scenarios {
  file = """
    limit 30
    routes timetable
    depot farm rate 600 group west
    depot hall rate 12 transfer 30 group leeds
    depot yard shares hall group leeds
    depot shop rate 60 group east
    truck farm yard at 5 travel 5 every 20 until 25
    truck yard shop at 14 travel 5
    truck yard shop at 15 travel 10
    truck yard shop at 34 travel 5
    truck farm shop at 8 travel 20
    truck farm shop at 28 travel 20
    parcels milk farm shop at 0 every 20 until 20
    """
  expected = """
    parcel,depot,arrived,sorted,status,minute,warm_minutes
    milk/1,farm,0,1,departed,5,1
    milk/1,yard,10,15,departed,15,6
    milk/1,shop,25,26,delivered,26,7
    milk/2,farm,20,21,departed,28,1
    milk/2,shop,48,49,delivered,49,2

    """
  expect_output("history", file, expected)
}

test "the report puts warm minutes under the depot that a parcel came to" with scenarios {
  file = """
    limit 45
    depot hall rate 600
    depot yard shares hall
    parcels milk hall hall at 6:00 count 300
    parcels fish yard yard at 6:00 count 300
    """
  expected = """
    Parcels: 600 (600 delivered, 0 stranded)
    Flagged: 150 (warm for more than 45 minutes)
    Warm minutes: 18300 (30.5 for each parcel)

    Warmest parcels
      parcel    warm minutes  flagged  from  to    status
      fish/291            60  yes      yard  yard  delivered at 7:00
      fish/292            60  yes      yard  yard  delivered at 7:00

    Where parcels were warm
      place  warm minutes
      yard          13650
      hall           4650

    Promise traffic
      thread  depots  trucks to others  messages  promise only
      1            2                 0         0             0

    Links that held threads back: none

    """
  expect_report(file, 2, expected)
}

// The yard has a choice of links both in and out, and the hall doesn't.
test "one queue holds even if its depots are unlike, and name different groups" with scenarios {
  file = """
    limit 9
    routes {each("fixed", "timetable")}
    depot farm rate 600 group west
    depot hall rate 60 group north
    depot yard shares hall group south
    truck farm hall at 9 travel 1
    truck farm yard at 5 travel 5
    truck hall yard at 50 travel 9
    truck yard hall at 50 travel 9
    truck yard farm at 50 travel 1
    parcels milk farm hall at 0
    parcels eggs farm yard at 0
    """
  expected = """
    parcel,from,to,status,depot,minute,warm_minutes,flagged
    milk,farm,hall,delivered,hall,12,3,no
    eggs,farm,yard,delivered,yard,11,2,no

    """
  expect_output("parcels", file, expected)
}

test "a group whose depots all share other groups' sorters gets no thread" with scenarios {
  file = """
    \u{feff}# Saved on Windows
    limit 20
    depot farm rate 600 group west
    depot hall rate 60 group north
    depot yard shares hall group south
    depot shop rate 60
    truck farm yard at 5 travel 5 every 10 until 95
    truck yard shop at 0 travel 5 every 10 until 200
    parcels milk farm shop at 0 count 3 every 30 until 60

    """
  expected = "The run on 3 threads matches a single-threaded run, in 9 histories.\n"
  with_tool(() => {
    expect run_command("verify -", input: file.replace("\n", "\r\n"))
      == CommandResult { stdout: expected }
  })
}

test "a depot can only share an earlier one's sorter, and that gives no route" with scenarios {
  hall = "depot hall rate 600\n"
  expect_refusal(
    "limit 45\n{hall}depot yard rate 300 shares hall\n",
    "line 3: a depot has `rate` or `shares`, but not both",
  )
  expect_refusal(
    "limit 45\ndepot yard shares hall\n{hall}",
    "line 2: no earlier line has a depot `hall`",
  )
  expect_refusal(
    "limit 45\n{hall}depot shop rate 60\ndepot yard shares yard\n",
    "line 4: no earlier line has a depot `yard`",
  )
  expect_refusal(
    "limit 45\n{hall}depot yard shares hall\nparcels p hall yard at 0",
    "parcels `p` have no route from hall to yard",
  )
}

test "sharing a sorter gives parcels no route" with scenarios {
  expect_refusal(
    "limit 5\ndepot hall rate 60\ndepot yard shares hall\nparcels p hall yard at 0\n",
    "parcels `p` have no route from hall to yard",
  )
}
