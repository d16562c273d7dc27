// A run ends with its last parcel, however long the trucks go on.
import server/scenarios
import ../main { expect_output, expect_plain_output }
import ../samples

test "trucks that run for good end with the last parcel, even after a lull" with scenarios {
  file = """
    limit 10
    depot a rate 60 unchilled
    depot b rate 60
    depot c rate 60
    truck a b at 0 travel 5 every 4 until 999999999 holds 1
    truck b c at 0 travel 5 every 1 until 999999999
    truck c b at 0 travel 5 every 1 until 999999999
    truck b a at 0 travel 5 every 1 until 999999999
    parcels p a c at 0 count 2
    parcels q c a at 1000
    """
  expected = """
    parcel,depot,arrived,sorted,status,minute,warm_minutes
    p/1,a,0,1,departed,4,4
    p/1,b,9,10,departed,10,5
    p/1,c,15,16,delivered,16,6
    p/2,a,0,2,departed,8,8
    p/2,b,13,14,departed,14,9
    p/2,c,19,20,delivered,20,10
    q,c,1000,1001,departed,1001,1
    q,b,1006,1007,departed,1007,2
    q,a,1012,1013,delivered,1013,3

    """
  expect_output("history", file, expected)
}

test "a stranded parcel waits for the last of the trucks that run for good" with scenarios {
  file = """
    limit 10
    depot a rate 60 group west
    depot b rate 60 group east unchilled
    depot c rate 60 group south
    truck a b at 0 travel 5 every 10 until 999999999
    truck b a at 0 travel 5 every 10 until 999999999
    truck b c at 20 travel 3 holds 1
    parcels p a c at 0 count 2
    parcels q b a at 5000
    """
  expected = """
    parcel,from,to,status,depot,minute,warm_minutes,flagged
    p/1,a,c,delivered,c,24,7,no
    p/2,a,c,stranded,b,999999995,999999982,yes
    q,b,a,delivered,a,5016,11,yes

    """
  expect_output("parcels", file, expected)
}

// A run that goes on through those trucks, on any of its threads, doesn't end in the time allowed.
test "trucks after the last parcel change nothing, and take no time" (seed: Int) with scenarios {
  for_good = samples.random_row_of_depots(seed, 999_999_999)
  short = samples.random_row_of_depots(seed, samples.long_enough)
  expect_plain_output(for_good, each("", "-j 1", "-j 6"), plain_file: short)
}
