# Writes a network of regions, each with a hub and 24 towns. Every town hands in 1,200 parcels a day.
#
#   awk -v regions=8 -v days=7 -f country.awk
#
# With `-v orders=N`, it has that many single orders in place of the standing ones.

# Every awk gives the same numbers from this, unlike from rand().
function below(n) {
  seed = (seed * 16807) % 2147483647
  return seed % n
}

BEGIN {
  seed = 1
  towns = 24
  last_hand_in = days * 1440 - 1
  last_truck = last_hand_in + 1440
  print "limit 45"
  for (r = 0; r < regions; r++) {
    print "depot hub" r, "rate", 2500 + below(2000)
    for (t = 0; t < towns; t++) {
      town = "town" r "." t
      travel = 10 + below(40)
      print "depot", town, "rate", 200 + below(400), (below(6) ? "" : "unchilled")
      print "truck", town, "hub" r, "at", below(30), "travel", travel, "every 30 until", last_truck
      print "truck hub" r, town, "at", below(30), "travel", travel, "every 30 until", last_truck
    }
  }

  for (r = 0; r < regions; r++) {
    for (other = 0; other < regions; other++) {
      if (other == r) continue
      print "truck hub" r, "hub" other, "at", below(120), "travel", 120 + below(180),
        "every 120 until", last_truck, "holds 2000"
    }

    for (t = 0; t < towns && !orders; t++) {
      for (k = 0; k < 10; k++) {
        print "parcels p" r "." t "." k, "town" r "." t, "town" below(regions) "." below(towns),
          "at", below(240), "count 20 every 240 until", last_hand_in
      }
    }
  }

  for (k = 0; k < orders; k++) {
    from = "town" below(regions) "." below(towns)
    to = "town" below(regions) "." below(towns)
    print "parcels o" k, from, to, "at", below(days * 1440), "count", 1 + below(5)
  }
}
