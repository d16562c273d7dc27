# Writes a grid of depots, with hourly trucks between neighbors and single orders to random depots.
# The first half of the orders leave one corner, and the rest leave anywhere.
#
#   awk -v w=32 -v orders=2000000 -f grid.awk

# Every awk gives the same numbers from this, unlike from rand().
function below(n) {
  seed = (seed * 16807) % 2147483647
  return seed % n
}

function road(a, b) {
  print "truck d" a, "d" b, "at 0 travel 20 every 60 until 10000"
  print "truck d" b, "d" a, "at 0 travel 20 every 60 until 10000"
}

BEGIN {
  seed = 1
  n = w * w
  print "limit 45"
  for (i = 0; i < n; i++) print "depot d" i, "rate 60000"
  for (i = 0; i < n; i++) {
    if (i % w < w - 1) road(i, i + 1)
    if (i < n - w) road(i, i + w)
  }

  for (k = 0; k < orders; k++) {
    from = k < orders / 2 ? 0 : below(n)
    to = below(n)
    print "parcels o" k, "d" from, "d" to, "at", below(1440)
  }
}
