#!/bin/sh
# Two million orders take seconds, whatever the order of their lines.
set -e
awk -v w=32 -v orders=2000000 -f "$(dirname "$0")/grid.awk" > grid.txt
grep -v '^parcels' grid.txt > roads.txt
grep '^parcels' grid.txt > orders.txt

# Runs the orders on standard input, and prints how many seconds that took.
seconds() {
  cat roads.txt - > network.txt
  start=$(date +%s)
  timeout 120 "$PROGRAM" report network.txt > report.txt
  grep -q '^Parcels: 2000000 (2000000 delivered' report.txt
  echo $(($(date +%s) - start))
}

reversed=$(tac orders.txt | seconds)
as_given=$(seconds < orders.txt)
by_origin=$(LC_ALL=C sort -s -k3.2,3n orders.txt | seconds)
echo "reversed $reversed s, as given $as_given s, by origin $by_origin s"

# The other scripts run at the same time, so this leaves room for noise.
[ "$as_given" -le $((4 * reversed + 10)) ]
[ "$by_origin" -le $((4 * reversed + 10)) ]
