#!/bin/sh
# Runs networks whose trucks go on for a billion minutes after the last parcel.
set -e
totals() {
  timeout 60 "$PROGRAM" report "$@" > report.txt
  sed '/^Promise traffic/,$d' report.txt
}

# These are README.md's standing orders.
awk -v regions=40 -v days=14 -f "$(dirname "$0")/country.awk" > usual.txt
sed '/^truck/s/until [0-9]*/until 999999999/' usual.txt > for_good.txt
totals usual.txt > expected.txt
grep -q '^Parcels: 16128000 (16128000 delivered' expected.txt
for threads in 1 4 64; do
  totals for_good.txt --threads $threads > found.txt
  cmp found.txt expected.txt
done

timeout 60 "$PROGRAM" verify for_good.txt --threads 4 | grep -q 'matches .* in 16,128,000 histories'
