#!/bin/sh
# Runs large networks on timetable routes.
set -e
country() {
  echo 'routes timetable'
  awk "$@" -f "$(dirname "$0")/country.awk"
}

# README.md's standing orders have to take under a minute.
country -v regions=40 -v days=14 > standing.txt
timeout 60 "$PROGRAM" report standing.txt | grep -q '^Parcels: 16128000 (16128000 delivered'

# With small trucks between the hubs, parcels are left behind and go other ways.
country -v regions=12 -v days=3 | sed 's/holds 2000/holds 150/' > crowded.txt
"$PROGRAM" report crowded.txt --threads 1 | sed '/^Promise traffic/,$d' > one.txt
grep -q '^Left behind by full trucks$' one.txt
for threads in 2 7 64; do
  "$PROGRAM" verify crowded.txt --threads $threads | grep -q 'matches .* in 1,036,800 histories'
  "$PROGRAM" report crowded.txt --threads $threads | sed '/^Promise traffic/,$d' | cmp - one.txt
done

# The far parcels all wait for one late truck, are left behind, and fill the shuttle from then on.
# Each near one then gets an earlier shuttle than all of those, which mustn't cost a step for each.
cat > overtaking.txt <<'END'
limit 5
routes timetable
depot a rate 600 group west
depot b rate 600 group east
depot c rate 600 group east
truck a b at 1 travel 1 every 1 until 2000000 holds 1
truck a c at 1000000 travel 1 holds 1
truck b c at 1000000 travel 5 every 1 until 2000002
parcels far a c at 0 count 500001
parcels near a b at 100000 every 1 until 599999
END
timeout 60 "$PROGRAM" report overtaking.txt > report.txt
grep -q '^Parcels: 1000001 (1000001 delivered' report.txt
grep -q '^  a -> c  *500000$' report.txt

# As many trucks as are allowed.
cat > most.txt <<'END'
limit 5
routes timetable
depot a rate 60
depot b rate 60
truck a b at 1 travel 5 every 1 until 10000000
parcels p a b at 9999999 count 2
END
"$PROGRAM" parcels most.txt > most.csv
grep -q '^p/1,a,b,delivered,b,10000006,2,no$' most.csv
grep -q '^p/2,a,b,stranded,a,10000005,2,no$' most.csv
