#!/bin/sh
# Checks what `history`, `parcels` and `report` print on real threads against the rules, at a size
# that fills many pages and shelves. `verify` can't, since its two runs share their depots' code.
set -e
here=$(dirname "$0")

audit() {
  "$PROGRAM" history "$1" --threads 4 > history.csv
  awk -f "$here/audit.awk" "$1" history.csv > endings.csv
  "$PROGRAM" parcels "$1" --threads 3 | sed 1d | cut -d, -f1,4- | cmp - endings.csv
  "$PROGRAM" history "$1" --threads 1 | cmp - history.csv

  "$PROGRAM" report "$1" --threads 4 > report.txt
  grep -q "^Parcels: $(grep -c '' endings.csv) (.*, $(grep -c ,stranded, endings.csv) stranded)" report.txt
  grep -q "^Flagged: $(grep -c ',yes$' endings.csv) " report.txt
  grep -q "^Warm minutes: $(awk -F, '{ sum += $5 } END { printf "%.0f", sum }' endings.csv) " report.txt
}

# Some trucks are unchilled, and some are so small that parcels queue for them or are stranded.
make_harder() {
  awk '$1 == "truck" && NR % 7 == 0 { sub(/ holds .*/, ""); $0 = $0 " holds " 9 + NR % 40 }
    $1 == "truck" && NR % 5 == 0 { $0 = $0 " unchilled" }
    { print }'
}

awk -v regions=5 -v days=1 -f "$here/country.awk" | make_harder > standing.txt
audit standing.txt
grep -q ,stranded, endings.csv

echo 'routes timetable' >> standing.txt
audit standing.txt
grep -q '^Left behind by full trucks$' report.txt

# Every third depot shares an earlier one's sorter, which is often in another region.
share_sorters() {
  awk '$1 == "depot" { names[n++] = $2; if (n % 3 == 0) { $3 = "shares"; $4 = names[n * 7919 % 1009 % (n - 1)] } }
    { print }'
}

share_sorters < standing.txt > shared.txt
audit shared.txt
"$PROGRAM" verify shared.txt --threads 7 | grep -q 'on 7 threads matches'
sed '/^routes/d' standing.txt | share_sorters > shared.txt
audit shared.txt
"$PROGRAM" verify shared.txt --threads 7 | grep -q 'on 7 threads matches'

awk -v regions=4 -v days=1 -v orders=40000 -f "$here/country.awk" | make_harder > single.txt
audit single.txt

# The audit itself notices a minute that's wrong.
awk -F, -v OFS=, 'NR == 1000 { $7++ } { print }' history.csv > wrong.csv
if awk -f "$here/audit.awk" single.txt wrong.csv > /dev/null 2> error.txt; then exit 1; fi
grep -q '^line 1000: it has been warm' error.txt
