#!/bin/sh
# Runs large networks on real threads.
set -e
awk -v regions=12 -v days=3 -f "$(dirname "$0")/country.awk" > country.txt

for threads in 2 4 7 64 256; do
  "$PROGRAM" verify country.txt --threads $threads | grep -q 'matches .* in 1,036,800 histories'
done

"$PROGRAM" parcels country.txt --threads 1 > one.csv
"$PROGRAM" parcels country.txt --threads 4 > four.csv
cmp one.csv four.csv
awk -F, 'NR > 1 && ($7 > 45) != ($8 == "yes") { exit 1 }' four.csv

"$PROGRAM" report country.txt --threads 4 > report.txt
grep -q "^Flagged: $(grep -c ',yes$' four.csv) " report.txt
grep -q '^  hub[0-9]* -> hub' report.txt

# No thread sends more messages than trucks.
sed -n '/^Promise traffic/,/^$/p' report.txt |
  awk 'NR > 2 && NF == 5 { rows++; if ($4 > $3) bad = 1 } END { exit bad || rows != 4 }'

# With almost no room to promise ahead, these threads wait for each other thousands of times.
cat > lockstep.txt <<'END'
limit 5
depot a rate 600 group west
depot b rate 600 group east
truck a b at 0 travel 0 every 1 until 20000
truck b a at 0 travel 1 every 1 until 20000
parcels p a b at 0 every 1 until 19999
parcels q b a at 0 every 1 until 19999
END
"$PROGRAM" verify lockstep.txt | grep -q 'on 2 threads matches .* in 40,000 histories'

# Output that can't be written is an error.
if [ -w /dev/full ]; then
  status=0
  "$PROGRAM" parcels lockstep.txt > /dev/full 2> error.txt || status=$?
  [ $status = 3 ]
  grep -q 'the output is incomplete' error.txt
fi

# A reader that has had enough ends the program quietly.
{ "$PROGRAM" history country.txt 2> error.txt || echo $? > status.txt; } | head -1 > /dev/null
[ "$(cat status.txt error.txt)" = 141 ]

# A file of several pieces reads the same by name, redirected and piped, and a late mistake is found.
awk -v regions=4 -v days=2 -v orders=100000 -f "$(dirname "$0")/country.awk" > orders.txt
"$PROGRAM" parcels orders.txt --threads 4 > named.csv
"$PROGRAM" parcels - --threads 1 < orders.txt | cmp - named.csv
cat orders.txt | "$PROGRAM" parcels - | cmp - named.csv
"$PROGRAM" verify orders.txt --threads 4 | grep -q matches

# A comment sends each line to the general reader.
sed 's/$/ #/' orders.txt | "$PROGRAM" parcels - | cmp - named.csv
awk '$1 == "parcels" { for (i = 1; i <= $8; i++) print $2 ($8 > 1 ? "/" i : "") "," $3 "," $4 }' \
  orders.txt > expected.csv
sed 1d named.csv | cut -d, -f1-3 | cmp - expected.csv

echo 'parcels o7 town0.0 town1.1 at 0' >> orders.txt
status=0
"$PROGRAM" report orders.txt 2> error.txt || status=$?
[ $status = 2 ]
grep -q "line $(grep -c '' orders.txt): there are already parcels .o7." error.txt
