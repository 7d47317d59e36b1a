#!/bin/sh
# Runs an airport larger than any real one through the built program: 400 stands in 8 rows at odd
# headings, 40 aircraft types of 43 corners each, and 400 obstacles, on map-grid coordinates.
set -eu
. "$(dirname "$0")/helpers.sh"

odd_headings > headings
generate large_airport < headings > large.json

"$PROGRAM" report large.json > report
"$PROGRAM" table large.json > table.csv

# The rules are far shorter than the conflicts that they stand for.
rules=$(grep -c ' blocks ' report)
conflicts=$(awk -F, 'NR > 1 && $3 != "" && $5 != "allowed"' table.csv | wc -l)
echo "$rules rules for $conflicts conflicts"
[ "$rules" -gt 0 ]
[ "$conflicts" -gt $((rules * 20)) ]

# No row's verdict disagrees with the distance that's shown, and the tightest spot is the table's.
awk -F, 'NR > 1 && ($5 == "allowed") != ($7 >= $6) { print "wrong verdict: " $0; exit 1 }' table.csv
least=$(awk -F, '$5 == "allowed" && (!n++ || $7 - $6 < least) { least = $7 - $6 }
  END { printf "%.1f", least }' table.csv)
grep -q "which leaves $least cm" report

generate week -v types=40 > week.csv

check_plan() {
  code=0
  run_within 60 check large.json "$1" --buffer 15 || code=$?
  [ "$code" = 4 ]
}

check_plan week.csv > answer
tail -n 1 answer
[ "$(tail -n 1 answer)" = "Visits with a problem: $(grep -c '^Line ' answer) of 10000" ]
[ "$(grep -c '^Line .* with no stand' answer)" = 1000 ]

# The first visit has no stand. On the last one that it's offered, it has no problem and causes none.
stand=$(awk 'NR == 2 && /could use/ { print $NF }' answer)
sed "2s/,,/,$stand,/" week.csv > moved.csv
check_plan moved.csv > moved_answer
[ "$(grep '^Line ' moved_answer)" = "$(grep '^Line ' answer | sed 1d)" ]

# Every other stand has its own clearance, which is more than any type's or obstacle's.
sed 's/"name": "S[0-9]*[13579]"/&, "clearance": 900/' large.json > unguided.json
"$PROGRAM" table unguided.json > unguided.csv
awk -F, 'NR > 1 && ($1 ~ /[13579]$/ || $3 ~ /[13579]$/) != ($6 == 900) {
  print "wrong distance required: " $0; exit 1 }' unguided.csv
grep -q ',too_close,900,8[0-9][0-9]\.' unguided.csv

# The rows for the rest of the stands stay as they were.
guided_rows() { awk -F, '$1 !~ /[13579]$/ && $3 !~ /[13579]$/' "$1"; }
[ "$(guided_rows unguided.csv)" = "$(guided_rows table.csv)" ]
