#!/bin/sh
# Runs a large, detailed airport with long roads, at 37° to the grid, through the built program.
set -eu

echo '{"cos": "4/5", "sin": "3/5"}' | awk -v turn="4 3 5" -v pieces=12 -v roads=straight \
  -v road_gap=5000 -f "$(dirname "$0")/large_airport.awk" > slanted.json
awk -v types=40 -f "$(dirname "$0")/week.awk" > week.csv

# The limit is in seconds of processor time for each command, so a busy machine doesn't use it up.
ulimit -t 90
"$PROGRAM" report slanted.json > report
grep -q 'Allowed: ' report

"$PROGRAM" check slanted.json week.csv > answer || [ $? = 4 ]
grep -q '^Visits with a problem: .* of 10000$' answer
