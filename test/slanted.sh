#!/bin/sh
# Runs a large, detailed airport with long roads, at 37° to the grid, through the built program.
set -eu
. "$(dirname "$0")/helpers.sh"

echo '{"cos": "4/5", "sin": "3/5"}' | generate large_airport -v turn="4 3 5" -v pieces=12 \
  -v roads=straight -v road_gap=5000 > slanted.json
generate week -v types=40 > week.csv

run_within 90 report slanted.json > report
grep -q 'Allowed: ' report

run_within 90 check slanted.json week.csv > answer || [ $? = 4 ]
grep -q '^Visits with a problem: .* of 10000$' answer
