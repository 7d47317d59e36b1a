#!/bin/sh
# However the stands are laid out, the report takes seconds with any margin.
set -eu
. "$(dirname "$0")/helpers.sh"

# On a roomy airport of 400 stands, the report asks for a larger margin. This gives it a kilometer.
odd_headings | generate large_airport -v apart=11000 > roomy.json
run_within 30 report roomy.json > report
grep -q 'A larger --margin looks further' report

run_within 30 report roomy.json --margin 5000 > enough
grep -q 'Allowed: ' enough
run_within 30 report roomy.json --margin 100000 > generous
cmp enough generous

headings 0.37 36.87 45 349.99 > headings
has_failed=false

# Takes a name, and then the generator's options. Both margins reach the tightest spot, so they give
# the same report.
check() {
  name=$1
  shift
  generate large_airport "$@" < headings > airport.json
  for margin in 2000000 100000000000; do
    if ! run_within 30 report airport.json --margin $margin > report_$margin; then
      echo "$name, with --margin $margin: failed"
      has_failed=true
      return
    fi
  done
  grep -q 'Allowed: ' report_2000000
  cmp report_2000000 report_100000000000
}

check "crowded stands"
check "roomy stands beside slanting roads" -v apart=11000 -v roads=solid -v road_gap=300000 -v turn="4 3 5"
check "stands that are 10 km apart" -v apart=1000000
check "far pairs of stands, on which every pairing conflicts" -v apart=1000000 -v together=2
! $has_failed
