#!/bin/sh
# However the stands are laid out, the report takes seconds with any margin. Each of these margins
# reaches the tightest spot, so they all give the same report.
set -eu

for degrees in 0.37 36.87 45 349.99; do "$PROGRAM" heading $degrees; done > headings
has_failed=false

# Takes a name, and then the generator's options.
check() {
  name=$1
  shift
  awk "$@" -f "$(dirname "$0")/large_airport.awk" headings > airport.json
  for margin in 2000000 100000000000; do
    # The limit is in seconds of processor time, so a busy machine doesn't use it up.
    if ! (ulimit -t 30 && "$PROGRAM" report airport.json --margin $margin > report_$margin); then
      echo "$name, with --margin $margin: failed, or took over 30 seconds of processor time"
      has_failed=true
      return
    fi
  done
  grep -q 'Allowed: ' report_2000000
  cmp report_2000000 report_100000000000
}

check "crowded stands"
check "roomy stands beside slanting roads" -v apart=11000 -v roads=solid -v road_gap=300000 -v turn="4 3 5"
check "stands that are 10 km apart" -v apart=1000000
check "far pairs of stands, on which every pairing conflicts" -v apart=1000000 -v together=2
! $has_failed
