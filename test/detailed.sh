#!/bin/sh
# Runs an airport with outlines as detailed as a drawing program's through the built program.
set -eu

awk -v stands=200 -v types=20 -v aircraft_corners=300 -v terminal_corners=30000 \
  -f "$(dirname "$0")/detailed_airport.awk" > detailed.json

# The limit is in seconds of processor time, so a busy machine doesn't use it up.
(ulimit -t 30 && "$PROGRAM" report detailed.json > report) || {
  echo "the report failed, or took over 30 seconds of processor time"
  exit 1
}

grep -q 'S0 blocks .* on S1$' report
grep -q 'Allowed: ' report

# A perimeter fence, with no inside, keeps nothing off the stands that it's clear of.
awk -v stands=200 -v types=20 -v aircraft_corners=300 -v terminal_corners=30000 \
  -v fence_corners=30000 -f "$(dirname "$0")/detailed_airport.awk" > fenced.json
(ulimit -t 30 && "$PROGRAM" report fenced.json > fenced_report)
[ "$(grep -c ': any type$' fenced_report)" = 200 ]

# The tails are exactly 1,000 cm from it, so one more rules out every type, and draw says so.
sed 's/"clearance": 300/"clearance": 1001/' fenced.json > tight.json
(ulimit -t 30 && "$PROGRAM" draw tight.json S7 T0 S8 T19 > picture)
[ "$(grep '^Warning' picture)" = "Warning: S7 can't take T0: too close to Fence
Warning: S8 can't take T19: too close to Fence" ]
