#!/bin/sh
# Runs an airport with outlines as detailed as a drawing program's through the built program.
set -eu
. "$(dirname "$0")/helpers.sh"

airport() {
  generate detailed_airport -v stands=200 -v types=20 -v aircraft_corners=300 \
    -v terminal_corners=30000 "$@"
}

airport > detailed.json
run_within 30 report detailed.json > report
grep -q 'S0 blocks .* on S1$' report
grep -q 'Allowed: ' report

# A perimeter fence, with no inside, keeps nothing off the stands that it's clear of.
airport -v fence_corners=30000 > fenced.json
run_within 30 report fenced.json > fenced_report
[ "$(grep -c ': any type$' fenced_report)" = 200 ]

# The tails are exactly 1,000 cm from it, so one more rules out every type, and draw says so.
sed 's/"clearance": 300/"clearance": 1001/' fenced.json > tight.json
run_within 30 draw tight.json S7 T0 S8 T19 > picture
[ "$(grep '^Warning' picture)" = "Warning: S7 can't take T0: too close to Fence
Warning: S8 can't take T19: too close to Fence" ]
