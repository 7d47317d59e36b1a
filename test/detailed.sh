#!/bin/sh
# Runs an airport with outlines as detailed as a drawing program's through the built program.
set -eu

awk -v stands=200 -v types=20 -v aircraft_corners=300 -v terminal_corners=30000 \
  -f "$(dirname "$0")/detailed_airport.awk" > detailed.json

# The limit is in seconds of processor time, so a busy machine doesn't use it up.
(ulimit -t 30 && "$PROGRAM" report detailed.json > report) || {
  echo "the report failed, or took over 30 seconds of processor time"
  exit 1
}

grep -q 'S0 blocks .* on S1$' report
grep -q 'Allowed: ' report
