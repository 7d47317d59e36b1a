#!/bin/sh
# Whichever outlines make an airport file larger, the work grows about as fast as the file does.
# With 16 times as much, work that's quadratic would take 256 times as long, and 64 is allowed.
set -eu
. "$(dirname "$0")/helpers.sh"

# Takes a command, and then the airport's size.
cost_at_size() {
  generate detailed_airport -v stands="$2" -v types=4 -v aircraft_corners="$3" \
    -v terminal_corners="$4" -v fence_corners="${5:-0}" > airport.json
  cost "$1" airport.json
}

is_too_slow=false

# Takes two sizes, each as the stands, an aircraft's corners, the terminal's and any fence's.
check() {
  for command in report table; do
    small=$(cost_at_size $command $2)
    large=$(cost_at_size $command $3)
    echo "$command, with 16 times the $1: $small ms, and then $large ms"
    if exceeds "$large" 64 "$small"; then is_too_slow=true; fi
  done
}

check "corners of each aircraft" "40 400 0" "40 6400 0"
check "corners of the terminal" "40 0 6000" "40 0 96000"
check "corners of a perimeter fence" "40 0 0 6000" "40 0 0 96000"
check "stands, along a terminal that's as much longer" "50 100 2000" "800 100 32000"
! $is_too_slow
