#!/bin/sh
# An airport takes about as long at any angle to the grid, whatever its long obstacles are like, and
# whether or not they're nearby. Three times as long is allowed, since timing is noisy.
set -eu
. "$(dirname "$0")/helpers.sh"

generate week -v types=4 | awk 'NR <= 1001' > plan.csv

# Takes a cosine, a sine and their denominator, and then the generator's options.
turned_airport() (
  cos=$1 sin=$2 denominator=$3
  shift 3
  echo "{\"cos\": \"$cos/$denominator\", \"sin\": \"$sin/$denominator\"}" |
    generate large_airport -v turn="$cos $sin $denominator" -v pieces=12 "$@"
)

# Takes the turn, the kind of roads and the command.
cost_when_turned() {
  turned_airport $1 -v types=4 -v roads="$2" -v road_gap=600 > airport.json
  cost $3
}

is_too_slow=false
for roads in straight open solid; do
  for command in "report airport.json" "table airport.json" "check airport.json plan.csv"; do
    square=$(cost_when_turned "5 0 5" $roads "$command")
    for turn in "4 3 5" "-20 21 29" "-24 -7 25"; do
      turned=$(cost_when_turned "$turn" $roads "$command")
      echo "${command%% *}, with $roads roads: $square ms, and turned by $turn, $turned ms"
      if exceeds "$turned" 3 "$square"; then is_too_slow=true; fi
    done
  done
done
if $is_too_slow; then exit 1; fi

# With all 40 types and the whole week, an airport at 37° to the grid still takes seconds.
turned_airport 4 3 5 -v roads=straight -v road_gap=5000 > slanted.json
generate week -v types=40 > week.csv

run_within 90 report slanted.json > report
grep -q 'Allowed: ' report

run_within 90 check slanted.json week.csv > answer || [ $? = 4 ]
grep -q '^Visits with a problem: .* of 10000$' answer
