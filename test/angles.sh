#!/bin/sh
# An airport takes about as long at any angle to the grid, whatever its long obstacles are like, and
# whether or not they're nearby. Three times as long is allowed, since timing is noisy.
set -eu

here=$(dirname "$0")
awk -v types=4 -f "$here/week.awk" | awk 'NR <= 1001' > plan.csv

# Prints the milliseconds of processor time that a command takes, for an airport that's turned so.
cost() (
  set -- $1
  echo "{\"cos\": \"$1/$3\", \"sin\": \"$2/$3\"}" | awk -v turn="$*" -v types=4 -v pieces=12 \
    -v roads="$roads" -v road_gap=600 -f "$here/large_airport.awk" > airport.json
  (
    "$PROGRAM" $command > output || [ $? = 4 ]
    times > times
  )
  awk -F '[ms ]+' 'NR == 2 { printf "%d", 1000 * (60 * ($1 + $3) + $2 + $4) }' times
)

is_too_slow=false
for roads in straight open solid; do
  for command in "report airport.json" "table airport.json" "check airport.json plan.csv"; do
    square=$(cost "5 0 5")
    for turn in "4 3 5" "-20 21 29" "-24 -7 25"; do
      turned=$(cost "$turn")
      echo "${command%% *}, with $roads roads: $square ms, and turned by $turn, $turned ms"

      # The clock may lose two ticks of 10 ms.
      if [ "$turned" -gt $((3 * (square + 20))) ]; then is_too_slow=true; fi
    done
  done
done
! $is_too_slow
