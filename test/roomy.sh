#!/bin/sh
# On a roomy airport of 400 stands, the report asks for a larger margin. This gives it a kilometer.
set -eu

for degrees in 0.37 1.9 358.21 3.333 356.05 12.5 349.99; do "$PROGRAM" heading $degrees; done |
  awk -v apart=11000 -f "$(dirname "$0")/large_airport.awk" > roomy.json

# The limit is in seconds of processor time for each command, so a busy machine doesn't use it up.
ulimit -t 30
"$PROGRAM" report roomy.json > report
grep -q 'A larger --margin looks further' report

"$PROGRAM" report roomy.json --margin 5000 > enough
grep -q 'Allowed: ' enough
"$PROGRAM" report roomy.json --margin 100000 > generous
cmp enough generous
