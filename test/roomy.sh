#!/bin/sh
# On a roomy airport of 400 stands, the report asks for a larger margin. This gives it a kilometer.
set -eu
. "$(dirname "$0")/helpers.sh"

odd_headings | generate large_airport -v apart=11000 > roomy.json

run_within 30 report roomy.json > report
grep -q 'A larger --margin looks further' report

run_within 30 report roomy.json --margin 5000 > enough
grep -q 'Allowed: ' enough
run_within 30 report roomy.json --margin 100000 > generous
cmp enough generous
