#!/bin/sh
# Runs an airport larger than any real one through the built program: 400 stands in 8 rows at odd
# headings, 40 aircraft types of 43 corners each, and 400 obstacles, on map-grid coordinates.
set -eu

for degrees in 0.37 1.9 358.21 3.333 356.05 12.5 349.99; do "$PROGRAM" heading $degrees; done > headings

awk '
  function corner(x, y) { return sprintf("[%d, %d]", x, y) }

  # Half of an outline, in thousandths of the half span and of the length.
  function outline(half_span, length_cm,    n, half, i, right, left) {
    n = split("40 15 75 45 100 90 100 330 300 410 300 350 400 350 400 450 600 520 600 470 680 470 " \
      "680 550 980 650 1000 700 650 630 350 570 100 560 100 780 70 870 370 970 370 1000", half, " ")
    for (i = 1; i < n; i += 2) {
      right = right ", " corner(half[i] * half_span / 1000, -half[i + 1] * length_cm / 1000)
      left = ", " corner(-half[i] * half_span / 1000, -half[i + 1] * length_cm / 1000) left
    }
    return "[[0, 0]" right left "]"
  }

  { headings[NR - 1] = $0 }

  END {
    print "{\"aircraft\": ["
    for (i = 0; i < 40; i++) {
      printf "%s{\"name\": \"T%d\", \"clearance\": %d, \"outline\": %s}\n", i ? "," : "", i,
        i < 12 ? 450 : 750, outline(1200 + 70 * i, 2600 + 115 * i + i * 379 % 700)
    }
    print "], \"stands\": ["
    for (i = 0; i < 400; i++) {
      x[i] = 50000000 + i % 50 * 5800 + i * 131 % 900
      y[i] = 570000000 + int(i / 50) * 20000
      printf "%s{\"name\": \"S%d\", \"stop\": %s, \"heading\": %s}\n", i ? "," : "", i,
        corner(x[i], y[i]), headings[i % NR]
    }
    print "], \"obstacles\": ["
    for (i = 0; i < 400; i++) {
      printf "%s{\"name\": \"O%d\", \"clearance\": 300, \"outline\": [%s, %s, %s]}\n", i ? "," : "", i,
        corner(x[i] - 1500, y[i] - i % 9 * 200), corner(x[i] - 2500, y[i] + 900), corner(x[i] - 900, y[i] + 999)
    }
    print "]}"
  }
' headings > large.json

"$PROGRAM" report large.json > report
"$PROGRAM" table large.json > table.csv

# The rules are far shorter than the conflicts that they stand for.
rules=$(grep -c ' blocks ' report)
conflicts=$(awk -F, 'NR > 1 && $3 != "" && $5 != "allowed"' table.csv | wc -l)
echo "$rules rules for $conflicts conflicts"
[ "$rules" -gt 0 ]
[ "$conflicts" -gt $((rules * 20)) ]

# No row's verdict disagrees with the distance that's shown, and the tightest spot is the table's.
awk -F, 'NR > 1 && ($5 == "allowed") != ($7 >= $6) { print "wrong verdict: " $0; exit 1 }' table.csv
least=$(awk -F, '$5 == "allowed" && (!n++ || $7 - $6 < least) { least = $7 - $6 }
  END { printf "%.1f", least }' table.csv)
grep -q "which leaves $least cm" report

# A week of 10,000 visits, with a tenth unallocated. Each stand has 25 in turn, of any type.
awk '
  function clock(minute) {
    return sprintf("2027-03-%02d %02d:%02d", 1 + minute / 1440, minute % 1440 / 60, minute % 60)
  }

  function below(n) { seed = seed * 16807 % 2147483647; return seed % n }

  BEGIN {
    seed = 1
    print "flight,type,stand,on,off"
    for (i = 0; i < 10000; i++) {
      on = i % 25 * 400 + below(200)
      print "F" i ",T" below(40) "," (i % 10 ? "S" int(i / 25) : "") "," clock(on) "," clock(on + 45 + below(140))
    }
  }
' > week.csv

# The limit is in seconds of processor time, so a busy machine doesn't use it up.
check_plan() {
  code=0
  (ulimit -t 60 && "$PROGRAM" check large.json "$1" --buffer 15) || code=$?
  [ "$code" = 4 ]
}

check_plan week.csv > answer
tail -n 1 answer
[ "$(tail -n 1 answer)" = "Visits with a problem: $(grep -c '^Line ' answer) of 10000" ]
[ "$(grep -c '^Line .* with no stand' answer)" = 1000 ]

# The first visit has no stand. On the last one that it's offered, it has no problem and causes none.
stand=$(awk 'NR == 2 && /could use/ { print $NF }' answer)
sed "2s/,,/,$stand,/" week.csv > moved.csv
check_plan moved.csv > moved_answer
[ "$(grep '^Line ' moved_answer)" = "$(grep '^Line ' answer | sed 1d)" ]

# Every other stand has its own clearance, which is more than any type's or obstacle's.
sed 's/"name": "S[0-9]*[13579]"/&, "clearance": 900/' large.json > unguided.json
"$PROGRAM" table unguided.json > unguided.csv
awk -F, 'NR > 1 && ($1 ~ /[13579]$/ || $3 ~ /[13579]$/) != ($6 == 900) {
  print "wrong distance required: " $0; exit 1 }' unguided.csv
grep -q ',too_close,900,8[0-9][0-9]\.' unguided.csv

# The rows for the rest of the stands stay as they were.
guided_rows() { awk -F, '$1 !~ /[13579]$/ && $3 !~ /[13579]$/' "$1"; }
[ "$(guided_rows unguided.csv)" = "$(guided_rows table.csv)" ]
