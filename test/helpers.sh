# What the other scripts share. It has no #!, so it isn't run as a test.
#
# They measure processor time, and not time on the clock, so that a busy machine doesn't fail them.

here=$(dirname "$0")

# Takes the name of one of the .awk generators, and then its options.
generate() (
  generator=$1
  shift
  awk "$@" -f "$here/$generator.awk"
)

headings() { for degrees in "$@"; do "$PROGRAM" heading "$degrees"; done; }

# These are nearly north, and their fractions are long.
odd_headings() { headings 0.37 1.9 358.21 3.333 356.05 12.5 349.99; }

# Takes a limit in seconds of processor time, and then the program's arguments.
run_within() (
  seconds=$1
  shift
  code=0
  (ulimit -t "$seconds" && "$PROGRAM" "$@") || code=$?
  if [ "$code" -gt 128 ]; then
    echo "$*: was killed, with a limit of $seconds seconds of processor time" >&2
  fi
  exit "$code"
)

# Takes the program's arguments, and prints the milliseconds of processor time that it takes.
cost() (
  "$PROGRAM" "$@" > output || [ "$1 $?" = "check 4" ] || exit 1
  times > times
  awk -F '[ms ]+' 'NR == 2 { printf "%d", 1000 * (60 * ($1 + $3) + $2 + $4) }' times
)

# Takes a cost, a factor and the cost to compare with. The clock may lose two ticks of 10 ms.
exceeds() { [ "$1" -gt $(($2 * ($3 + 20))) ]; }
