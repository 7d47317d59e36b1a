#!/bin/sh
# Tests the output and exit codes of the built program, $PROGRAM. It runs in an empty folder.
set -eu

# Runs a command, saves what it prints in the files out and err, and checks its exit code.
expect_exit() {
  expected_code=$1
  shift
  code=0
  "$@" > out 2> err || code=$?
  if [ "$code" != "$expected_code" ]; then
    echo "$*: expected exit code $expected_code, but got $code: $(cat err)"
    exit 1
  fi
}

expect_text() {
  grep -qF -- "$2" "$1" || { echo "expected '$2' in $1, but got: $(cat "$1")"; exit 1; }
}

example=$(dirname "$0")/../examples/pier.json
readme=$(dirname "$0")/../README.md

expect_exit 0 "$PROGRAM" report "$example"
diff "$(dirname "$0")/pier.report" out

# README.md shows that report as far as the end of its first picture.
sed '/└/q' out > shown
sed -n '/^Aircraft types/,/└/p' "$readme" | diff - shown

expect_exit 0 "$PROGRAM" draw "$example" A1 A388 A3 A388
[ "$(head -n 2 out)" = "Warning: A1 can't take A388: too close to Blast fence
A388 at A1 and A388 at A3" ]

# README.md shows this plan, and its whole answer.
plan=$(dirname "$0")/../examples/morning.csv
expect_exit 4 "$PROGRAM" check "$example" "$plan" --buffer 10
sed -n '/^flight,/,/^XA5,/p' "$readme" | diff - "$plan"
sed -n '/^Line 2:/,/^Visits with a problem/p' "$readme" | diff - out

expect_exit 2 "$PROGRAM" report missing
expect_text err 'no such file or folder'

echo '{"aircraft": []}' > incomplete.json
expect_exit 1 "$PROGRAM" report incomplete.json
expect_text err 'stands: is needed'

# A full disk mustn't pass for a short table.
if [ -w /dev/full ]; then
  for command in report table; do
    expect_exit 3 sh -c '"$0" "$1" "$2" > /dev/full' "$PROGRAM" $command "$example"
    expect_text err 'the output is incomplete'
  done
  expect_exit 3 sh -c '"$0" check "$1" "$2" > /dev/full' "$PROGRAM" "$example" "$plan"
fi

expect_exit 0 "$PROGRAM" --help
expect_text out usage
