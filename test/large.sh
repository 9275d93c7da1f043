#!/bin/sh
# Runs 60,000 entries, far more than any match has, through $PROGRAM. It has 40,000 goals, which
# are typed out of order, and every other one is canceled.
set -eu

grep -E '^(home|away|starting|bench):' "$(dirname "$0")/../examples/derby.txt" > in
awk 'BEGIN {
  for (i = 0; i < 40000; i++) {
    minute = 80 - i % 80
    print minute " Tanaka finds Okafor, and {goal: M. Silva} makes it {score}."
    if (i % 2) print "FT {cancel " minute "#" (int(i / 80) + 1) "}"
  }
}' >> in

"$PROGRAM" in > out
grep -qxF 'Summary: Harbour Town 20000-0 Millbrook Rovers (half-time 11000-0)' out
test "$(grep -c 'was canceled at FT' out)" = 20000
