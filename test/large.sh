#!/bin/sh
# Runs 60,000 entries, far more than any match has, through $PROGRAM. It has 40,000 goals, which
# are typed out of order, and every other one is canceled.
set -eu

grep -E '^(home|away|starting|bench):' "$(dirname "$0")/../examples/derby.txt" > in
awk 'BEGIN {
  for (i = 0; i < 40000; i++) {
    minute = 80 - i % 80
    print minute " Tanaka finds Okafor, and {goal: M. Silva} makes it {score}."
    if (i % 2) print "FT {cancel " minute "#" (int(i / 80) + 1) "}"
  }
}' >> in

"$PROGRAM" in > out
grep -qxF 'Summary: Harbour Town 20000-0 Millbrook Rovers (half-time 11000-0)' out
test "$(grep -c 'was canceled at FT' out)" = 20000

# Then as many again, with 20,000 cards and 20,000 substitutions, which are all changed. All but the
# last of each are then canceled, so nobody is sent off.
grep -E '^(home|away|starting|bench):' "$(dirname "$0")/../examples/derby.txt" > in
awk 'BEGIN {
  for (i = 0; i < 20000; i++) {
    minute = 80 - i % 80
    which = minute "#" (int(i / 80) + 1)
    print minute " {red: Novak} fouls Tanaka, and it is {sub: Park for Ashby}."
    print "FT {change " which " to yellow: Haddad} {change " which " to sub: de Jong for Okafor}"
    if (i < 19999) print "FT {cancel card " which "} {cancel sub " which "}"
  }
}' >> in

"$PROGRAM" in > out
test "$(grep -c 'Changed at FT' out)" = 40000
test "$(grep -c 'was canceled at FT' out)" = 39998
test "$(grep -c 'sent off' out)" = 0
test "$(sed -n '/^Cards$/,/^$/p; /^Substitutions$/,/^$/p' out)" = "Cards
     1'  Harbour Town      Omar Haddad (yellow)

Substitutions
     1'  Harbour Town      Luuk de Jong for Ben Okafor"

# The same file gives the same account when its marks use nicknames.
sed -e '/^starting:/s/Novak/& = Bull/; /^starting:/s/Ashby/& = Tank (c)/; /^bench:/s/de Jong/&=Ace/' \
  -e 's/: Novak}/: bull (Rovers)}/; s/for Ashby}/for Tank}/; s/: de Jong for/: Ace de Jong for/' \
  in > nicknamed
test "$(grep -c 'bull.*Tank' nicknamed)" = 20000
"$PROGRAM" nicknamed | cmp - out

# A substitution with 200,000 places to cut is refused without trying each one.
grep -E '^(home|away|starting|bench):' "$(dirname "$0")/../examples/derby.txt" > in
awk 'BEGIN { printf "60 {sub: Park"; for (i = 0; i < 200000; i++) printf " FOR"; print " Ashby}" }' >> in
code=0
"$PROGRAM" in > out 2> err || code=$?
test "$code" = 1
grep -q "FOR Ashby\" isn't on the team sheets" err
