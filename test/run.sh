#!/bin/sh
# Tests the output and exit codes of the built program, $PROGRAM. It runs in an empty folder.
set -eu

printf 'home: A\naway: B\n46 Restart.\n45+1 Chance.\n' | "$PROGRAM" > out
printf "A v B\n\n  45+1'  0-0  Chance.\n    46'  0-0  Restart.\n\nSummary: A 0-0 B (half-time 0-0)\n" | diff - out
