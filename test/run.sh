#!/bin/sh
# Tests the output and exit codes of the built program, $PROGRAM. It runs in an empty folder.
set -eu
examples="$(dirname "$0")/../examples"

"$PROGRAM" "$examples/derby.txt" > out
diff "$examples/derby.out" out

"$PROGRAM" < "$examples/derby.txt" > out
diff "$examples/derby.out" out

# README.md's first block is a match, and its third is all that's printed for it.
readme_block() { awk -v n="$1" '/^```/ { fences++; next } fences == 2 * n - 1' "$examples/../README.md"; }
readme_block 1 > match.txt
"$PROGRAM" match.txt > out
readme_block 3 | diff - out

# Both teams have a Silva.
code=0
sed 's/Silva (Rovers)/Silva/' "$examples/derby.txt" | "$PROGRAM" > out 2> err || code=$?
test "$code" = 1
test ! -s out
echo 'commentary: line 13: "Silva" could be Marco Silva (Harbour Town 9) or Rui Silva (Millbrook Rovers 9)' |
  diff - err

# Output that can't be written isn't passed off as an account.
if [ -w /dev/full ]; then
  code=0
  "$PROGRAM" "$examples/derby.txt" > /dev/full 2> err || code=$?
  test "$code" = 3
  grep -q '^commentary: the output is incomplete: ' err
fi
