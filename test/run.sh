#!/bin/sh
# Runs the built program, $PROGRAM, on the largest panel that the scanner can reach.
set -eu

"$PROGRAM" --columns 1000 --rows 1000 --truth > out
test "$(grep -cE '^[ 0-9]{3}[0-9]  ' out)" = 2000
grep -q '^Spots: 9[0-9][0-9],[0-9]* trusted, .* 0 suspect$' out
grep -q '^Capture memory: .* 7\.[0-9]% of reading it whole$' out

# None of the million trusted readings is 0.03 mm out.
grep -q '^  trusted  *0\.0[0-2][0-9] mm$' out

code=0
"$PROGRAM" --fault knock > out || code=$?
test "$code" = 1
grep -q 'FAILED: rows 5-8 are suspect$' out
