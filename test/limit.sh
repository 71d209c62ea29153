#!/bin/sh
# Runs the built program, $PROGRAM, with a repair limit on the largest panel.
set -eu

# With a limit just under the nominal no spot is clear, so the whole panel is one area.
code=0
"$PROGRAM" --columns 1000 --rows 1000 --limit 1.599 --explain 1000 1000 --truth > out || code=$?
test "$code" = 3
test "$(grep -cE '^  [0-9]+\. RE' out)" = 1
counts=$(sed -n 's/^  1\. REPAIR columns 1-1000, rows 1-1000: //p' out)
test "$(($(echo "$counts" | sed 's/, /+/g; s/[, a-z]//g')))" = 1000000
grep -q '^  limit  *[a-z]*, in area 1$' out

# Noise breaks this one into tens of thousands of areas. No metal under the limit is clear.
code=0
"$PROGRAM" --columns 1000 --rows 1000 --limit 1.55 --truth > out || code=$?
test "$code" = 3
grep -qE '^  [0-9]{5}\. RECHECK ' out
grep -q '^Truly under the limit: .* unmeasured$' out
