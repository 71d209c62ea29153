#!/bin/sh
# Runs the built program, $PROGRAM, with the smallest allowance on the largest panel.
set -eu

# Most readings are within a few microns of this limit. No metal under it is clear.
code=0
"$PROGRAM" --columns 1000 --rows 1000 --limit 1.599 --allow 0.001 --truth > out || code=$?
test "$code" = 3
grep -q "^  0\.001 mm would add [0-9,]* thin, [0-9,]* clear, but isn't used" out
grep -q '^Truly under the limit: .* unmeasured$' out
