#!/bin/sh
# Runs the built program, $PROGRAM, on the largest panel that the scanner can reach.
set -eu

# Saves the report in `out`. The first argument is the exit code to expect, and the rest are options.
survey() {
  want_code=$1
  shift
  code=0
  "$PROGRAM" --columns 1000 --rows 1000 --truth "$@" > out || code=$?
  if [ "$code" != "$want_code" ]; then
    echo "$*: exited with $code, not $want_code" >&2
    exit 1
  fi
}

# With no limit, both maps are whole, and none of the million trusted readings is 0.03 mm out.
survey 0
test "$(grep -cE '^[ 0-9]{3}[0-9]  ' out)" = 2000
grep -q '^Spots: 9[0-9][0-9],[0-9]* trusted, .* 0 suspect$' out
grep -q '^Capture memory: .* 7\.[0-9]% of reading it whole$' out
grep -q '^  trusted  *0\.0[0-2][0-9] mm$' out

# With a limit just under the nominal no spot is clear, so the whole panel is one area.
survey 3 --limit 1.599 --explain 1000 1000
test "$(grep -cE '^  [0-9]+\. RE' out)" = 1
counts=$(sed -n 's/^  1\. REPAIR columns 1-1000, rows 1-1000: //p' out)
test "$(($(echo "$counts" | sed 's/, /+/g; s/[, a-z]//g')))" = 1000000
grep -q '^  limit  *[a-z]*, in area 1$' out

# Noise breaks this one into tens of thousands of areas. No metal under the limit is clear.
survey 3 --limit 1.55
grep -qE '^  [0-9]{5}\. RECHECK ' out
grep -q '^Truly under the limit: .* unmeasured$' out

# Most readings are within a few microns of this limit. Even with the smallest allowance, no metal
# under it is clear.
survey 3 --limit 1.599 --allow 0.001
grep -q "^  0\.001 mm would add [0-9,]* thin, [0-9,]* clear, but isn't used" out
grep -q '^Truly under the limit: .* unmeasured$' out
