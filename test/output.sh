#!/bin/bash
# Runs the built program, $PROGRAM, with output that can be written and output that can't.
set -eu

lost="The program couldn't write its standard output."

# Runs the program with the arguments after the first two, which are its exit code and all that it
# should say on standard error. That goes through a pipe, which a limit on files doesn't reach.
ends_with() {
  local want_code=$1 want_error=$2 code=0 error
  shift 2
  { error=$("$PROGRAM" "$@" 2>&1 >&3) || code=$?; } 3>&1
  if [ "$code" != "$want_code" ] || [ "$error" != "$want_error" ]; then
    echo "$*: exited with $code and said '$error', not $want_code and '$want_error'" >&2
    exit 1
  fi
}

# A report that's saved whole keeps its own exit code.
ends_with 1 "" --fault knock > report
grep -q 'FAILED: rows 5-8 are suspect$' report

# A full disk, after a PASS, a REPAIR, a RECHECK and a failed check.
ends_with 101 "$lost" --limit 1.44 --zone 16 1 28 16 > /dev/full
ends_with 101 "$lost" --limit 1.44 > /dev/full
ends_with 101 "$lost" --limit 1.44 --zone 30 9 30 16 > /dev/full
ends_with 101 "$lost" --fault knock > /dev/full
ends_with 2 "skingauge: --zone needs --limit (see --help)" --zone 1 1 2 2 > /dev/full

# This file stops partway through the fourth of six REPAIR areas.
(trap '' XFSZ; ulimit -f 5; ends_with 101 "$lost" --columns 60 --limit 1.44 > report)

# Like ends_with, for a reader that stops after one line. It expects no message.
ends_after_head() {
  ends_with "$1" "" "${@:2}" | head -1 > first
  test "${PIPESTATUS[0]}" = 0
  grep -q '^Panel 1: ' first
}

# The first report fits in the pipe. The second doesn't, so it ends as SIGPIPE would end it, even if
# that signal is ignored.
ends_after_head 3 --columns 4 --rows 4 --limit 1.44
ends_after_head 141 --columns 600 --rows 600 --limit 1.44
(trap '' PIPE; ends_after_head 141 --columns 600 --rows 600 --limit 1.44)
