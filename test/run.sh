#!/bin/sh
# Runs the built program, $PROGRAM, on the sample scenario, and on README.md's first one.
set -eu
sample="$(dirname "$0")/../scenarios/offices.txt"

"$PROGRAM" "$sample" > report
grep -q '^Slot 0: #1 wins in the fast round$' report
grep -q '^Slot 1: #. wins in classic round 1$' report
grep -q '^  0.05  .* fast by ' report
grep -q '^  20  .* leader by ' report

# README.md shows these lines.
"$PROGRAM" "$(dirname "$0")/../scenarios/coasts.txt" > report
grep -q '^Slot 0: #1 wins in classic round 1$' report
grep -q '^  At 120.0ms the coordinator picks #1, going by these reports:$' report
grep -q '^  5  .* fast by 2.2ms$' report
grep -q '^  10  .* leader by 16.2ms$' report

code=0
{ cat "$sample"; echo 'quorums fast 3 classic 3'; } | "$PROGRAM" > report 2> errors || code=$?
test "$code" = 1
test ! -s report
grep -q 'might share no voter' errors

# A report that can't be written mustn't look like a success.
if [ -c /dev/full ]; then
  code=0
  "$PROGRAM" "$sample" --samples 1 > /dev/full 2> errors || code=$?
  test "$code" = 3
  grep -q 'the report is incomplete' errors
fi
