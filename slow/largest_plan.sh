#!/bin/sh
# Plans the most proposals at the lowest rate, which is the longest schedule. It takes about a minute.
# Run it as `PROGRAM=tmp/main slow/largest_plan.sh`.
set -eu

plan="$({ cat "$(dirname "$0")/../scenarios/offices.txt"; echo 'rate vera 0.001'; } \
  | timeout 300 "$PROGRAM" --plan --samples 100000)"
echo "$plan" | grep -q '^Setups for 100,000 proposals at 0.001 per second, best first:$'
test "$(echo "$plan" | grep -c ' in .* 0 .*ms .*ms$')" -eq 25
