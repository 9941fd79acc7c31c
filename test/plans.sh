#!/bin/sh
# Plans the sample with rates, and some large scenarios. Each of those takes a few seconds.
set -eu
sample="$(dirname "$0")/../scenarios/traffic.txt"

# README.md shows these lines.
"$PROGRAM" "$sample" --plan > plan
grep -q '^Setups for 1,000 proposals at 0.5 per second, best first:$' plan
grep -q '^  fast in virginia, quorums 4 and 3, coordinated recovery  *0  154.0ms  192.4ms$' plan
grep -q '^  Quicker: fast by 6.7ms.$' plan
grep -q '^  1  .* leader by 0.2ms$' plan

# Plans for $2 offices, $3 voters and $4 clients at the rate $5. That should list $6 setups.
plan() {
  awk -v offices="$2" -v voters="$3" -v clients="$4" -v rate="$5" 'BEGIN {
    print "coordinator o0\njitter 3ms"
    for (i = 0; i < voters; i++) print "voter v" i " o" i % offices
    for (i = 0; i < clients; i++) print "client c" i " o" i % offices "\nrate c" i " " rate
    for (i = 0; i < offices; i++) for (j = 0; j < i; j++) print "delay o" i " o" j " " 30 + (i * j) % 50 "ms"
  }' > scenario
  timeout 60 "$PROGRAM" scenario --plan --survive 0 > plan \
    && test "$(grep -c -e '^  fast in ' -e '^  leader in ' plan)" -eq "$6" \
    || { echo "failed or too slow: $1" >&2; code=1; }
}

code=0
plan 'many offices' 50 5 5 0.2 350
plan 'many voters' 3 25 5 0.2 81
plan 'many clients at the highest rate' 3 5 30 100000 21
exit $code
