#!/bin/sh
# Plays 20,000 proposals on a lossy network whose coordinator keeps crashing, and checks from the
# report alone that each proposal won exactly one slot.
set -eu
count=20000

grep -v '^propose' "$(dirname "$0")/../scenarios/offices.txt" > scenario
awk -v count=$count 'BEGIN {
  split("vera omar dara taro mira", clients)
  print "loss 5%"
  for (i = 0; i < count; i++) printf "propose %dms %s order %d\n", i * 60, clients[i % 5 + 1], i
  for (s = 0; s < 1200; s += 10) printf "down coordinator from %ds until %d.2s\n", s, s
}' >> scenario
"$PROGRAM" scenario > report

sed -n 's/^Slot [0-9]*: \(#[0-9]*\) wins.*/\1/p' report > winners
test "$(wc -l < winners)" -eq $count
test "$(sort -u winners | wc -l)" -eq $count
test "$(grep -c 'gave up' report)" -eq 0

# The run has to reach each kind of recovery.
grep -q 'could have won the fast round' report
grep -q 'in classic round 1. No other can have won' report
grep -q 'any value is safe' report
