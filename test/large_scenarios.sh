#!/bin/sh
# Each of these takes a few seconds. If time grew as the square of the size, it would take minutes.
set -eu

# Plays the sample's network with the lines in $3, and those that the awk code $4 prints for each
# i below $2.
play() {
  grep -v '^propose' "$(dirname "$0")/../scenarios/offices.txt" > scenario
  printf '%b\n' "$3" >> scenario
  awk "BEGIN { for (i = 0; i < $2; i++) { $4 } }" >> scenario
  timeout 30 "$PROGRAM" scenario --samples 1 > report || { echo "failed or too slow: $1" >&2; code=1; }
}

code=0
propose='print "propose " i "s vera x"'
crash='print "down coordinator from " i ".5s until " i ".6s"'
blink='print "down tokyo from " i ".5s until " i ".6s"'
stuck='down tokyo from 0s\ndown oregon from 0s\ndown mumbai from 0s\npatience 200000s'

play 'a crash after each proposal' 50000 '' "$propose; $crash"
play "a voter's outage after each proposal" 50000 '' "$propose; $blink"
play 'a slot with many rounds' 200000 "$stuck\ntimeout 1s\npropose 0s vera x" "$crash"
play 'proposals that all collide' 10000 '' 'print "propose 0s vera x\npropose 0s taro y"'
play 'urgent proposals that all collide' 10000 'quorums fast 5 classic 3' \
  'print "propose 0s vera x\nurgent 0s dara y"'
grep -q 'is urgent, so it goes first' report || { echo 'urgency never mattered' >&2; code=1; }
play 'many clients in one office' 300 '' 'print "client c" i " tokyo"'

# One client soon asks too seldom to open many rounds, so here a new one joins every ten minutes.
silent='down virginia from 0s\ndown dublin from 0s'
join='if (i % 600 == 0) print "client c" i " tokyo\npropose " i "s c" i " x"'
play 'a slot with many rounds, for many clients' 200000 "$stuck\n$silent\ntimeout 1s" "$join; $crash"
grep -q 'opens classic round 100000,' report || { echo 'too few rounds' >&2; code=1; }
exit $code
