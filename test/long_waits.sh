#!/bin/sh
# Clients wait in vain in each of these, and the report still has to come within seconds.
set -eu
sample="$(cat "$(dirname "$0")/../scenarios/offices.txt")"

# Plays the scenario $2, in which $3 proposals should be given up.
play() {
  printf '%b\n' "$2" > scenario
  timeout 30 "$PROGRAM" scenario > report && test "$(grep -c '^  #.*gave up' report)" -eq "$3" \
    || { echo "failed or too slow: $1" >&2; code=1; }
}

code=0
office='voter a o\nvoter b o\nvoter c o\nclient ann o\ncoordinator o\ndelay o o 0.2ms'
proposals="$(awk 'BEGIN { for (i = 0; i < 1000; i++) print "propose " i "ms ann x" }')"

play 'a year with no coordinator' "$sample\npatience 31536000s\ndown coordinator from 0ms" 6
play 'an hour with no messages' "$sample\npatience 3600s\nloss 100%" 6
play 'one office with no quorum' "$office\ndown b from 0ms\ndown c from 0ms\n$proposals" 1000
exit $code
