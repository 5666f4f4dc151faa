#!/bin/sh
# Plays 100,000 turns in a generated world of 300,000 things, under several collection schedules.
set -eu
. "$(dirname "$0")/helpers.sh"

stories=$(dirname "$0")/../stories
sh "$stories/wander.sh" 100000 > moves

play() {
  "$PROGRAM" "$stories/warren.tale" moves --stats "$@" 2> stats
}

started=$(date +%s)
play > expected
seconds=$(($(date +%s) - started))
cat stats
[ "$(grep -c '^> ' expected)" = 100000 ]

# This is the checksum of what the first, untuned lantern printed.
[ "$(cksum < expected)" = "385604553 10503425" ]

# These bounds leave room for a slow, busy machine: the usual figures are 0.2 s and 150 us.
[ "$seconds" -le 30 ] || { echo "it took $seconds s"; exit 1; }
expect_median_pause stats 5000

# This nursery holds all that the game ever allocates.
play --nursery 262144 | cmp - expected
grep -q '^minor collections  0$' stats
grep -q '^major collections  0$' stats

play --nursery 1 --old 1 | cmp - expected
play --minor-every 3 --major-every 400000 | cmp - expected
play --nursery 16384 --check | cmp - expected
