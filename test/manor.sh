#!/bin/sh
# Plays 500,000 commands in a story with 300 patterns and 2,000 named things.
set -eu

stories=$(dirname "$0")/../stories
sh "$stories/manor.sh" story > story
sh "$stories/manor.sh" 500000 > moves

# This is the checksum of what the first, untuned lantern printed.
expected="1846148233 41441605"
[ "$("$PROGRAM" story moves | cksum)" = "$expected" ]
