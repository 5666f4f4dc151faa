#!/bin/sh
# Prints a transcript for warren.tale, with as many turns as the first argument says.
set -eu

awk -v turns="$1" 'BEGIN {
  count = split("n,s,e,w,n,s,e,w,go north,go south,go east,go west,look,map,i,sleep,score," \
    "take trinket,take the key,pick up a tin bell,examine ring,drop trinket,offer trinket," \
    "offer the gold coin,chalk i was here,journal", commands, ",")
  state = 1
  for (turn = 0; turn < turns; turn++) {
    state = state * 16807 % 2147483647
    print commands[1 + state % count]
  }
}'
