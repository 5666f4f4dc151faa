#!/bin/sh
# A story that a program wrote, with 200,000 of something, loads in about a second.
set -eu

# Loads a story of the first text, the second for each number in place of @, and then the third.
load() {
  { echo "$1"; seq 200000 | sed "s/.*/$(echo "$2" | tr @ '&')/"; echo "$3"; } > story
  timeout 20 "$PROGRAM" story /dev/null > /dev/null || { echo "this didn't load: $2"; exit 1; }
}

load 'on start {' 'var room@ = { name: "room" }' '}'
