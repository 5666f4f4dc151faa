#!/bin/sh
# The example in README.md runs as it's shown there.
set -eu

# Prints the fenced block that has this language.
block() { sed -n '/^```'"$1"'$/,/^```$/p' "$(dirname "$0")/../README.md" | grep -v '^```'; }

mkdir tmp
ln -s "$PROGRAM" tmp/lantern
block tale > shed.tale
block console > shown
sh -c "$(sed -n '1s/^\$ //p' shown)" > printed
tail -n +2 shown | diff - printed
