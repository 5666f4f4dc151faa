#!/bin/sh
# A game that has to be interrupted has written its finished turns, and the command that hung.
set -eu

cat > story <<'STORY'
on start { say "Welcome." }
on "look" { say "A room." }
on "spin" { while true { } }
STORY

{ yes look | head -n 20000; echo spin; } > moves
timeout -s INT 2 "$PROGRAM" story moves > log || true
[ "$(grep -c '^A room' log)" = 20000 ] || { echo "only $(grep -c '^A room' log) were answered"; exit 1; }
[ "$(tail -n 1 log)" = "> spin" ]
