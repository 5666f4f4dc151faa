#!/bin/sh
# Plays a small story through the built program, $PROGRAM, with commands that no keyboard would send.
set -eu

echo 'on "say [what]" { say size(what) }' > story
printf 'say \377\nsay ' > moves
head -c 2000000 /dev/zero | tr '\0' x | fold -w 3 | tr '\n' ' ' >> moves
"$PROGRAM" story moves > out
[ "$(grep -a '^[0-9]' out | tr '\n' ' ')" = "1 2666666 " ]
