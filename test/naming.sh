#!/bin/sh
# Making or renaming things that aren't in reach doesn't slow the commands that come after.
set -eu

# Plays 3,000 `rub 7`s and then the commands $2, with $1 in the story. The last answers must be $3.
# This takes under a second. To index the stones again for each command takes over half a minute.
play() {
  cat > story <<STORY
var stones = []
on start { for n in 1 to 100000 { push(stones, { name: "stone {n}" }) } }
on reach { return stones }
on "rub <it>" { say it }
$1
STORY
  { yes "rub 7" | head -n 3000; printf "$2"; } > moves
  timeout 12 "$PROGRAM" story moves > out || { echo "this was too slow: $1"; exit 1; }
  [ "$(grep -c '^stone 7$' out)" = 3000 ]
  [ "$(grep '^[^>]' out | tail -n +3001 | tr '\n' ' ')" = "$3" ]
}

no="I don't understand that. "
zeros=$(for field in a b c d e f g h i j k l m n o p; do printf ', %s: 0' $field; done)
play "on turn { var rat = { name: \"rat\"$zeros } }" 'rub rat\n' "$no"
play 'on turn { var rat = {} rat.name = "rat" rat.words = "vermin" }' 'rub vermin\n' "$no"
play 'thing rat { name: "rat" }
      var turns = 0
      on turn { turns += 1 if turns <= 3000 { rat.name = "rat r{turns}" } }
      on "call" { push(stones, rat) }' \
  'rub rat\ncall\nrub r3000\nrub r2999\n' "${no}rat r3000 $no"
