#!/bin/sh
# In a world of a million small things, a call of `every` takes under a second.
set -eu
. "$(dirname "$0")/helpers.sh"

# The things are shuffled and then chained, so they're met in no useful order, one at a time.
cat > story <<'STORY'
var head = nothing
on start {
  var all = []
  for n in 1 to 1000000 {
    var place = random(n)
    push(all, 0)
    all[n] = all[place]
    all[place] = { name: "candle {n}", fuel: n }
  }
  for it in all { it.next = head head = it }
}
on "count" { say size(every("fuel")) }
on "check" { var n = 0 for it in every("fuel") { if it.fuel == n + 1 { n += 1 } } say n }
STORY

started=$(date +%s)
[ "$(answers story $(yes count | head -n 15))" = "$(yes 1000000 | head -n 15 | tr '\n' ' ')" ]
seconds=$(($(date +%s) - started))
[ "$seconds" -le 15 ] || { echo "15 calls took $seconds s"; exit 1; }

[ "$(answers story check "/save a" "/restore a" check)" = "1000000 Saved. Restored. 1000000 " ]
