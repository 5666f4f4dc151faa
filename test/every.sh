#!/bin/sh
# In a world of a million small things, a call of `every` takes under a second.
set -eu

# The things are shuffled and then chained, so they're met in no useful order, one at a time.
cat > story <<'STORY'
var head = nothing
on start {
  var all = []
  for n in 1 to 1000000 {
    var place = random(n)
    push(all, 0)
    all[n] = all[place]
    all[place] = { name: "candle {n}", fuel: n }
  }
  for it in all { it.next = head head = it }
}
on "count" { say size(every("fuel")) }
on "check" { var n = 0 for it in every("fuel") { if it.fuel == n + 1 { n += 1 } } say n }
STORY

answers() { timeout 100 "$PROGRAM" story | grep '^[^>]' | uniq | tr '\n' ' '; }

started=$(date +%s)
[ "$(yes count | head -n 15 | answers)" = "1000000 " ]
seconds=$(($(date +%s) - started))
[ "$seconds" -le 15 ] || { echo "15 calls took $seconds s"; exit 1; }

[ "$(printf 'check\n/save a\n/restore a\ncheck\n' | answers)" = "1000000 Saved. Restored. 1000000 " ]
