#!/bin/sh
# Remembering and undoing a move cost what the move did, even in a world of a million things.
set -eu

cat > story <<'STORY'
var stones = []
var count = 0
thing box { n: 0 }
on start { for n in 1 to 1000000 { push(stones, { name: "stone", n: n }) } }
on "touch" { stones[random(1000000)] = pop(stones) push(stones, { n: 0 }) stones[7].n += 1 }
on "hammer" { for n in 1 to 10000000 { box.n = n count = n stones[1] = n stones[2].n = n } }
on "fidget" { for n in 1 to 3000000 { box.m = [] push(box.m, n) box.m = nothing push(stones, pop(stones)) } }
on "knock" { count += 1 box.n += 1 stones[1] = count pass }
on "heave" { for n in 1 to 2000 { stones[n].n = [n] } }
on "sum" { var sum = 0 for stone in stones { sum += stone.n } say "{sum} {count} {box.n}" }
STORY

# Plays standard input, and prints the largest heap in KiB.
play() {
  timeout 60 "$PROGRAM" story --stats > out 2> stats
  sed -n 's/,//g; s/largest heap *\([0-9]*\) KiB/\1/p' stats
}

expect_as_new() { [ "$(tail -n 1 out)" = "500000500000 0 0" ]; }

# This takes under a second. To read the world for each move would take minutes.
{ yes "$(printf 'touch\ntouch\n/undo\n/undo')" | head -n 400000; echo sum; } | play > /dev/null
expect_as_new

# A word for each change would add over 70,000 KiB.
idle=$(play < /dev/null)
[ "$(printf 'hammer\nfidget\n/undo\n/undo\nsum\n' | play)" = "$idle" ]
expect_as_new
[ "$({ echo touch; yes knock | head -n 3000000; printf '/undo\nsum\n'; } | play)" = "$idle" ]
expect_as_new

# To keep all of these moves would take 400,000 KiB.
[ "$(yes heave | head -n 5000 | play)" -le $((idle + 50000)) ]

# Nor do commands that aren't understood keep what they've made and dropped, once there's a move.
cat > story <<'STORY'
var all = []
on start { for i in 1 to 100 { push(all, { n: i }) } }
on "go" { }
on "x" { all[1].n += 1 all[1] = { n: 0 } pass }
on "look" { say all[1].n }
STORY
idle=$(play < /dev/null)
largest=$({ echo go; yes x | head -n 2000000; printf '/undo\nlook\n'; } | play)
[ "$largest" = "$idle" ] || { echo "the heap grew from $idle KiB to $largest"; exit 1; }
[ "$(tail -n 1 out)" = 1 ]
