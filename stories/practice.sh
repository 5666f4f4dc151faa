#!/bin/sh
# Gives the program typical work, so that the compiler can lay its code out to suit. After a large
# change, take the counts again with: stet build --profile -- stories/practice.sh tmp/main
set -eu

program=$(realpath "$1")
stories=$(dirname "$0")
folder=$(mktemp -d)
trap 'rm -r "$folder"' EXIT

"$stories/wander.sh" 500000 | "$program" "$stories/warren.tale" > /dev/null
"$stories/manor.sh" story > "$folder/manor"
"$stories/manor.sh" 500000 | "$program" "$folder/manor" > /dev/null
"$program" "$stories/lighthouse.tale" "$stories/lighthouse.txt" > /dev/null

# Work that's left out can get slower, so this has what those games don't.
cat > "$folder/others" <<'STORY'
fn paths(n) { if n < 2 { return 1 } return paths(n - 1) + paths(n - 2) }
on start {
  say paths(29)
  var tally = {}
  var log = ""
  var queue = []
  for n in 1 to 3000 {
    tally["key {n % 900}"] = n
    log += "é{n}"
    push(queue, split("{number("{n}")} and {size(log)}"))
  }
  while size(queue) > 0 { remove(queue, queue[1]) }
  say size(fields(tally))
}

var row = []
on "grow" { for n in 1 to 20000 { push(row, { name: "stone {n}" }) } }
on "stir" { for n in 1 to 400 { row[random(size(row))] = row[n] } }
STORY
cd "$folder"
{ echo grow; yes stir | head -n 200; yes /undo | head -n 50; printf '/save a\n/restore a\n'; } |
  "$program" others > /dev/null

# Things have births only in a story that calls `every`, so that has one of its own.
cat > candles <<'STORY'
var shelf = []
on "light" { for n in 1 to 2000 { push(shelf, { name: "candle", fuel: n }) } }
on turn { for it in every("fuel") { it.fuel -= 1 } }
STORY
yes light | head -n 20 | "$program" candles > /dev/null
