#!/bin/sh
# Saves and restores a million things in one chain, and meets files that a fake disk doesn't have.
set -eu
. "$(dirname "$0")/helpers.sh"

cat > story <<'STORY'
var head = nothing
on "forge" { for n in 1 to 1000000 { head = { name: "link {n}", n: n, next: head } } }
on "drop" { head = nothing }
on "sum" { var sum = 0 var link = head while link { sum += link.n link = link.next } say "{head} {sum}" }
STORY

# Each of these takes about a second.
[ "$(answers story "/save empty" forge "/save chain" drop "/save dropped")" = "Saved. Saved. Saved. " ]
[ "$(answers story "/restore chain" sum)" = "Restored. link 1000000 500000500000 " ]

# A save has no garbage and no remembered moves.
cmp empty.sav dropped.sav

mkfifo pipe.sav
ln -s /dev/zero endless.sav
cp empty.sav huge.sav
truncate -s 100G huge.sav
for name in pipe endless huge; do
  [ "$(answers story "/restore $name")" = "That save can't be read. " ]
done

[ "$(answers story "/save pipe")" = "The game couldn't be saved. " ]
rm pipe.sav endless.sav huge.sav
