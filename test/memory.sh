#!/bin/sh
# A save or a restore that's short of memory says so, and the game goes on.
set -eu
. "$(dirname "$0")/helpers.sh"

# Like `answers`, under a limit in KiB, and with any message on standard error among them.
answers_under() { (ulimit -d "$1"; shift; play_commands "$@" 2>&1) | without_echoes; }

wrong() { echo "under a limit of $1, the answers were: $2"; exit 1; }

cat > story <<'STORY'
var all = []
on "build" { for n in 1 to 1000000 { push(all, { name: "link {n}", n: n }) } }
on "look" { say size(all) }
STORY
echo 'on "look" { say 1 }' > other

# What the runtime sets aside for itself depends on the machine.
if [ "$(answers_under 300000 story build look)" != "1000000 " ]; then
  echo "the game itself doesn't fit under the limit here" > "$SKIP_FILE"
  exit 0
fi

got=$(answers_under 300000 story build "/save a" look)
case $got in
  "Saved. 1000000 " | "The game couldn't be saved. 1000000 ") ;;
  *) wrong 300000 "$got" ;;
esac

[ "$(answers_under 1000000 story build "/save a")" = "Saved. " ]
got=$(answers_under 300000 story "/restore a" look)
case $got in
  "Restored. 1000000 " | "That save can't be read. 0 ") ;;
  *) wrong 300000 "$got" ;;
esac

got=$(answers_under 300000 other "/restore a" look)
[ "$got" = "That save is from another story. 1 " ] || wrong 300000 "$got"

# The runtime rounds a block of this file's size up, by more than a tenth.
echo 'var all = [] on "build" { for n in 1 to 2000000 { push(all, []) } } on "look" { say 1 }' > story
[ "$(answers_under unlimited story build "/save a")" = "Saved. " ]
for limit in $(seq 85000 1000 115000); do
  [ "$(answers_under "$limit" story look)" = "1 " ] || continue
  got=$(answers_under "$limit" story "/restore a" "/save b" "/restore a" look)
  case $got in
    *"That save can't be read. 1 ") ;;
    *) wrong "$limit" "$got" ;;
  esac
done

# It holds for any sort of world, under any limit at which that plays. There has to be one at
# which each works, and a failure has to leave the game, its moves and the earlier save alone.
sweep() {
  cat > story <<STORY
var all = []
var mark = 0
on "build" { $1 mark += 1 }
on "mark" { mark += 10 }
on "look" { say mark }
STORY
  [ "$(answers_under unlimited story build "/save whole" mark "/save earlier")" = "Saved. Saved. " ]
  for limit in $(seq 80000 7000 400000); do
    [ "$(answers_under "$limit" story build mark look)" = "11 " ] || continue
    cp earlier.sav a.sav
    saved=$(answers_under "$limit" story build "/save a" mark look)
    case $saved in
      "Saved. 11 ") cmp a.sav whole.sav ;;
      "The game couldn't be saved. 11 ") cmp a.sav earlier.sav ;;
      *) wrong "$limit" "$saved" ;;
    esac

    restored=""
    for first in look build; do
      got=$(answers_under "$limit" story $first mark "/restore whole" /undo look)
      case ${got#0 } in
        "Restored. There's nothing to undo. 1 ") restored="$restored$first" ;;
        "That save can't be read. Undone: mark "[01]" ") ;;
        *) wrong "$limit" "$got" ;;
      esac
    done

    if [ "$saved$restored" = "Saved. 11 lookbuild" ]; then return; fi
  done

  echo "no limit was enough for: $1"
  exit 1
}

sweep 'for n in 1 to 200000 { push(all, { name: "link {n}", n: n }) }'
sweep 'for n in 1 to 200000 { all = { next: all, n: n } } every("n")'
sweep 'for n in 1 to 400000 { push(all, []) }'
sweep 'for n in 1 to 2000000 { push(all, n * 1000000007) }'
sweep 'for n in 1 to 50000 { var it = {} it["key {n}"] = n it["or {n}"] = it push(all, it) }'
sweep 'var text = "0123456789" for n in 1 to 20 { text += text } all = {} all[text] = text + "!"'
