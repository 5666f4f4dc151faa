#!/bin/sh
# A save or a restore that's short of memory says so, and the game goes on.
set -eu

# Plays a story under a limit in KiB, and prints its answers, or else how it ended.
answers() {
  limit=$1 story=$2
  shift 2
  (ulimit -d "$limit"; printf '%s\n' "$@" | "$PROGRAM" "$story" 2>&1 || echo "exit $?") |
    grep '^[^>]' | tr '\n' ' '
}

wrong() { echo "under a limit of $1, the answers were: $2"; exit 1; }

cat > story <<'STORY'
var all = []
on "build" { for n in 1 to 1000000 { push(all, { name: "link {n}", n: n }) } }
on "look" { say size(all) }
STORY
echo 'on "look" { say 1 }' > other

# What the runtime sets aside for itself depends on the machine.
if [ "$(answers 300000 story build look)" != "1000000 " ]; then
  echo "the game itself doesn't fit under the limit here" > "$SKIP_FILE"
  exit 0
fi

got=$(answers 300000 story build "/save a" look)
case $got in
  "Saved. 1000000 " | "The game couldn't be saved. 1000000 ") ;;
  *) wrong 300000 "$got" ;;
esac

[ "$(answers 1000000 story build "/save a")" = "Saved. " ]
got=$(answers 300000 story "/restore a" look)
case $got in
  "Restored. 1000000 " | "That save can't be read. 0 ") ;;
  *) wrong 300000 "$got" ;;
esac

got=$(answers 300000 other "/restore a" look)
[ "$got" = "That save is from another story. 1 " ] || wrong 300000 "$got"
