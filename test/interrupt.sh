#!/bin/sh
# A game that has to be interrupted has written its finished turns, and the command that hung.
set -eu

cat > story <<'STORY'
on start { say "Welcome." }
on "look" { say "A room." }
on "spin" { while true { } }
STORY

{ yes look | head -n 20000; echo spin; } > moves
timeout -s INT 2 "$PROGRAM" story moves > log || true
[ "$(grep -c '^A room' log)" = 20000 ] || { echo "only $(grep -c '^A room' log) were answered"; exit 1; }
[ "$(tail -n 1 log)" = "> spin" ]

# The same goes for any way to be slow, after any kind of line, however the game is stopped.
cat >> story <<'STORY'
var long = []
var is_turn_slow = false
fn fork(n) { if n > 0 { fork(n - 1) fork(n - 1) } }
on "fork" { fork(99) }
on "search" { for n in 1 to 3000000 { push(long, n) } while true { has(long, 0) } }
on "touch <it>" { }
on reach { while true { } }
on "wait" { is_turn_slow = true }
on turn { while is_turn_slow { } }
on "[a] [b] [c] [d] [e] [f] [g] [h] [i]" { pass }
on "trip" { say "Oof." say 1 / 0 }
STORY

# Plays `look` and the line $1, and then hangs on $2 until the signal $3.
stop() {
  printf 'look\n%s\n' "$1" > moves
  { "$PROGRAM" story moves 2> /dev/null || true; printf '\n> %s\n' "$2"; } > expected
  echo "$2" >> moves
  timeout -s "$3" 2 "$PROGRAM" story moves 2> /dev/null | cat > piped &
  timeout -s "$3" 2 "$PROGRAM" story < moves > filed 2> /dev/null || true
  wait
  cmp expected piped && cmp expected filed || { echo "text was lost at: $2"; exit 1; }
}

stop look spin KILL
stop "/save a" fork TERM
stop /undo search HUP
stop trip "touch it" INT
stop sing wait KILL
stop look "$(seq -s ' ' 200)" KILL

# Under this limit there's usually no room for a second thread, and on some machines none for a game.
if ulimit -d 100000 && "$PROGRAM" story /dev/null > /dev/null 2>&1; then stop look spin KILL; fi
