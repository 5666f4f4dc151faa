#!/bin/sh
# A story that a program wrote, with 200,000 of something, loads in a second or two.
set -eu

# Loads a story of the first text, the second for each number in place of @, and then the third.
load() {
  { echo "$1"; seq 200000 | sed "s/.*/$(echo "$2" | tr @ '&')/"; echo "$3"; } > story
  timeout 20 "$PROGRAM" story /dev/null > /dev/null || { echo "this didn't load: $2"; exit 1; }
}

load 'on start {' 'var room@ = { name: "room" }' '}'
load 'var g = 1 on start {' 'var v@ = [1] if g { v@ = 1 g = 2 }' '}'
load 'fn f(a) { return a } on start {' 'var v@ = 0 v@ = f(1) while false {}' '}'
load 'var g = 1 on start { say "' '{g or @}' '" }'
load 'var g = 1 on start { if g == 0 {}' 'else if g == @ { say 1 }' '}'
load 'var g = false on start { say' 'g or' 'g }'
load 'var all = [' '{ name: "@" },' ']'
load '' 'thing t@ { name: "t @", next: t1, f@: 1 }' ''
load '' 'fn f@(a) { return f1(a) }' ''
load '' 'on "go w@" { say @ }' ''
