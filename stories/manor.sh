#!/bin/sh
# `manor.sh story` prints a story with 300 patterns and 2,000 named things, 40 of which are within
# reach at a time. `manor.sh COUNT` prints that many commands for it, of up to seven words. One in
# ten of them isn't understood.
set -eu

awk -v wanted="$1" '
function roll(sides) {
  state = state * 16807 % 2147483647
  return 1 + state % sides
}

function print_handlers(verb, number) {
  printf "on \"%s <it>\" { it.uses += 1 say \"You %s the {it}.\" }\n", verb, verb
  printf "on \"%s <it> with|using <tool>\" {\n  if it == tool { pass }\n  score += %d\n", verb, number
  printf "  say \"You %s the {it} with the {tool}. That makes {score}.\"\n}\n", verb
  printf "on \"%s <it> on|in|under <place>\" {\n", verb
  printf "  it.is_marked = not it.is_marked\n  say \"The {it} meets the {place}.\"\n}\n"
  printf "on \"%s at <it>\", \"please %s <it>\" { say describe(it) }\n", verb, verb
  printf "on \"%s <it> about [topic]\" { say \"The {it} knows nothing of {topic}.\" }\n", verb
}

function print_story(  room, at, id, list, number) {
  for (room = 0; room < 50; room++) {
    list = ""
    for (at = 1; at <= 40; at++) {
      id = room * 40 + at
      list = list "t" id ", "
      printf "thing t%d { name: \"%s %s\", words: \"%s\", uses: 0, text: \"It is lot %d.\" }\n",
        id, adjective[id], noun[id], extra[id], id
    }
    printf "thing r%d { name: \"Room %d\", things: [%s], onward: r%d }\n", room, room, list, (room + 1) % 50
  }
  print "var here = r0\nvar bag = []\nvar score = 0\nvar turns = 0"
  print "fn describe(it) { return \"{capital(it.name)}: {it.text} Used {it.uses} times.\" }"
  print "on start { say \"THE MANOR\" }\non reach { return here.things + bag }\non turn { turns += 1 }"
  print "on \"take <it>\", \"pick up <it>\" {\n  if remove(here.things, it) { push(bag, it) }"
  print "  say \"You have the {it}.\"\n}"
  print "on \"go on\", \"onward\" {\n  while size(bag) > 0 { push(here.things, pop(bag)) }"
  print "  here = here.onward\n  say \"{here}. Here: {join(here.things, \", \")}.\"\n}"
  print "on \"score\", \"full score\" { say \"{score} points in {turns} turns.\" }"
  for (number = 1; number <= verb_count; number++) print_handlers(verbs[number], number)
}

# Names a thing in one word up to `most`.
function phrase(id, most,  size) {
  size = roll(most)
  if (size == 1) return noun[id]
  if (size == 3) return "the " adjective[id] " " noun[id]
  return (roll(2) == 1 ? adjective[id] : extra[id]) " " noun[id]
}

function command(  verb, at, it, other, kind) {
  verb = verbs[roll(verb_count)]
  at = roll(40)
  it = phrase(here * 40 + at, 3)
  other = phrase(here * 40 + 1 + (at + roll(39) - 1) % 40, 2)
  kind = roll(100)
  if (kind <= 4) return "frobnicate " it
  if (kind <= 7) return verb " the purple unicorn"
  if (kind <= 10) return verb " " it " beside " other
  if (kind <= 12) { here = (here + 1) % 50; return "go on" }
  if (kind <= 13) return "score"
  if (kind <= 18) return "take " it
  if (kind <= 38) return verb " " it
  if (kind <= 68) return verb " " it " with " other
  if (kind <= 82) return verb " " it " on " other
  if (kind <= 88) return verb " at " it
  if (kind <= 93) return "Please " verb " " it "."
  return verb " " it " about the will"
}

BEGIN {
  state = 1
  verb_count = split("rub push pull turn open close lift shake tap kick wipe wash burn cut tie " \
    "bend fold fill poke prod paint polish scrape smell taste touch throw twist wave weigh wind " \
    "wrap ask tell show strike squeeze search mend measure light knock hide hang dust drag " \
    "cover break unscrew", verbs, " ")
  split("brass iron oak silver dusty cracked velvet glass copper ivory painted heavy tiny faded " \
    "carved golden rusty marble leather woollen crooked ancient pewter wicker enamelled", adjectives, " ")
  split("lamp cloth key book clock vase mirror chair candle letter box rug bell cup knife map " \
    "ring rope spoon stool bottle brush coin comb cushion drum fan flute glove hat jar jug " \
    "kettle ladder mask needle pipe plate portrait quill shawl statue tray trunk umbrella " \
    "violin wand whistle basket telescope", nouns, " ")
  split("old odd fine plain small large spare lost", extras, " ")
  for (id = 1; id <= 2000; id++) {
    adjective[id] = adjectives[roll(25)]
    noun[id] = nouns[1 + id % 50]
    extra[id] = extras[roll(8)]
  }

  if (wanted == "story") print_story()
  else for (turn = 0; turn < wanted; turn++) print command()
}'
