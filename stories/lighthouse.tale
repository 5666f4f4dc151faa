# A short story that uses most of the language. lighthouse.txt is one way to win it.

thing jetty {
  name: "The Jetty",
  text: "Black water slaps at the piles. The keeper's cottage is to the north, and above it
    stands the lighthouse, dark for the first time in forty years.",
  exits: { north: cottage },
  things: [pot],
}
thing cottage {
  name: "The Cottage",
  text: "A cold stove and a half-eaten supper. The jetty is south, a ladder leads down to
    the cellar, and the tower stairs go up behind an iron door.",
  exits: { south: jetty, down: cellar, up: gallery },
  things: [note, cat, door],
}
thing cellar {
  name: "The Cellar",
  text: "It smells of tar and wet rope. The ladder leads up.",
  exits: { up: cottage },
  things: [oil, paint, matches],
}
thing gallery {
  name: "The Lamp Room",
  text: "Rain streams down the glass. Far out, a ship's lights are creeping toward the reef.
    The stairs go down.",
  exits: { down: cottage },
  things: [lamp],
}

thing pot { name: "lobster pot", text: "No lobsters.", hides: herring, is_fixed: true }
thing herring { name: "herring", words: "fish", text: "It has been bait for some time." }
thing note { name: "note", text: "\"Gone for the doctor. Key is under the Admiral. Good luck.\"" }
thing cat {
  name: "vast grey cat", words: "admiral", is_fixed: true,
  text: "His collar says ADMIRAL. He is lying on something, and means to go on.",
}
thing key { name: "iron key", text: "Still warm." }
thing door { name: "iron door", text: "It has a large keyhole.", is_fixed: true, is_locked: true }
thing oil { name: "can of oil", text: "Best paraffin." }
thing paint { name: "can of paint", text: "Red, for the stripes." }
thing matches { name: "box of matches", words: "match", text: "One left." }
thing lamp { name: "great lamp", text: "The wick is sound. It only wants oil.", is_fixed: true }

var here = jetty
var carried = []
var minutes_left = 40
var directions = { n: "north", s: "south", u: "up", d: "down" }

fn look() {
  say "{here}\n{here.text}"
  if size(here.things) > 0 { say "Here: {join(here.things, ", ")}." }
}

on start {
  say "THE DARK LIGHT\nThe mail boat is due in {minutes_left} minutes. Type HELP for the verbs.\n"
  look()
}

on reach { return carried + here.things }

on turn {
  minutes_left -= 1
  if minutes_left == 20 { say "A ship's horn sounds, a long way off." }
  if minutes_left == 8 { say "The horn again, much closer." }
  if minutes_left == 0 {
    say "There is a long, grinding crash. For weeks, letters wash up on the beach.\n\nTHE END"
    quit
  }
}

on "help" { say "Try LOOK, NORTH, EXAMINE, TAKE, DROP, GIVE, UNLOCK, FILL, LIGHT, I and QUIT." }
on "look|l" { look() }
on "quit" { quit }

on "inventory|i" {
  if size(carried) == 0 { say "Your hands are empty." } else { say "You have: {join(carried, ", ")}." }
}

on "examine|x|read|search <it>", "look at|in <it>" {
  say it.text
  if it.hides {
    say "But there is a {it.hides}."
    push(here.things, it.hides)
    it.hides = nothing
  }
}

# With two cans in reach, TAKE CAN passes over the one that you already have.
on "take|get <it>", "pick up <it>", "pick <it> up" {
  if has(carried, it) { pass }
  if it.is_fixed {
    say "The {it} won't budge."
  } else {
    remove(here.things, it)
    push(carried, it)
    say "You take the {it}."
  }
}

on "take|get <it>" { say "You already have the {it}." }

on "drop <it>" {
  if not remove(carried, it) { pass }
  push(here.things, it)
  say "You drop the {it}."
}

on "give|feed <gift> to <taker>", "give|feed <taker> <gift>" {
  if taker != cat or not has(carried, gift) { pass }
  if gift == herring {
    remove(carried, herring)
    push(here.things, key)
    cat.text = "He smells of herring."
    say "The Admiral rises like the tide and bears it away. He was lying on an iron key."
  } else {
    say "The Admiral looks at the {gift}, and then at you."
  }
}

# A <slot> only fits what's in reach, but the player may ask for the key or the oil without it.
fn is_called(it, phrase) {
  var said = split(phrase)
  if has(["the", "a", "an"], said[1]) { remove(said, said[1]) }
  var unused = split(it.name)
  for word in said { if not remove(unused, word) { return false } }
  return size(said) > 0
}

fn unlock_door() {
  if has(carried, key) {
    door.is_locked = false
    say "The door groans open."
  } else {
    say "You have no key."
  }
}

on "unlock|open <it>" {
  if it != door { pass }
  unlock_door()
}

on "unlock|open <it> with [tool]" {
  if it != door or not is_called(key, tool) { pass }
  unlock_door()
}

fn fill_lamp() {
  if remove(carried, oil) {
    lamp.is_full = true
    say "The oil gurgles in."
  } else {
    say "You have no oil."
  }
}

on "fill <it>" {
  if it != lamp { pass }
  fill_lamp()
}

on "fill <it> with [fuel]", "pour [fuel] in|into <it>" {
  if it != lamp or not is_called(oil, fuel) { pass }
  fill_lamp()
}

on "light <it>" {
  if it != lamp { pass }
  if not lamp.is_full { say "The wick is dry." return }
  if not has(carried, matches) { say "You have nothing to light it with." return }
  say "The beam swings out over the water, and the ship's lights slowly turn away from the reef,
    with {minutes_left} minutes to spare.\n\nTHE END"
  quit
}

on "go [way]", "[way]" {
  way = directions[way] or way
  if not has(["north", "south", "east", "west", "up", "down"], way) { pass }
  var there = here.exits[way]
  if not there { say "You can't go {way} from here." return }
  if there == gallery and door.is_locked { say "The iron door is locked." return }
  here = there
  look()
}

on "examine|x|read|search|take|get [what]" { say "You see nothing like that here." }
on "drop|give|feed|unlock|open|fill|light [what]" { say "You can't do that." }
