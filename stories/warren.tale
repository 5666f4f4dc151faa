# A generated world of 100,000 caves and 200,000 trinkets, which never holds still. Magpies swap
# trinkets in distant caves for new ones, so old objects keep being given young ones, and old ones
# keep dying. The flock swells and scatters with the seasons, and the promotion age follows it.

var width = 400
var height = 250
var caves = []
var here = nothing
var bag = []
var journal = []
var turns = 0
var score = 0

var moods = split("Dripping Echoing Crooked Silent Glittering Drowned Mossy Windy Forgotten Amber")
var shapes = split("Grotto Gallery Vault Crawl Chimney Cistern Hollow Rotunda Cleft Landing")
var states = split("bent polished tiny cracked singing dusty warm painted")
var stuffs = split("tin bone glass copper jade silver gold")
var nouns = split("key bell ring coin spoon mask")
var ways = split("north south east west")

fn any(list) { return list[random(size(list))] }

fn new_trinket() {
  var grade = random(random(size(stuffs)))
  return {
    name: "{any(states)} {stuffs[grade]} {any(nouns)}",
    words: "trinket",
    worth: grade * grade + random(3),
  }
}

fn cave_at(x, y) {
  if x < 1 or x > width or y < 1 or y > height { return nothing }
  return caves[(y - 1) * width + x]
}

# Each cave opens to the north or the west, or both, so all of them are connected.
fn dig_cave(x, y) {
  var cave = { name: "{any(moods)} {any(shapes)}", x: x, y: y, things: [new_trinket(), new_trinket()] }
  if random(9) == 1 { cave.has_shrine = true }
  push(caves, cave)
  var roll = random(5)
  if y > 1 and (roll <= 3 or x == 1) {
    cave.north = cave_at(x, y - 1)
    cave.north.south = cave
  }
  if x > 1 and (roll >= 3 or y == 1) {
    cave.west = cave_at(x - 1, y)
    cave.west.east = cave
  }
}

fn note(event) {
  push(journal, "Turn {turns}: {event}.")
  if size(journal) > 12 { remove(journal, journal[1]) }
}

fn arrive(cave) {
  here = cave
  here.is_seen = true
  look()
}

fn look() {
  var exits = []
  for way in ways { if here[way] { push(exits, way) } }
  say "{here} ({here.x}, {here.y}). Ways out: {join(exits, ", ")}."
  if here.has_shrine { say "A shrine to the magpies waits for an offering." }
  if here.chalk { say "Chalked on the wall: \"{here.chalk}\"" }
  if size(here.things) > 0 { say "Here: {join(here.things, ", ")}." }
}

on start {
  for y in 1 to height { for x in 1 to width { dig_cave(x, y) } }
  say "THE WARREN\nCarry trinkets to the magpies' shrines. Type HELP for the verbs.\n"
  arrive(cave_at(width / 2, height / 2))
}

on reach { return here.things + bag }

on turn {
  turns += 1
  var flock = (1 + turns / 4000) % 8
  for magpie in 1 to flock {
    var cave = any(caves)
    if cave != here and size(cave.things) > 0 {
      cave.things[random(size(cave.things))] = new_trinket()
    }
  }
}

on "help" {
  say "Try N, S, E, W, LOOK, MAP, TAKE, DROP, OFFER, EXAMINE, I, CHALK, SLEEP, JOURNAL, SCORE and QUIT."
}

on "look|l" { look() }
on "quit" { quit }
on "score" { say "You have {score} points after {turns} turns." }
on "inventory|i" { say "Your bag holds {size(bag)} of 6: {bag}" }
on "journal" { if size(journal) == 0 { say "It's blank." } else { say join(journal, "\n") } }
on "examine|x <it>" { say "The {it} is worth {it.worth}." }

on "take|get <it>", "pick up <it>" {
  if has(bag, it) { pass }
  if size(bag) == 6 { say "Your bag is full." return }
  remove(here.things, it)
  push(bag, it)
  say "You take the {it}."
}

on "drop <it>" {
  if not remove(bag, it) { pass }
  push(here.things, it)
  say "You drop the {it}."
}

on "offer <it>" {
  if not here.has_shrine { say "There's no shrine here." return }
  if not remove(bag, it) { pass }
  score += it.worth
  note("offered the {it} in the {here}")
  say "A clatter of wings, and the {it} is gone. That's {it.worth} points."
}

on "chalk|write [message]" {
  here.chalk = capital(message)
  say "You chalk it on the wall."
}

on "sleep" {
  note("fell asleep in the {here}")
  say "You dream of wings, and wake somewhere else."
  arrive(any(caves))
}

on "map" {
  for y in here.y - 2 to here.y + 2 {
    var row = []
    var below = []
    for x in here.x - 6 to here.x + 6 {
      var cave = cave_at(x, y)
      if not cave { continue }
      push(row, cave == here and "@" or cave.has_shrine and "$" or cave.is_seen and "o" or ".")
      push(row, cave.east and "--" or "  ")
      push(below, cave.south and "|  " or "   ")
    }
    if size(row) > 0 { say "{join(row, "")}\n{join(below, "")}" }
  }
  say "@ is you, $ is a shrine, and o is where you've been."
}

var short_ways = { n: "north", s: "south", e: "east", w: "west" }

on "go [way]", "[way]" {
  way = short_ways[way] or way
  if not has(ways, way) { pass }
  if here[way] { arrive(here[way]) } else { say "Solid rock." }
}

on "take|get|examine|x [what]" { say "There's nothing like that to be had here." }
on "drop|offer [what]" { say "You have nothing like that." }
