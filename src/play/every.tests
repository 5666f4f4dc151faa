import /src/heap/heap { Settings }
import ./fixtures { never_collecting, play, play_briefly, play_with, run }

test "every finds declared things and those made in play, until they lose the field" {
  story = `
    thing candle { name: "candle", fuel: 2 }
    thing rock { name: "rock" }
    thing lamp { name: "lamp", fuel: 9 }
    var bag = []
    on "craft" { push(bag, { name: "torch", fuel: 3 }) }
    on "look" { say every("fuel") }
    on turn {
      for it in every("fuel") {
        it.fuel -= 1
        if it.fuel == 0 { it.fuel = nothing say "The {it} goes out." }
      }
    }
    `
  expect play(story, "look\ncraft\nlook\nlook\nlook") == """
    [candle, lamp]
    The candle goes out.
    [lamp, torch]
    [lamp, torch]
    The torch goes out.
    [lamp]
    """
}

test "every lists each thing once, declared ones first and then as they were made" {
  story = `
    var early = { name: "moth", is_seen: true }
    thing hall { name: "hall", next: attic }
    thing cellar { name: "cellar", is_seen: false }
    thing attic { name: "attic", is_seen: true, next: hall }
    var chest = nothing
    var shelf = []
    on start {
      chest = { name: "chest", is_seen: 0, holds: [[{ name: "ring", is_seen: true }]] }
      var cup = { name: "cup" }
      var jug = { name: "jug", is_seen: true }
      shelf = [jug, cup, jug, attic]
      say every("is_seen")
    }
    on "see" { shelf[2].is_seen = true hall.is_seen = true say every("is_seen") }
    on "again" { cellar.is_seen = nothing say every("is_seen") cellar.is_seen = true say every("is_seen") }
    `
  expect play(story, "see\nagain") == """
    [cellar, attic, moth, ring, chest, jug]
    [hall, cellar, attic, moth, ring, chest, cup, jug]
    [hall, attic, moth, ring, chest, cup, jug]
    [hall, cellar, attic, moth, ring, chest, cup, jug]
    """
}

test "every matches any text exactly, and works in `on reach`" {
  story = `
    thing cat { name: "cat", Tame: true }
    thing dog { name: "dog", tame: true }
    on reach { return every("name") }
    on "tag <it> as [tag]" { it[tag] = true }
    on "find [tag]" { say every(tag) say every(capital(tag)) }
    `
  expect play(
    story,
    "find tame\nfind very good\ntag dog as very good\ntag the cat as very good\nfind very good",
  ) == "[dog]\n[cat]\n[]\n[]\n[cat, dog]\n[]"
}

test "every gives an ordinary new list" {
  story = `
    thing ant { name: "ant", legs: 6 }
    thing hen { name: "hen", legs: 2 }
    var kept = every("legs")
    var pen = []
    on "spoil" { var l = every("legs") pop(l) push(l, 7) say l say every("legs") say every("legs") == every("legs") say every("legs")[1] == ant }
    on "breed" { for it in every("legs") { push(pen, { name: "young {it}", legs: it.legs }) } say every("legs") say kept }
    `
  expect play(story, "spoil\nbreed") == """
    [ant, 7]
    [ant, hen]
    false
    true
    [ant, hen, young ant, young hen]
    [ant, hen]
    """
}

test "calling every with a name that isn't a text is a mistake" {
  story = `
    thing key { name: "key" }
    on "bad" { say "before" say every(3) say "after" }
    on "good" { say every("name") }
    `
  expect play(story, "bad\ngood") == "before\nline 2: `every` needs a text, but got a number\n[key]"
}

test "a story's own `every` is the one that it calls" {
  story = `
    var turns = 0
    on "wait" { turns += 1 if every(2) { say "A bell rings." } else { say "Time passes." } }
    fn every(n) { return turns % n == 0 }
    `
  expect play(story, "wait\nwait\nwait") == "Time passes.\nA bell rings.\nTime passes."
}

test "every follows a long chain" {
  story = `
    var last = nothing
    on start {
      for i in 1 to 2000 {
        last = { name: "link {i}", before: last }
        if i % 500 == 1 { last.is_gold = true }
      }
    }
    on "gold" { say every("is_gold") say size(every("before")) }
    `
  expect play_with(
    each(never_collecting, Settings { nursery_size: 256, old_size: 64 }),
    story,
    "gold",
  ) == "[link 1, link 501, link 1001, link 1501]\n1999"
}

test run {
  `say every("name") + every("")`                 => "[]"
  `var a = { name: "a" } say every("name") a = nothing say every("name")` => "[a]\n[]"
  `if true { var a = { name: "a" } a.me = a } var b = 1 say every("name")` => "[]"
  `var a = { name: "a" } a = every("name") say a` => "[a]"
  `say [{ name: "a" }] + every("name")`           => "[a, a]"
  `for it in [{ name: "a" }, 0] { say every("name") } say every("name")` => "[a]\n[a]\n[]"
  `var a = { name: "a", n: nothing } a[""] = 1 say [size(every("n")), size(every(""))]` => "[0, 1]"
  `var every = 1 every("name") say every`         => "1"
  `say every([])`                                 => "line 1: `every` needs a text, but got a list"
  `say every(nothing)`                            => "line 1: `every` needs a text, but got nothing"
  `say 1 say every()`                             => "line 1: `every` takes 1 value, but got 0"
}

test play {
  `fn every(a, b) { say a + b } on start { every(1, 2) }`            => "3"
  `on start { every("name") } fn every() {}`                         => "line 1: `every` takes 0 values, but got 1"
  `on start { every() missing() }`                                   => "line 1: there's no function called `missing`"
  `fn every() {} fn every() {}`                                      => "line 1: `every` is declared twice"
  `thing a { name: "a" } on start { a = nothing say every("name") }` => "[]"
  `thing a { name: "a", all: every("name") } thing b { name: "b" } on start { say a.all }` => "[a]"
}

test "every finds what the calls that are waiting hold" {
  expect play(`
    fn dive(n) { var it = { name: "d{n}" } if n < 3 { dive(n + 1) } say every("name") }
    on start { dive(1) say every("name") }
    `)
    == "[d1, d2, d3]\n[d1, d2]\n[d1]\n[]"
}

test "every doesn't find what only the parser still has" {
  story = `
    var bag = [{ name: "fig" }, { name: "nut" }]
    on reach { return bag }
    on "eat <it>" { remove(bag, it) say every("name") }
    on turn { say every("name") }
    `
  expect play(story, "eat fig") == "[fig, nut]\n[nut]"
}

test "a thing is made at its closing brace, however many fields it has" {
  padding = List.filled_by(each(0, 13, 14, 70, 300), n => "f{n}: {n},").join(" ")
  story = `
    var box = { name: "box", PADDING in: { name: "gem" }, seen: every("name") }
    on start { say box.seen say every("name") }
    `
  expect play(story.replace("PADDING", padding)) == "[gem]\n[gem, box]"
}

const farm = `
  var pen = [cow]
  thing ant { name: "ant" }
  thing cow { name: "cow" }
  on "buy [name]" { pen = [{ name: name }] + pen }
  on "sell" { pen = [] }
  on "brand" { for it in pen { for n in 1 to 9 { it.mark = n it["mark {n}"] = n } } }
  on "look" { say every("name") }
  `

fn on_farm(commands: Str) -> Text { play_briefly(farm, "buy hen;buy pig;{commands};look") }

test on_farm {
  "sell"                               => "[ant, cow]"
  "/undo"                              => "Undone: buy pig;[ant, cow, hen]"
  "sell;buy fox;/undo;/undo;buy ewe"   => "Undone: buy fox;Undone: sell;[ant, cow, hen, pig, ewe]"
  "brand;look;/undo;/undo"             => "[ant, cow, hen, pig];Undone: look;Undone: brand;[ant, cow, hen, pig]"
  "/save a;buy fox;/restore a;buy ewe" => "Saved.;Restored.;[ant, cow, hen, pig, ewe]"
  "brand;/save a;/restore a"           => "Saved.;Restored.;[ant, cow, hen, pig]"
}

test "a thing is in the game for as long as the story keeps it" {
  larder = `
    thing apple { name: "apple", is_food: true }
    thing pear { name: "pear", is_food: true }
    var bag = [pear]
    on "eat" { apple = nothing pear = nothing say every("is_food") }
    on "spill" { bag = [] say every("is_food") }
    on "look" { say every("is_food") }
    `
  expect play_briefly(larder, "eat;spill;/undo;/undo;look")
    == "[pear];[];Undone: spill;Undone: eat;[apple, pear]"
}

test "things keep their order of age, whatever sort of literal made them" {
  story = `
    var all = []
    on "make" {
      var box = { name: "box", FIELDS, holds: { name: "gem" } }
      var cup = { name: "cup", lid: nothing }
      var jug = { name: "first", name: "jug" }
      var pot = {}
      pot["odd key"] = 1
      pot.name = "pot"
      all = [pot, jug, cup, box] + all
    }
    on "add" { push(all, { name: "urn" }) }
    on "look" { say every("name") say [size(all[1]), size(all[2]), size(all[3]), size(all[4])] }
    thing shelf { name: "shelf" }
    `.replace("FIELDS", List.filled_by(16, n => "f{n + 1}: 0").join(", "))
  (names, sizes) = ("shelf, gem, box, cup, jug, pot", "[2, 1, 1, 18]")
  expect play_briefly(story, "make;look;/save a;add;add;/restore a;add;look;/undo;/undo;look")
    == "[{names}];{sizes};Saved.;Restored.;[{names}, urn];{sizes};Undone: look;Undone: add;[{names}];{sizes}"
}
