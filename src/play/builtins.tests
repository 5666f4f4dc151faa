import ./fixtures { never_collecting, play, play_with }

test "every finds declared things and those made in play, until they lose the field" {
  story = `
    thing candle { name: "candle", fuel: 2 }
    thing rock { name: "rock" }
    thing lamp { name: "lamp", fuel: 9 }
    var bag = []
    on "craft" { push(bag, { name: "torch", fuel: 3 }) }
    on "look" { say every("fuel") }
    on turn {
      for it in every("fuel") {
        it.fuel -= 1
        if it.fuel == 0 { it.fuel = nothing say "The {it} goes out." }
      }
    }
    `
  expect play(story, "look\ncraft\nlook\nlook\nlook") == """
    [candle, lamp]
    The candle goes out.
    [lamp, torch]
    [lamp, torch]
    The torch goes out.
    [lamp]
    """
}

test "every lists each thing once, declared ones first and then as they were made" {
  story = `
    var early = { name: "moth", is_seen: true }
    thing hall { name: "hall", next: attic }
    thing cellar { name: "cellar", is_seen: false }
    thing attic { name: "attic", is_seen: true, next: hall }
    var chest = nothing
    var shelf = []
    on start {
      chest = { name: "chest", is_seen: 0, holds: [[{ name: "ring", is_seen: true }]] }
      var cup = { name: "cup" }
      var jug = { name: "jug", is_seen: true }
      shelf = [jug, cup, jug, attic]
      say every("is_seen")
    }
    on "see" { shelf[2].is_seen = true hall.is_seen = true say every("is_seen") }
    on "again" { cellar.is_seen = nothing say every("is_seen") cellar.is_seen = true say every("is_seen") }
    `
  expect play(story, "see\nagain") == """
    [cellar, attic, moth, ring, chest, jug]
    [hall, cellar, attic, moth, ring, chest, cup, jug]
    [hall, attic, moth, ring, chest, cup, jug]
    [hall, cellar, attic, moth, ring, chest, cup, jug]
    """
}

test "every matches any text exactly, and works in `on reach`" {
  story = `
    thing cat { name: "cat", Tame: true }
    thing dog { name: "dog", tame: true }
    on reach { return every("name") }
    on "tag <it> as [tag]" { it[tag] = true }
    on "find [tag]" { say every(tag) say every(capital(tag)) }
    `
  expect play(
    story,
    "find tame\nfind very good\ntag dog as very good\ntag the cat as very good\nfind very good",
  ) == "[dog]\n[cat]\n[]\n[]\n[cat, dog]\n[]"
}

test "every gives an ordinary new list" {
  story = `
    thing ant { name: "ant", legs: 6 }
    thing hen { name: "hen", legs: 2 }
    var kept = every("legs")
    var pen = []
    on "spoil" { var l = every("legs") pop(l) push(l, 7) say l say every("legs") say every("legs") == every("legs") say every("legs")[1] == ant }
    on "breed" { for it in every("legs") { push(pen, { name: "young {it}", legs: it.legs }) } say every("legs") say kept }
    `
  expect play(story, "spoil\nbreed") == """
    [ant, 7]
    [ant, hen]
    false
    true
    [ant, hen, young ant, young hen]
    [ant, hen]
    """
}

test "a name that isn't a text is a mistake" {
  story = `
    thing key { name: "key" }
    on "bad" { say "before" say every(3) say "after" }
    on "good" { say every("name") }
    `
  expect play(story, "bad\ngood") == "before\nline 2: `every` needs a text, but got a number\n[key]"
}

test "a story's own `every` is the one that it calls" {
  story = `
    var turns = 0
    on "wait" { turns += 1 if every(2) { say "A bell rings." } else { say "Time passes." } }
    fn every(n) { return turns % n == 0 }
    `
  expect play(story, "wait\nwait\nwait") == "Time passes.\nA bell rings.\nTime passes."
}

test "every follows a long chain" {
  story = `
    var last = nothing
    on start {
      for i in 1 to 2000 {
        last = { name: "link {i}", before: last }
        if i % 500 == 1 { last.is_gold = true }
      }
    }
    on "gold" { say every("is_gold") say size(every("before")) }
    `
  expect play_with(
    each(never_collecting, Settings { nursery_size: 256, old_size: 64 }),
    story,
    "gold",
  ) == "[link 1, link 501, link 1001, link 1501]\n1999"
}
