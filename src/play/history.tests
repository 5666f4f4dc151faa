import ./fixtures { play, play_briefly }

const shed = `
  thing shed { name: "shed", things: [rake, lamp] }
  thing rake { name: "old rake" }
  thing lamp { name: "lamp" }
  var carried = []
  var turns = 0
  on reach { return shed.things + carried }
  on turn { turns += 1 }
  on "take <it>" { if not remove(shed.things, it) { pass } push(carried, it) say "You take the {it}." }
  on "call <it> as [name]" { it.name = name say "Named." }
  on "curse <it>" { it.name = "toad" pass }
  on "roll" { say random(1000) }
  on "fumble" { random(1000) pass }
  on "look" { say "{turns}: {shed.things} {carried}" }
  on "quit" { quit }
  `

fn in_shed(commands: Str) -> Text { play_briefly(shed, commands) }

test in_shed {
  "/undo;/undo 2;undo;look"                                 => "There's nothing to undo.;Try /undo, /save NAME or /restore NAME.;?;0: [old rake, lamp] []"
  "Take the RAKE!;/UNDO.;look"                              => "You take the old rake.;Undone: take the rake;0: [old rake, lamp] []"
  "roll;fumble;/undo;roll;roll"                             => "703;?;Undone: roll;703;521"
  "fumble;roll;/undo;/undo;roll"                            => "?;521;Undone: roll;There's nothing to undo.;521"
  "call lamp as torch;take lamp;/undo;take torch;take lamp" => "Named.;?;Undone: call lamp as torch;?;You take the lamp."
  "roll;curse lamp;take lamp;/undo;take toad;take lamp"     => "703;?;?;Undone: roll;?;You take the lamp."
  "roll;quit;/undo"                                         => "703"
}

test "a mistake is a move, and what isn't understood goes with the move before it" {
  box = `
    var knocks = 0
    var gold = 5
    thing box { a: 1, b: 2, c: 3 }
    on "knock" { knocks += 1 pass }
    on "shuffle" { box.a = nothing box.d = 4 box.a = 9 say fields(box) }
    on "spend" { gold -= 5 say "Paid." say 1 / gold }
    on "look" { say "{knocks} {gold} {fields(box)} {box.a}" }
    `
  expect play_briefly(box, "knock;/undo;shuffle;knock;spend;look;/undo;/undo;/undo;look")
    == "?;There's nothing to undo.;[b, c, d, a];?;Paid.;line 6: a number can't be divided by 0;"
      + "2 0 [b, c, d, a] 9;Undone: look;Undone: spend;Undone: shuffle;1 5 [a, b, c] 1"
}

test "what commands that aren't understood make and then change goes with the move before them" {
  story = `
    var all = [{ n: 1 }]
    var first = all[1]
    on "go" { }
    on "x" { all[1].n += 1 all[1] = { n: 10 } pass }
    on "y" { all[1].n += 1 pass }
    on "bump" { all[1].n += 100 }
    on "peek" { say "{all[1].n} {first.n} {all[1] == first}" pass }
    `
  expect play_briefly(story, "go;x;x;y;y;peek;bump;y;peek;x;peek;/undo;peek;y;x;/undo;peek;/undo")
    == "?;?;?;?;12 2 false;?;?;113 2 false;?;?;10 2 false;?;Undone: bump;12 2 false;?;?;?;"
      + "Undone: go;1 1 true;?;There's nothing to undo."
}

test "the last 100 moves are remembered" {
  story = `var n = 0 on "up" { n += 1 } on "look" { say n }`
  commands = "up;".repeat(103) + "what;" + "/undo;".repeat(101) + "look;/undo;/undo"
  expect play_briefly(story, commands)
    == "?;"
      + "Undone: up;".repeat(100)
      + "There's nothing to undo.;3;Undone: look;There's nothing to undo."
}

test "changes to a long list, and to a thing with many fields, are undone" {
  story = `
    var row = []
    thing map {}
    on start { for n in 1 to 20 { push(row, n) map["k{n}"] = n } }
    on "stir" {
      row[9] = { name: "new" } remove(row, 2) pop(row) push(row, 0) push(row, 0)
      map["k3"] = nothing map["k3"] = row[8] map["k20"] = 0
    }
    on "poke" { row[8].name = "poked" }
    on "look" { say "{row} {fields(map)} {map["k3"]} {map["k20"]}" }
    `
  lines = play(story, "look\nstir\nlook\npoke\n/undo\nlook\n/undo\n/undo\n/undo\nlook")
    .lines()
    .map(line => Text(line))
  expect lines[0] != lines[1] and lines[3] == lines[1] and lines[7] == lines[0]
}
