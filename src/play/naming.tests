// A thing in reach answers to its present name alone, and no other thing's name costs anything.
import random
import runtime
import /src/heap/heap { Settings }
import ./fixtures { Game, briefly, play, play_briefly, play_with }

test "a thing answers to its new name from the next command on" {
  story = `
    thing it { name: "frog" }
    var all = [it]
    on reach { return all }
    on "kiss <x>" { x.name = "prince" say "kissed" pass }
    on "curse <x>" { x["wo" + "rds"] = "toad toad" say "cursed" }
    on "kiss|see <x>" { say x }
    `
  expect play(story, "kiss frog\nsee frog\ncurse prince\nsee toad prince\nsee toad toad")
    == "kissed\nprince\nI don't understand that.\ncursed\nprince\nI don't understand that."
}

test "a thing answers to its present name, wherever it was when it got it" {
  kennel = `
    thing cat { name: "cat" }
    var dog = { name: "dog", a: 0, b: 0, c: 0, d: 0, e: 0, f: 0, g: 0, h: 0,
                i: 0, j: 0, k: 0, l: 0, m: 0, n: 0, o: 0, p: 0 }
    var near = [cat]
    on reach { return near }
    on "pet <it>" { say it }
    on "call" { push(near, dog) }
    on "shoo" { pop(near) }
    on "dub [name]" { dog.name = name }
    on "hint [word]" { dog.words = word pass }
    `
  commands = "pet dog;dub rex;call;pet dog;pet rex;dub fido;pet rex;/undo;pet fido;pet rex;"
    + "hint hound;pet hound;shoo;dub spot;call;pet rex;pet spot hound;"
    + "/save a;dub max;pet max;/restore a;pet max;pet spot"
  expect play_briefly(kennel, commands)
    == "?;?;rex;?;Undone: dub fido;?;rex;?;rex;?;spot;Saved.;max;Restored.;?;spot"
}

test "an undo gives back a thing's old name, even if the thing only came in reach afterward" {
  story = `
    thing dog { name: "rex" }
    var near = []
    on reach { return near }
    on "pet <it>" { say it }
    on "call" { near = [dog] }
    on "dub [name]" { dog.name = name }
    `
    + each("", `on start { dog["odd key"] = 1 }`)
  expect play_briefly(story, "dub max;call;pet rex;/undo;/undo;call;pet max;pet rex")
    == "?;Undone: call;Undone: dub max;?;rex"
}

test "names stay right in any run of renamings, comings and goings, undos and restores" (
  seed: u32,
) {
  set_time_limit(120s)
  kennel = `
    thing cat { name: "cat" }
    var dog = { name: "rex" }
    var near = [cat]
    on reach { return near }
    on "pet <it>" { say it }
    on "see <it>" { say it pass }
    on "call" { near = [cat, dog] }
    on "shoo" { near = [cat] }
    on "hide" { near = [] }
    on "dub [name]" { dog.name = name }
    on "hint [word]" { dog["words"] = word pass }
    on "strip" { dog.name = nothing dog.words = nothing }
    on "train" { dog.a = 1 dog.b = 2 dog.c = 3 }
    on "brand" { for n in 1 to 9 { dog["trick {n}"] = n } }
    on "swap" { dog = { name: "max" } }
    `
  lines =
    "call;call;shoo;hide;strip;train;brand;swap;/undo;/undo;/undo;/undo;/save a;/restore a".split(
      ';'
    ).map(line => Text(line))
      + ["pet", "see", "see", "dub", "hint"].flat_map(verb => ["{verb} rex", "{verb} max"])
  var rng = random.new(seed)
  _ = play(kennel, List.filled_by(150, _ => lines[rng.below(lines.size)]).join("\n"))
}

test "a dropped thing has its old name after an undo, however long the chain that led from it" {
  story = `
    var last = { name: "rex" }
    on reach { return [last] }
    on "pet <it>" { say it pass }
    on "dub [name]" { last.name = name }
    on "walk" { last.next = {} last = last.next for n in 1 to 9 { last["step {n}"] = n } pass }
    `
  commands = "dub max\npet max\n{"walk\n".repeat(60)}/undo\npet max\npet rex"
  printed = play_with(Settings { nursery_size: 256, old_size: 16_384 }, story, commands)
  expect printed.replace("I don't understand that.", "?").ends_with("Undone: dub max\n?\nrex\n?")
  _ = play(story, commands)
}

test "only the end of a long trail answers, and after an undo only its start" {
  story = `
    var last = { name: "rex" }
    var steps = 0
    on reach { return [last] }
    on "pet <it>" { say "{it} {steps} {size(it)}" pass }
    on "dub [name]" { last.name = name }
    on "walk" {
      for n in 1 to 200 { steps += 1 last.next = { name: "pup {steps}" } last = last.next }
      pass
    }
    `
  commands =
    "dub max;pet max;{"walk;".repeat(6)}pet max;pet pup;/undo;pet pup;pet max;pet rex;/undo"
  settings = Settings { nursery_size: 256, old_size: 16_384 }
  expect briefly(play_with(settings, story, commands.replace(";", "\n")))
    == "max 0 1;{"?;".repeat(8)}pup 1200 1200 1;?;Undone: dub max;?;?;rex 0 1;?;There's nothing to undo."
}

test "a restore brings back what was in reach, under the names that it had" {
  story = `
    thing cat { name: "cat" }
    var near = [cat]
    on reach { return near }
    on "pet <it>" { say it }
    on "dub [name]" { cat.name = name }
    on "shoo" { near = [] }
    on "call" { near = [cat] }
    `
  commands = "shoo;/save empty;call;pet cat;/restore empty;pet cat;dub tom;call;pet cat;pet tom;"
    + "/save full;dub max;pet max;/restore full;pet max;pet tom;dub rex;pet tom;pet rex"
  expect play_briefly(story, commands)
    == "Saved.;cat;Restored.;?;?;tom;Saved.;max;Restored.;?;tom;?;rex"
}

// None of these changes which things are in reach, or what they're called.
table Errand       | command: Str | statements: Str {
  make_short       | "short"      | `var it = { name: "rat", words: "vermin" }`
  make_long        | "long"       | `var it = { name: "rat", FIELDS }`
  name_new         | "new"        | `var it = {} it.name = "rat" it.words = "vermin"`
  rename           | "rename"     | `rat.name = "rat {random(9)}"`
  reword           | "reword"     | `rat["wo" + "rds"] = "vermin {random(9)}"`
  unname           | "unname"     | `rat.name = nothing`
  rename_and_pass  | "fumble"     | `rat.name = "mouse {random(9)}" pass`
  rename_and_touch | "touch"      | `rat.name = "vole {random(9)}" stones[7].wear = random(9)`
  drop_shapes      | "brand"      | `rat["odd key"] = 1 stones[7]["odd key"] = random(9)`
  undo             | "/undo"      | ""
}

fn steps_of<E>(work: fn() fails E) -> Int {
  before = runtime.read(:test_steps) else panic("this is a test")
  work()
  (runtime.read(:test_steps) else panic("this is a test")) - before
}

test "nothing that's done to things out of reach makes a command slower" (errands: List<Errand>) {
  fields = List.filled_by(70, n => "f{n}: 0").join(", ")
  source = `
    thing rat { name: "rat" }
    var stones = []
    on start { for n in 1 to 1000 { push(stones, { name: "stone {n}" }) } push(stones, rat) }
    on reach { return stones }
    on "rub <it>" { pass }
    on "shoo" { pop(stones) pass }
    `
    + Errand.all.map(errand => " on \"{errand.command}\" \{ {errand.statements} }").join("")
  var game = Game.start(source.replace("FIELDS", fields), Settings {})

  // The rat has been in reach, and the errands come before any move that could bring it back.
  for line in ["rub rat", "shoo", "rub 7"] { game.play(line) }
  usual = steps_of(() => game.play("rub 7"))
  for errand in errands {
    game.play(errand.command)
    game.machine.output.clear()  // To grow that buffer would take steps.
    expect steps_of(() => game.play("rub 7")) <= usual + 100
  }
}
