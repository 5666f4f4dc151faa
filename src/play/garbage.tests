// What a story has let go of is given back, whichever part of the machine once held it.
import /src/heap/heap { Settings }
import /src/saves/decoded { state_bytes }
import ./authors { write_game }
import ./fixtures { Game }
import ./history { max_moves }

// In each, the story lets go of `cargo`, which is far larger than the heap began.
const ways_to_let_go: List<Text> = [
  // It was in the things that were last in reach.
  `on reach { return [{ name: "box", cargo: cargo }] } on "go <it>" { cargo = nothing }`,

  // It was held by calls that a mistake cut short.
  `fn dive(held, n) { if n > 0 { dive(held, n - 1) } say 1 / n } on "go box" { var held = cargo cargo = nothing dive(held, 30) }`,

  // It was a field of a thing that then lost its shape.
  `thing box {} on "go box" { box.a = 1 box.cargo = cargo box["new {1}"] = 1 box.cargo = nothing cargo = nothing }`,

  // It was an item of a list that then outgrew its fields.
  `var box = [1, 2] on "go box" { box[2] = cargo push(box, 3) box[2] = 2 cargo = nothing }`,
]

test "what the story has let go of is given back" {
  source = each(ways_to_let_go) + `
    var cargo = []
    on start { for n in 1 to 5000 { push(cargo, n) } }
    on "wait" { for n in 1 to 20 { var dust = [n] } }
    `
  settings = Settings { nursery_size: 256, old_size: 2048, major_every: 15 }
  var game = Game.load(source, settings)
  empty_size = game.machine.heap.words.size
  game.machine.start()
  game.play("wait")
  expect game.machine.heap.words.size > empty_size + 5000
  game.play_leniently("go box")
  for _ in 0..max_moves + 1 { game.play("wait") }
  expect game.machine.heap.words.size == empty_size
}

test "a register that no turn writes doesn't keep the whole trail alive" {
  source = `
    var last = nothing
    on start { var first = {} last = first }
    on "walk" { var pace = 1 last.next = { pace: pace } last = last.next }
    `

  // The remembered moves need about 1,200 words, and the whole trail would need over 30,000.
  settings = Settings { nursery_size: 256, old_size: 4096 }
  var game = Game.load(source, settings)
  empty_size = game.machine.heap.stats.largest_heap
  game.machine.start()
  for _ in 0..10_000 { game.play("walk") }
  expect game.machine.heap.stats.largest_heap == empty_size
}

test "nothing that the machine has finished with keeps a growing chain alive" {
  // The head of the chain is left in the register that's then the home of `step`.
  source = `
    var last = {}
    fn grow(step) { for n in 1 to 20000 { last.next = { name: "link {n * step}" } last = last.next } }
    on start { if true { var head = last.next or last } var step = 1 EACH }
    `.replace(
    "EACH",
    each("grow(step)", "for n in 1 to 20000 \{ last.next = \{} last = last.next }"),
  )
  var game = Game.load(source, Settings { nursery_size: 256, old_size: 4096 })
  empty_size = game.machine.heap.stats.largest_heap
  game.machine.start()
  expect game.machine.heap.stats.largest_heap == empty_size
}

// Returns the words that survive, with a collection before every allocation. Before each statement,
// the story makes a list with these items, puts it in several locals, and lets go of them all.
fn survivors_among_litter(seed: u32, items: Str) -> Int {
  locals = List.filled_by(5, n => "var litter{n} = litter[1]").join(" ")
  (source, commands) =
    write_game(seed, "if true \{ var litter = [{items}] litter[1] = litter {locals} } ")
  settings = Settings { nursery_size: 1024, old_size: 1024, minor_every: 1 }
  var game = Game.start_leniently(source, settings)
  for command in commands.lines() { game.play_leniently(command) }
  game.machine.heap.stats.copied
}

test "what a generated story has let go of never survives a collection" (seed: u32) {
  set_time_limit(120s)
  expect survivors_among_litter(seed, "0") == survivors_among_litter(seed, "0, 0")
}

const steady_world = `
  var all = [{ n: 0 }, [0], { n: 0 }, [0]]
  var row = []
  var last = {}
  var newest = { n: 0 }
  on start { for n in 1 to 40 { push(row, { n: n }) } }
  fn long_list() { var list = [] for n in 1 to 20 { push(list, n) } return list }
  on "go" { all[1].n += 1 }
  `

// However often these are done, the story keeps no more than it did.
table Routine          | statements: Str {
  replace_thing        | `all[1].n += 1 all[1] = { n: 0 }`
  replace_list         | `push(all[2], 1) all[2] = [0]`
  replace_shapeless    | `all[3]["odd key"] = 2 all[3] = {} all[3]["odd key"] = 1`
  replace_long_list    | `all[4][1] = {} all[4] = long_list()`
  replace_in_long_list | `var at = random(40) row[at].n += 1 row[at] = { n: 0 }`
  queue                | `row[1].n += 1 remove(row, row[1]) push(row, { n: 0 })`
  link_back            | `newest.earlier = nothing newest = { earlier: newest }`
  link_forward         | `last.next = { text: "step {random(1000000)}" } last = last.next`
  queue_briefly        | `var it = { n: 0, seen: last } push(row, it) push(row, 0) remove(row, it) pop(row)`
}

fn expect_level_memory(round: [Routine], has_undos: Bool) {
  source = steady_world
    + Routine.all.map(routine => "on \"{routine.name}\" \{ {routine.statements} pass }").join(" ")
  var game = Game.start(source, Settings { nursery_size: 256, old_size: 8192 })
  (before, size) = (state_bytes(game.machine), game.machine.heap.stats.largest_heap)
  game.play("go")
  for _ in 0..3000 {
    for routine in round { game.play(routine.name) }
    if has_undos {
      for line in ["go", round[0].name, "/undo"] { game.play(line) }
    }
  }

  expect game.machine.heap.stats.largest_heap == size
  expect game.machine.undo() is not none and state_bytes(game.machine) == before
}

test "commands that aren't understood stay in a small heap, and are undone" {
  set_time_limit(120s)
  expect_level_memory([each(Routine.all)], has_undos: each(false, true))
}

type Round = List<Routine> where 1 <= it.size <= 4

test "any mix of commands that aren't understood stays in a small heap, and is undone" (
  round: Round,
  has_undos: Bool,
) {
  set_time_limit(120s)
  expect_level_memory(round, has_undos)
}
