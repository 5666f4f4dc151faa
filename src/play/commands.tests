import random
import /src/heap/heap { Settings }
import ./authors { write_game }
import ./fixtures { Game, never_collecting, play, play_with }
import ./history { max_moves }
import ./reach { Link }

const pantry = `
  thing tin { name: "Red Tin", words: "box" }
  thing jar { name: "red jar" }
  thing moon { name: "moon" }
  var turns = 0
  on reach { return [tin, jar] }
  on turn { turns += 1 }
  on "take|get <it>", "pick <it> up" { if it.held { pass } it.held = true say "Took {it}." }
  on "take [what]" { say "No {what}." }
  on "put <it> in <box>", "fill <box> with <it>" { say "{it} -> {box}" }
  on "turns" { say turns }
  on "oops" { say "before" say fails(1) }
  on "quit" { quit }
  fn fails(n) { return n.name }
  `

fn in_pantry(commands: Str) -> Text { play(pantry, commands) }

test in_pantry {
  "GET the red box!"                                    => "Took Red Tin."
  "pick jar up"                                         => "Took red jar."
  "take red\ntake red\ntake red"                        => "Took Red Tin.\nTook red jar.\nNo red."
  "take the moon\ntake the\ntake jar jar\ntake tin jar" => "No the moon.\nNo the.\nNo jar jar.\nNo tin jar."
  "put tin in a jar\nfill tin with jar"                 => "Red Tin -> red jar\nred jar -> Red Tin"
  "take\n\n?\nget jar\nturns"                           => "I don't understand that.\nTook red jar.\n1"
  "oops\nget jar"                                       => "before\nline 13: `.name` needs a thing, but got a number\nTook red jar."
  "quit\nturns"                                         => ""
}

test "what's within reach" {
  expect play(`on "x <it>" {}`, "x y") == "I don't understand that."
  expect play("on reach \{ return {each("1", "[1]")} } on \"<it>\" \{}", "x")
    == "line 1: `on reach` has to return a list of things"

  // A handler that empties the list doesn't disturb the parses that are left.
  expect play(
    `var all = [{ name: "a x" }, { name: "b x" }] on reach { return all } on "<it>" { pop(all) say it pass }`,
    "x",
  ) == "a x\nb x\nI don't understand that."
}

test "an article at the start of a phrase is never taken for a name" {
  story =
    `on reach { return [{ name: "button B" }, { name: "button A" }] } on "press <it>" { say it }`
  expect play(story, "press a\npress button a\npress a button")
    == "I don't understand that.\nbutton A\nbutton B"
}

test "`on reach` runs once a slot needs it, even in a pattern that can't fit" {
  story = `on reach { say "reach" return [] } on "put|put <a> in <b>" {} on "[all]" { say all }`
  expect play(story, "put\nput x\nget x") == "put\nreach\nput x\nget x"
}

expect play(`on "say [what]" { say what }`, "say Supercalifragilistic, É!")
  == "supercalifragilistic é"

test "a long command isn't split every which way" {
  expect play_with(never_collecting, `on "[a] [b] [c] [d] end" {}`, "word ".repeat(3000))
    == "I don't understand that."
}

test "nor is one whose words can name things in many ways" {
  slots = List.filled_by(40, n => "<s{n}>").join(" ")
  story = `on reach { return [{ name: "red tin" }] }` + " on \"{slots} end\" \{}"
  expect play_with(never_collecting, story, "red tin ".repeat(40)) == "I don't understand that."
}

test "any pattern of the greatest length is quick to refuse a command" (seed: u32) {
  var rng = random.new(seed)
  text_odds = 1 + rng.below(100)
  parts =
    List.filled_by(max_parts - 1, n => if rng.below(text_odds) == 0 { "[s{n}]" } else { "<s{n}>" })
  words = List.filled_by(300, _ => ["red", "tin", "jar", "the"][rng.below(4)])
  story = `on reach { return [{ name: "the red tin" }, { name: "red jar" }] }`
    + " on \"{parts.join(" ")} end\" \{}"
  expect play_with(Settings {}, story, words.join(" ")) == "I don't understand that."
}

// Returns the roots, cards and words that each minor collection visits, once the world is old.
fn work_of_rubbing(stone_count: Int, reach: Str) -> (Int, Int, Int) {
  source = `
    var stones = []
    on start { for n in 1 to COUNT { push(stones, { name: "stone" }) } }
    on reach { return REACH }
    on "rub <it>" { for n in 1 to 300 { var dust = [n, n] } }
    `
  story = source.replace("COUNT", "{stone_count}").replace("REACH", reach)
  var game = Game.start(story, Settings { nursery_size: 256 })
  for _ in 0..10 { game.play("rub stone") }
  before = game.machine.heap.stats
  for _ in 0..10 { game.play("rub stone") }
  after = game.machine.heap.stats
  pauses = after.minor.count() - before.minor.count()
  expect pauses >= 30
  (
    (after.roots_scanned - before.roots_scanned).ceil_div(pauses),
    (after.cards_scanned - before.cards_scanned).ceil_div(pauses),
    (after.copied - before.copied).ceil_div(pauses),
  )
}

test "a minor collection's work doesn't grow with the old things in reach" {
  reach = each("stones", `[{ name: "new stone" }] + stones`)
  (small, large) = (work_of_rubbing(300, reach), work_of_rubbing(5000, reach))
  expect large.0 == small.0 and large.1 <= small.1 and large.2 <= small.2
}

// Returns the parser's index of what's in reach, after each turn of a generated game and then one
// that doesn't need it.
fn indexes_after_turns(seed: u32, settings: Settings) -> List<List<Link>> {
  (source, commands) = write_game(seed)
  var game = Game.start_leniently(`on "wait" {}` + source, settings), indexes = List<List<Link>>()
  for command in commands.lines() {
    for line in [command, "wait"] { game.play_leniently(line) }
    indexes.push(game.parser.reach.links)
  }

  expect game.machine.heap.stats.major.count() == 0
  indexes
}

test "minor collections cost the parser nothing that it has worked out" (seed: u32) {
  set_time_limit(120s)
  busy = Settings { nursery_size: 1024, old_size: 1 << 23, minor_every: 1 }
  expect indexes_after_turns(seed, busy) == indexes_after_turns(seed, never_collecting)
}

test "nor does undoing a move that renamed nothing" {
  var game = Game.start(pantry, Settings {})
  renamings = game.machine.renamings
  for line in ["take tin", "/undo"] { game.play(line) }
  expect game.machine.renamings == renamings
    and game.parser.reach.things(game.machine.heap).size == 2
}

// In each, the story lets go of `cargo`, which is far larger than the heap began.
const ways_to_let_go: List<Text> = [
  // It was in the things that were last in reach.
  `on reach { return [{ name: "box", cargo: cargo }] } on "go <it>" { cargo = nothing }`,

  // It was held by calls that a mistake cut short.
  `fn dive(held, n) { if n > 0 { dive(held, n - 1) } say 1 / n } on "go box" { var held = cargo cargo = nothing dive(held, 30) }`,

  // It was a field of a thing that then lost its shape.
  `thing box {} on "go box" { box.a = 1 box.cargo = cargo box["new {1}"] = 1 box.cargo = nothing cargo = nothing }`,

  // It was an item of a list that then outgrew its fields.
  `var box = [1, 2] on "go box" { box[2] = cargo push(box, 3) box[2] = 2 cargo = nothing }`,
]

test "what the story has let go of is given back" {
  source = each(ways_to_let_go) + `
    var cargo = []
    on start { for n in 1 to 5000 { push(cargo, n) } }
    on "wait" { for n in 1 to 20 { var dust = [n] } }
    `
  settings = Settings { nursery_size: 256, old_size: 2048, major_every: 15 }
  var game = Game.load(source, settings)
  empty_size = game.machine.heap.words.size
  game.machine.start()
  game.play("wait")
  expect game.machine.heap.words.size > empty_size + 5000
  game.play_leniently("go box")
  for _ in 0..max_moves + 1 { game.play("wait") }
  expect game.machine.heap.words.size == empty_size
}

test "a register that no turn writes doesn't keep the whole trail alive" {
  source = `
    var last = nothing
    on start { var first = {} last = first }
    on "walk" { var pace = 1 last.next = { pace: pace } last = last.next }
    `

  // The remembered moves need about 1,200 words, and the whole trail would need over 30,000.
  settings = Settings { nursery_size: 256, old_size: 4096 }
  var game = Game.load(source, settings)
  empty_size = game.machine.heap.stats.largest_heap
  game.machine.start()
  for _ in 0..10_000 { game.play("walk") }
  expect game.machine.heap.stats.largest_heap == empty_size
}

table Word | text: Str {
  red      | "red"
  tin      | "tin"
  jar      | "jar"
  the      | "the"
}

type Piece = word(Word) | thing | text
type Pattern = List<Piece> where 1 <= it.size <= 4
type Command = List<Word> where 1 <= it.size <= 6

// Lists every parse the slow way, each as what its slots stand for.
fn plain_parses(pattern: [Piece], words: [Word]) -> List<Text> {
  [piece, ..] = pattern else return if words.is_empty() { [""] } else { [] }
  var parses = List<Text>()
  for count in 1..=words.size {
    for meaning in plain_meanings(piece, words[..count]) {
      for rest in plain_parses(pattern[1..], words[count..]) { parses.push(meaning + rest) }
    }
  }

  parses
}

fn plain_meanings(piece: Piece, phrase: [Word]) -> List<Text> {
  match piece {
    :word(word) => if phrase == [word] { [""] } else { [] }
    :text => ["({phrase.map(word => word.text).join(" ")})"]
    :thing => {
      named = phrase.strip_prefix([Word.the]) else phrase
      [Word.tin, :jar]
        .filter(
          noun => named == [noun]
            or named == [:red]
            or named == [:red, noun]
            or named == [noun, :red]
        )
        .map(noun => "(red {noun.text})")
    }
  }
}

test "a handler that always passes sees every parse, in order" (
  pattern: Pattern,
  command: Command,
) {
  var parts = List<Text>(), shown = ""
  for index, piece in pattern {
    parts.push(match piece {
      :word(word) => word.text
      :thing => "<s{index}>"
      :text => "[s{index}]"
    })

    if piece is not :word(_) { shown.add("(\{s{index}})") }
  }

  source = `on reach { return [{ name: "red tin" }, { name: "red jar" }] }`
    + " on \"{parts.join(" ")}\" \{ say \"{shown}\" pass }"
  expected = plain_parses(pattern, command) + ["I don't understand that."]
  expect play(source, command.map(word => word.text).join(" ")) == expected.join("\n")
}

const lighthouse: [u8] = embed "../../stories/lighthouse.tale"
const walkthrough: [u8] = embed "../../stories/lighthouse.txt"

test "the lighthouse can be won, and lost" {
  story = lighthouse.utf8_lossy()
  expect play(story, walkthrough.utf8_lossy()).ends_with("with 21 minutes to spare.\n\nTHE END")
  expect play(story, "i\n".repeat(41)).ends_with("letters wash up on the beach.\n\nTHE END")
}

// Returns the answer to a command that's typed after this many lines of the walkthrough.
fn in_lighthouse(line_count: Size, command: Str) -> Text {
  (story, lines) = (lighthouse.utf8_lossy(), walkthrough.utf8_lossy())
  earlier = lines.lines()[..line_count].join("\n")
  settings = Settings { nursery_size: 1024, old_size: 4096 }
  before = play_with(settings, story, earlier)
  play_with(settings, story, "{earlier}\n{command}")[before.size..].trim()
}

test in_lighthouse {
  10, "unlock iron door"            => "The door groans open."
  10, "unlock the door"             => "The door groans open."
  10, "open the door"               => "The door groans open."
  10, "unlock door with iron key"   => "The door groans open."
  17, "fill lamp with the oil"      => "The oil gurgles in."
  17, "fill lamp with can of oil"   => "The oil gurgles in."
  17, "pour the oil into lamp"      => "The oil gurgles in."
  0, "unlock door"                  => "You can't do that."
  1, "unlock door with key"         => "You have no key."
  10, "unlock door with note"       => "You can't do that."
  10, "unlock door with the"        => "You can't do that."
  10, "open note"                   => "You can't do that."
  17, "fill lamp with can of paint" => "You can't do that."
  17, "pour paint into lamp"        => "I don't understand that."
}

const lighthouse_names: List<Text> = [
  "lobster pot", "herring", "note", "vast grey cat", "iron key", "iron door", "can of oil",
  "can of paint", "box of matches", "great lamp",
]

fn last_word(name: Str) -> Text { name.words().last() else "" }

// Lists the commands that fit the pattern, with each thing in each slot, called as `call` says.
fn commands_for(parts: [Str], call: fn(Str) -> Text) -> List<Text> {
  [part, ..] = parts else return [""]
  beginnings = if part[0] is '<' | '[' {
    lighthouse_names.map(name => call(name))
  } else {
    part.split('|').map(word => {
      lighthouse_names.first_where(name => last_word(name) == word).map(name => call(name))
        else Text(word)
    })
  }

  commands_for(parts[1..], call).flat_map(rest => beginnings.map(first => "{first} {rest}"))
}

// Returns the answer to each of those commands, after this many lines of the walkthrough.
fn answers_to(pattern: Str, line_count: Size, call: fn(Str) -> Text) -> Text {
  tries = commands_for(pattern.words().list(), call).join("\n/restore a\n")
  in_lighthouse(line_count, "/save a\n{tries}")
}

test "each of the lighthouse's verbs answers a full name, or `the`, as it does the bare noun" {
  set_time_limit(120s)
  (story, line_count) = (lighthouse.utf8_lossy(), each(0, 1, 6, 8, 10, 12, 13, 14, 17))
  for line in story.lines().filter(line => line.starts_with("on \"")) {
    for pattern in line.cut('{').0.split('"').list().chunks(2).filter_map(pair => pair.get(1)) {
      bare = answers_to(pattern, line_count, last_word)
      expect answers_to(pattern, line_count, name => "the {last_word(name)}") == bare
      expect answers_to(pattern, line_count, name => name) == bare
      expect answers_to(pattern, line_count, name => "the {name}") == bare
    }
  }
}
