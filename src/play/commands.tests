import random
import /src/heap/heap { Settings }
import ./fixtures { never_collecting, play, play_briefly, play_with }

const pantry = `
  thing tin { name: "Red Tin", words: "box" }
  thing jar { name: "red jar" }
  thing moon { name: "moon" }
  var turns = 0
  on reach { return [tin, jar] }
  on turn { turns += 1 }
  on "take|get <it>", "pick <it> up" { if it.held { pass } it.held = true say "Took {it}." }
  on "take [what]" { say "No {what}." }
  on "put <it> in <box>", "fill <box> with <it>" { say "{it} -> {box}" }
  on "turns" { say turns }
  on "oops" { say "before" say fails(1) }
  on "quit" { say "Bye." quit }
  fn fails(n) { return n.name }
  on "write [a] on [b]" { say "{a} / {b}" }
  `

fn in_pantry(commands: Str) -> Text { play(pantry, commands) }

test in_pantry {
  "GET the red box!"                                    => "Took Red Tin."
  "pick jar up"                                         => "Took red jar."
  "take red\ntake red\ntake red"                        => "Took Red Tin.\nTook red jar.\nNo red."
  "take the moon\ntake the\ntake jar jar\ntake tin jar" => "No the moon.\nNo the.\nNo jar jar.\nNo tin jar."
  "put tin in a jar\nfill tin with jar"                 => "Red Tin -> red jar\nred jar -> Red Tin"
  "take\n\n?\nget jar\nturns"                           => "I don't understand that.\nTook red jar.\n1"
  "oops\nget jar"                                       => "before\nline 13: `.name` needs a thing, but got a number\nTook red jar."
  "quit\nturns"                                         => "Bye."
}

test "a run of commands tries patterns and things in order, and counts only those that are taken" {
  commands = "Pick the RED up!;take red;take red;take the moon;get moon;fill a box with jar red;"
    + "put jar jar in tin;write on on on, on;?;turns;quit;turns"
  expect play_briefly(pantry, commands)
    == "Took Red Tin.;Took red jar.;No red.;No the moon.;?;red jar -> Red Tin;?;on / on on;6;Bye."
}

test "only a list of things is in reach, and a handler can't disturb it" {
  expect play(`on "x <it>" {}`, "x y") == "I don't understand that."
  expect play("on reach \{ return {each("1", "[1]")} } on \"<it>\" \{}", "x")
    == "line 1: `on reach` has to return a list of things"

  // A handler that empties the list doesn't disturb the parses that are left.
  expect play(
    `var all = [{ name: "a x" }, { name: "b x" }] on reach { return all } on "<it>" { pop(all) say it pass }`,
    "x",
  ) == "a x\nb x\nI don't understand that."
}

test "an article at the start of a phrase is never taken for a name" {
  story =
    `on reach { return [{ name: "button B" }, { name: "button A" }] } on "press <it>" { say it }`
  expect play(story, "press a\npress button a\npress a button")
    == "I don't understand that.\nbutton A\nbutton B"
}

test "`on reach` runs once a slot needs it, even in a pattern that can't fit" {
  story = `on reach { say "reach" return [] } on "put|put <a> in <b>" {} on "[all]" { say all }`
  expect play(story, "put\nput x\nget x") == "put\nreach\nput x\nget x"
}

expect play(`on "say [what]" { say what }`, "say Supercalifragilistic, É!")
  == "supercalifragilistic é"

test "a long command isn't split every which way" {
  expect play_with(never_collecting, `on "[a] [b] [c] [d] end" {}`, "word ".repeat(3000))
    == "I don't understand that."
}

test "a command whose words can name things in many ways is quick to refuse" {
  slots = List.filled_by(40, n => "<s{n}>").join(" ")
  story = `on reach { return [{ name: "red tin" }] }` + " on \"{slots} end\" \{}"
  expect play_with(never_collecting, story, "red tin ".repeat(40)) == "I don't understand that."
}

test "any pattern of the greatest length is quick to refuse a command" (seed: u32) {
  var rng = random.new(seed)
  text_odds = 1 + rng.below(100)
  parts =
    List.filled_by(max_parts - 1, n => if rng.below(text_odds) == 0 { "[s{n}]" } else { "<s{n}>" })
  words = List.filled_by(300, _ => ["red", "tin", "jar", "the"][rng.below(4)])
  story = `on reach { return [{ name: "the red tin" }, { name: "red jar" }] }`
    + " on \"{parts.join(" ")} end\" \{}"
  expect play_with(Settings {}, story, words.join(" ")) == "I don't understand that."
}

table Word | text: Str {
  red      | "red"
  tin      | "tin"
  jar      | "jar"
  the      | "the"
}

type Piece = word(Word) | thing | text
type Pattern = List<Piece> where 1 <= it.size <= 4
type Command = List<Word> where 1 <= it.size <= 6

// Lists every parse the slow way, each as what its slots stand for.
fn plain_parses(pattern: [Piece], words: [Word]) -> List<Text> {
  [piece, ..] = pattern else return if words.is_empty() { [""] } else { [] }
  var parses = List<Text>()
  for count in 1..=words.size {
    for meaning in plain_meanings(piece, words[..count]) {
      for rest in plain_parses(pattern[1..], words[count..]) { parses.push(meaning + rest) }
    }
  }

  parses
}

fn plain_meanings(piece: Piece, phrase: [Word]) -> List<Text> {
  match piece {
    :word(word) => if phrase == [word] { [""] } else { [] }
    :text => ["({phrase.map(word => word.text).join(" ")})"]
    :thing => {
      named = phrase.strip_prefix([Word.the]) else phrase
      [Word.tin, :jar]
        .filter(
          noun => named == [noun]
            or named == [:red]
            or named == [:red, noun]
            or named == [noun, :red]
        )
        .map(noun => "(red {noun.text})")
    }
  }
}

test "a handler that always passes sees every parse, in order" (
  pattern: Pattern,
  command: Command,
) {
  var parts = List<Text>(), shown = ""
  for index, piece in pattern {
    parts.push(match piece {
      :word(word) => word.text
      :thing => "<s{index}>"
      :text => "[s{index}]"
    })

    if piece is not :word(_) { shown.add("(\{s{index}})") }
  }

  source = `on reach { return [{ name: "red tin" }, { name: "red jar" }] }`
    + " on \"{parts.join(" ")}\" \{ say \"{shown}\" pass }"
  expected = plain_parses(pattern, command) + ["I don't understand that."]
  expect play(source, command.map(word => word.text).join(" ")) == expected.join("\n")
}
