// Writes random stories that use the whole language, and compares the ways of playing them.
import random
import /src/heap/heap { Settings }
import /src/language/compiler { compile }
import /src/language/program { first_always_used }
import ./fixtures { Game, never_collecting, play, play_with }
import ./plain { play_plainly }

// Each variable and function keeps to one sort, apart from rare slips, so most turns run to their
// end. Texts and lists only grow up to a small size.
type Sort = number | text | list | thing | any

data Variable { name: Text, sort: Sort }
data Function { name: Text, parameters: List<Sort>, sort: Sort }

type Author {
  rng: random.Rng,
  variables: List<Variable> = [],
  functions: List<Function> = [],
  exits: List<Text> = [],  // the statements that can leave the block that's being written
  name_count: Int = 0,
  filler: Text = "",  // goes before each statement
}

// In a template, #n, #t, #l, #o and #a stand for a number, a text, a list, a thing and anything,
// and #f for a field's name. `_` is a space or a line break.
table templates(sort: Sort) -> Str {
  :number => `(#n +_#n);(#n -_#n);(#n % 9 *_#n % 7);(#n /_3);(#n % 4);(9 /_(#n * 2 + 1));-#n;size(#l);size(#t);size(#o);random(5);random(size(#l + [1]));(number(#t) or 0);(#a and #n or #n)`
  :text   => `"{#n}";"{#a == #a} and {#n}";("Red " + "{#n}");capital(pick(nouns));pick(nouns);join([#n, #n], "{#n}");nouns[random(size(nouns))];"{pick(nouns)} {#o}{size(#t)}";(#a and #t or #t)`
  :list   => `[#a];[#a, #a, #a];([#a] +_[#a]);split(#t);fields(#o);[#n, #t, 3, 4, 5, 6, 7, 8, 9, 10, 11, 12, 13, 14, 15, 16, 17, 18, 19, #a];(#a and #l or #l)`
  :thing  => `{ #f: #a };{ name: #t, #f: #a, #f: #a };{ words: #t, #f: #a };pick(near);(#a and #o or #o)`
  :any    => `#n;#t;#l;#o;#o.#f;#o["#f"];#o[#t];(#a == #a);(#a !=_#a);(#n < #n);(#n <=_#n);(#n > #n);(#n >= #n);(not #a);(#a and_#a);(#a or_#a);(#a or #a and not #a);has(#l, #a);pop(#l);remove(#l, #a);pick(#l + [#a]);"{#o}";(#t == #t)`
}

table constants(sort: Sort) -> Str {
  :number => `0;1;2;3;7;12345678901`
  :text   => `"";"name";"x";"tin";"Red jar";"ÉPÉE, the";"eight ch";"a rather long text, of well over thirty-two bytes"`
  :list   => `[];[1, "tin"]`
  :thing  => `{};tin;jar`
  :any    => `nothing;true;false;0;"tin"`
}

const field_names = "name;words;a;b;c;d;e;f;g;h;i;j"
const statements = `say #a;say "{#a} {#t}";say "{#l}";say join(#l, ", ");#o.#f = #a;#o.#f = #a;#o.#f = nothing;#o[#t] = #a;#o["#f"] = #a;tin.count +=_#n;add(#l, #a);add(near, #o);remove(near, #o);near[random(size(near))] = #o;counts[1 + #n % 2] -= #n;#o.name = pick(nouns);dump(#o)`

const prologue = `
  thing tin { name: "Red Tin", words: "box", count: 0 }
  thing jar { name: "red jar" }
  var nouns = split("tin jar red box épée a b")
  var near = [tin, jar, tin, jar]
  var counts = [0, 0]
  fn pick(list) { return list[random(size(list))] }
  fn add(list, item) { if size(list) < 30 and list != nouns { push(list, item) } }
  fn dump(thing) { for key in fields(thing) { say "{key}: {thing[key]}" } }
  on reach { return near }
  `

fn Author.one_of(edit self, choices: Str) -> Text {
  parts = choices.split(';').list()
  parts[@rng.below(parts.size)]
}

fn Author.any_sort(edit self) -> Sort { Sort.all[@rng.below(Sort.all.size)] }

fn Author.fill(edit self, template: Str, depth: Int) -> Text {
  pieces =
    template.replace("_", if @rng.below(3) == 0 { "\n" } else { " " }).split('#').map(x => Text(x))
  var filled = pieces[0]
  for piece in pieces[1..] {
    sort = "ntloa".find(piece[0]).map(at => Sort.all[at])
    filled.add(if sort is some(wanted) { @expression(wanted, depth) } else { @one_of(field_names) })
    filled.add(piece[1..])
  }

  filled
}

fn Author.expression(edit self, wanted: Sort, depth: Int) -> Text {
  sort = if @rng.below(150) == 0 { @any_sort() } else { wanted }
  roll = @rng.below(10)
  if depth > 0 and roll < 4 { return @fill(@one_of(templates(sort)), depth - 1) }
  if depth > 0
      and roll < 6
      and @rng.choice(@functions.filter(f => f.sort == sort)) is some(called) {
    return "{called.name}({called.parameters.map(each => @expression(each, depth - 1)).join(", ")})"
  }

  if roll < 9 and @rng.choice(@variables.filter(v => v.sort == sort)) is some(variable) {
    return variable.name
  }

  "({@one_of(constants(sort))})"
}

fn Author.declare(edit self, sort: Sort) -> Text {
  @name_count += 1
  @variables.push(Variable { name: "v{@name_count}", sort })
  "v{@name_count}"
}

fn Author.definition(edit self) -> Text {
  sort = @any_sort()
  value = @expression(sort, 2)
  "var {@declare(sort)} = {value}"
}

fn Author.block(edit self, depth: Int, exits: [Text] = [], last: Str = "") -> Text {
  (variable_count, exit_count) = (@variables.size, @exits.size)
  @exits.extend(exits)
  lines = List.filled_by(@rng.below(4), _ => "{@filler}{@statement(depth)}")
  ending = @fill(last, 2)
  @variables.truncate(variable_count)
  @exits.truncate(exit_count)
  "\{\n{lines.join("\n")}\n{ending}}"
}

fn Author.statement(edit self, depth: Int) -> Text {
  match @rng.below(if depth > 0 { 14 } else { 9 }) {
    0 | 1 => @definition()
    2 | 3 => {
      variable = @rng.choice(@variables) else panic("there are globals")
      sign = if variable.sort == :number { @one_of("=;+=;-=") } else { "=" }
      "{variable.name} {sign} {@expression(variable.sort, 2)}"
    }
    4 => "if {@expression(:any, 2)} \{ {@fill(@rng.choice(@exits) else "", 1)} }"
    5..=8 => {
      statement = @one_of(statements)
      @fill(
        if statement.starts_with("#o") {
          "if true \{ var it = #o it{statement[2..]} }"
        } else {
          statement
        },
        2,
      )
    }
    9 => "if {@expression(:any, 3)} {@block(depth - 1)}"
    10 => "if {@expression(:any, 2)} {@block(depth - 1)} else {@block(depth - 1)}"
    11 => @loop_over(:number, "#n % 3 to #n % 4", depth)
    12 => @loop_over(:any, "#l", depth)
    else =>
      "while random(3) > 1 and {@expression(:any, 1)} {@block(depth - 1, ["break", "continue"])}"
  }
}

fn Author.loop_over(edit self, sort: Sort, template: Str, depth: Int) -> Text {
  range = @fill(template, 1)
  text = "for {@declare(sort)} in {range} {@block(depth - 1, ["break", "continue"])}"
  @variables.pop()
  text
}

// A function calls only those above it, and sometimes itself.
fn Author.function(edit self) -> Text {
  (name, sort) = ("f{@functions.size}", @any_sort())
  parameters = List.filled_by(@rng.below(4), _ => @any_sort())
  names = parameters.map(each => @declare(each)).join(", ")
  answer = "return #{Char("ntloa"[Int(sort)])}"
  again = if @rng.below(4) == 0 { "if random(3) == 1 \{ say {name}({names}) }" } else { "" }
  body = @block(@rng.below(2), [answer], "{again} {answer}")
  @variables.truncate(@variables.size - parameters.size)
  @functions.push(Function { name, parameters, sort })
  "fn {name}({names}) {body}"
}

fn Author.handler(edit self) -> Text {
  outer_count = @variables.size
  parts = List.filled_by(1 + @rng.below(3), _ => match @rng.below(5) {
    0 | 1 => "<{@declare(:thing)}>"
    2 => "[{@declare(:text)}]"
    else => @one_of("go;go|red;tin;the;ÉPÉE")
  })

  slots = @variables[outer_count..].map(slot => slot.name).join(", ")
  body = @block(2, ["pass", "pass", "return"], "say [{slots}] {@one_of(";pass")}")
  @variables.truncate(outer_count)
  "on \"{parts.join(" ")}\" {body}"
}

// Returns a story and its commands.
pub fn write_game(seed: u32, filler: Str = "") -> (Text, Text) {
  var author = Author { rng: random.new(seed), filler }, parts: List<Text> = [prologue]
  for sort in Sort.all {
    parts.push("var {author.declare(sort)} = {author.one_of(constants(sort))}")
  }

  for _ in 0..6 { parts.push(author.function()) }
  for _ in 0..2 { parts.push(author.definition()) }
  for _ in 0..8 { parts.push(author.handler()) }
  parts.push("on \"[rest]\" {author.block(2, ["return"])} on turn {author.block(2, ["return"])}")
  commands = List.filled_by(12, _ => {
    List
      .filled_by(1 + author.rng.below(4), _ => author.one_of("go;red;Tin,;jar;box;the;a;Épée"))
      .join(" ")
  })

  (parts.join("\n"), commands.join("\n"))
}

test "a generated story prints the same as the plain version, under every schedule" (seed: u32) {
  set_time_limit(120s)
  (source, commands) = write_game(seed)
  trace(source)
  expect compile(source) succeeds
  _ = play(source, commands)
}

test "so does one whose handlers have about as many locals as can be left unused" (seed: u32) {
  set_time_limit(120s)
  (source, commands) = write_game(seed)
  locals = List.filled_by(first_always_used - seed % 8, n => "var spare{n} = {n}").join(" ")
  lines =
    source.lines().map(line => if line.starts_with("on \"") { "{line} {locals}" } else { line })
  expect compile(lines.join("\n")) succeeds
  _ = play(lines.join("\n"), commands)
}

// Returns the words that survive, with a collection before every allocation. Before each statement,
// the story makes a list with these items, puts it in several locals, and lets go of them all.
fn survivors_among_litter(seed: u32, items: Str) -> Int {
  locals = List.filled_by(5, n => "var litter{n} = litter[1]").join(" ")
  (source, commands) =
    write_game(seed, "if true \{ var litter = [{items}] litter[1] = litter {locals} } ")
  settings = Settings { nursery_size: 1024, old_size: 1024, minor_every: 1 }
  var game = Game.start_leniently(source, settings)
  for command in commands.lines() { game.play_leniently(command) }
  game.machine.heap.stats.copied
}

test "what a generated story has let go of never survives a collection" (seed: u32) {
  set_time_limit(120s)
  expect survivors_among_litter(seed, "0") == survivors_among_litter(seed, "0, 0")
}

const warren: [u8] = embed "../../stories/warren.tale"

test "a small warren plays the same as in the plain version" (seed: u32) {
  set_time_limit(120s)
  var author = Author { rng: random.new(seed) }
  source = warren.utf8_lossy().replace("= 400", "= 9").replace("= 250", "= 6")
  moves = "n;s;e;w;go north;look;map;i;sleep;take trinket;pick up a tin bell;x ring;drop trinket;offer trinket;chalk hi;journal"
  commands = List.filled_by(100, _ => author.one_of(moves)).join("\n")
  expect play_with(never_collecting, source, commands) == play_plainly(source, commands)
}

test "a generated story that allocates far more than most" {
  set_time_limit(120s)
  (source, commands) = write_game(3_639_818_849)
  expect play_with(never_collecting, source, commands) == play_plainly(source, commands)
}
