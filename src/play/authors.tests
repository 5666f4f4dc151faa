// Writes random games for other tests to play. `write_game` uses the whole language, and
// `write_tangle` links a few lists and things together in every way.
import random

// Each variable and function keeps to one sort, apart from rare slips, so most turns run to their
// end. Texts and lists only grow up to a small size.
type Sort = number | text | list | thing | any

data Variable { name: Text, sort: Sort }
data Function { name: Text, parameters: List<Sort>, sort: Sort }

type Author {
  rng: random.Rng,
  variables: List<Variable> = [],
  functions: List<Function> = [],
  exits: List<Text> = [],  // the statements that can leave the block that's being written
  name_count: Int = 0,
  filler: Text = "",  // goes before each statement
}

// In a template, #n, #t, #l, #o and #a stand for a number, a text, a list, a thing and anything,
// and #f for a field's name. `_` is a space or a line break.
table templates(sort: Sort) -> Str {
  :number => `(#n +_#n);(#n -_#n);(#n % 9 *_#n % 7);(#n /_3);(#n % 4);(9 /_(#n * 2 + 1));-#n;size(#l);size(#t);size(#o);random(5);random(size(#l + [1]));(number(#t) or 0);(#a and #n or #n)`
  :text   => `"{#n}";"{#a == #a} and {#n}";("Red " + "{#n}");capital(pick(nouns));pick(nouns);join([#n, #n], "{#n}");nouns[random(size(nouns))];"{pick(nouns)} {#o}{size(#t)}";(#a and #t or #t)`
  :list   => `[#a];[#a, #a, #a];([#a] +_[#a]);split(#t);fields(#o);[#n, #t, 3, 4, 5, 6, 7, 8, 9, 10, 11, 12, 13, 14, 15, 16, 17, 18, 19, #a];(#a and #l or #l)`
  :thing  => `{ #f: #a };{ name: #t, #f: #a, #f: #a };{ words: #t, #f: #a };pick(near);(#a and #o or #o)`
  :any    => `#n;#t;#l;#o;#o.#f;#o["#f"];#o[#t];(#a == #a);(#a !=_#a);(#n < #n);(#n <=_#n);(#n > #n);(#n >= #n);(not #a);(#a and_#a);(#a or_#a);(#a or #a and not #a);has(#l, #a);pop(#l);remove(#l, #a);pick(#l + [#a]);"{#o}";(#t == #t)`
}

table constants(sort: Sort) -> Str {
  :number => `0;1;2;3;7;12345678901`
  :text   => `"";"name";"x";"tin";"Red jar";"ÉPÉE, the";"eight ch";"a rather long text, of well over thirty-two bytes"`
  :list   => `[];[1, "tin"]`
  :thing  => `{};tin;jar`
  :any    => `nothing;true;false;0;"tin"`
}

const field_names = "name;words;a;b;c;d;e;f;g;h;i;j"
const statements = `say #a;say "{#a} {#t}";say "{#l}";say join(#l, ", ");#o.#f = #a;#o.#f = #a;#o.#f = nothing;#o[#t] = #a;#o["#f"] = #a;tin.count +=_#n;add(#l, #a);add(near, #o);remove(near, #o);near[random(size(near))] = #o;counts[1 + #n % 2] -= #n;#o.name = pick(nouns);dump(#o)`

const prologue = `
  thing tin { name: "Red Tin", words: "box", count: 0 }
  thing jar { name: "red jar" }
  var nouns = split("tin jar red box épée a b")
  var near = [tin, jar, tin, jar]
  var counts = [0, 0]
  fn pick(list) { return list[random(size(list))] }
  fn add(list, item) { if size(list) < 30 and list != nouns { push(list, item) } }
  fn dump(thing) { for key in fields(thing) { say "{key}: {thing[key]}" } }
  on reach { return near }
  `

fn Author.one_of(edit self, choices: Str) -> Text {
  parts = choices.split(';').list()
  parts[@rng.below(parts.size)]
}

fn Author.any_sort(edit self) -> Sort { Sort.all[@rng.below(Sort.all.size)] }

fn Author.fill(edit self, template: Str, depth: Int) -> Text {
  pieces =
    template.replace("_", if @rng.below(3) == 0 { "\n" } else { " " }).split('#').map(x => Text(x))
  var filled = pieces[0]
  for piece in pieces[1..] {
    sort = "ntloa".find(piece[0]).map(at => Sort.all[at])
    filled.add(if sort is some(wanted) { @expression(wanted, depth) } else { @one_of(field_names) })
    filled.add(piece[1..])
  }

  filled
}

fn Author.expression(edit self, wanted: Sort, depth: Int) -> Text {
  sort = if @rng.below(150) == 0 { @any_sort() } else { wanted }
  roll = @rng.below(10)
  if depth > 0 and roll < 4 { return @fill(@one_of(templates(sort)), depth - 1) }
  if depth > 0
      and roll < 6
      and @rng.choice(@functions.filter(f => f.sort == sort)) is some(called) {
    return "{called.name}({called.parameters.map(each => @expression(each, depth - 1)).join(", ")})"
  }

  if roll < 9 and @rng.choice(@variables.filter(v => v.sort == sort)) is some(variable) {
    return variable.name
  }

  "({@one_of(constants(sort))})"
}

fn Author.declare(edit self, sort: Sort) -> Text {
  @name_count += 1
  @variables.push(Variable { name: "v{@name_count}", sort })
  "v{@name_count}"
}

fn Author.definition(edit self) -> Text {
  sort = @any_sort()
  value = @expression(sort, 2)
  "var {@declare(sort)} = {value}"
}

fn Author.block(edit self, depth: Int, exits: [Text] = [], last: Str = "") -> Text {
  (variable_count, exit_count) = (@variables.size, @exits.size)
  @exits.extend(exits)
  lines = List.filled_by(@rng.below(4), _ => "{@filler}{@statement(depth)}")
  ending = @fill(last, 2)
  @variables.truncate(variable_count)
  @exits.truncate(exit_count)
  "\{\n{lines.join("\n")}\n{ending}}"
}

fn Author.statement(edit self, depth: Int) -> Text {
  match @rng.below(if depth > 0 { 14 } else { 9 }) {
    0 | 1 => @definition()
    2 | 3 => {
      variable = @rng.choice(@variables) else panic("there are globals")
      sign = if variable.sort == :number { @one_of("=;+=;-=") } else { "=" }
      "{variable.name} {sign} {@expression(variable.sort, 2)}"
    }
    4 => "if {@expression(:any, 2)} \{ {@fill(@rng.choice(@exits) else "", 1)} }"
    5..=8 => {
      statement = @one_of(statements)
      @fill(
        if statement.starts_with("#o") {
          "if true \{ var it = #o it{statement[2..]} }"
        } else {
          statement
        },
        2,
      )
    }
    9 => "if {@expression(:any, 3)} {@block(depth - 1)}"
    10 => "if {@expression(:any, 2)} {@block(depth - 1)} else {@block(depth - 1)}"
    11 => @loop_over(:number, "#n % 3 to #n % 4", depth)
    12 => @loop_over(:any, "#l", depth)
    else =>
      "while random(3) > 1 and {@expression(:any, 1)} {@block(depth - 1, ["break", "continue"])}"
  }
}

fn Author.loop_over(edit self, sort: Sort, template: Str, depth: Int) -> Text {
  range = @fill(template, 1)
  text = "for {@declare(sort)} in {range} {@block(depth - 1, ["break", "continue"])}"
  @variables.pop()
  text
}

// A function calls only those above it, and sometimes itself.
fn Author.function(edit self) -> Text {
  (name, sort) = ("f{@functions.size}", @any_sort())
  parameters = List.filled_by(@rng.below(4), _ => @any_sort())
  names = parameters.map(each => @declare(each)).join(", ")
  answer = "return #{Char("ntloa"[Int(sort)])}"
  again = if @rng.below(4) == 0 { "if random(3) == 1 \{ say {name}({names}) }" } else { "" }
  body = @block(@rng.below(2), [answer], "{again} {answer}")
  @variables.truncate(@variables.size - parameters.size)
  @functions.push(Function { name, parameters, sort })
  "fn {name}({names}) {body}"
}

fn Author.handler(edit self) -> Text {
  outer_count = @variables.size
  parts = List.filled_by(1 + @rng.below(3), _ => match @rng.below(5) {
    0 | 1 => "<{@declare(:thing)}>"
    2 => "[{@declare(:text)}]"
    else => @one_of("go;go|red;tin;the;ÉPÉE")
  })

  slots = @variables[outer_count..].map(slot => slot.name).join(", ")
  body = @block(2, ["pass", "pass", "return"], "say [{slots}] {@one_of(";pass")}")
  @variables.truncate(outer_count)
  "on \"{parts.join(" ")}\" {body}"
}

// Returns a story and its commands.
pub fn write_game(seed: u32, filler: Str = "") -> (Text, Text) {
  var author = Author { rng: random.new(seed), filler }, parts: List<Text> = [prologue]
  for sort in Sort.all {
    parts.push("var {author.declare(sort)} = {author.one_of(constants(sort))}")
  }

  for _ in 0..6 { parts.push(author.function()) }
  for _ in 0..2 { parts.push(author.definition()) }
  for _ in 0..8 { parts.push(author.handler()) }
  parts.push("on \"[rest]\" {author.block(2, ["return"])} on turn {author.block(2, ["return"])}")
  commands = List.filled_by(12, _ => {
    List
      .filled_by(1 + author.rng.below(4), _ => author.one_of("go;red;Tin,;jar;box;the;a;Épée"))
      .join(" ")
  })

  (parts.join("\n"), commands.join("\n"))
}

// Returns a generated game with some of these lines among its commands. It doesn't understand all.
pub fn write_game_with(seed: u32, lines: [Text]) -> (Text, Text) {
  (source, commands) = write_game(seed)
  var rng = random.new(seed), mixed = ""
  for command in commands.lines() {
    mixed.add("{command}\n")
    while rng.below(5) < 2 { mixed.add("{lines[rng.below(lines.size)]}\n") }
  }

  (source.replace(`on "[rest]"`, `on "go|red|tin|jar [rest]"`), mixed)
}

// Has a generated story call `every` in the middle of its expressions, and number its things.
pub fn with_every(source: Str) -> Text {
  var spying = source
    .replace("(\{})", "(\{ a: 1 })")
    .replace("([])", `(every("name"))`)
    .replace("(nothing)", "(spy(nothing))")
    .replace("(0)", `(size(every("id")))`)
    .replace("(7)", "(spy(7))")
    .replace("pick(nouns)", "spy(pick(nouns))")
  for field in "name words a b c d e f g h i j".words() {
    spying = spying.replace("\{ {field}: ", "\{ id: next_id(), {field}: ")
  }

  `
    var ids = 0
    fn next_id() { ids += 1 return ids }
    fn spy(value) { var seen = [] for it in every("id") { push(seen, it.id) } say seen return value }
    `
    + spying
}

// Returns commands for stories/warren.tale.
pub fn wander(seed: u32) -> Text {
  var author = Author { rng: random.new(seed) }
  moves = "n;s;e;w;go north;look;map;i;sleep;take trinket;pick up a tin bell;x ring;drop trinket;offer trinket;chalk hi;journal"
  List.filled_by(100, _ => author.one_of(moves)).join("\n")
}

// In these, A, B and C stand for any of the story's variables. Many will be mistakes, such as
// pushing onto a text, and those have to be reported the same way under every schedule too.
const actions: List<Text> = [
  "A = [B, C]",
  `A = { name: "t{random(99)}", link: B }`,
  `A = "{size(B)} of {random(1000000000)}"`,
  "push(A, B)",
  `for n in 1 to 9 { push(A, [B, "i{n}"]) }`,
  "A[random(size(A))] = B",
  "A = B[random(size(B))]",
  "A = pop(B)",
  "remove(A, B)",
  "A.link = B",
  "A = B.link",
  `A["k{random(3)}"] = B`,
  `A = B["k{random(3)}"]`,
  "A = fields(B)",
  "if size(B) < 30 \{ A = B + [C] }",
  `A = split("{size(B)} more words")`,
  "say [A == B, has(A, C)]",
  "say A",
  "dump(A)",
]

// `dump` prints all that can be reached, and which parts are shared. It tells the sorts apart by
// how they're shown, since the language has no other way.
const dumper = `
  var a = [] var b = {} var c = [b] var d = { link: c }
  on "dump" { dump([a, b, c, d]) }
  fn dump(root) {
    var met = [root]
    for value in met {
      var parts = []
      if "{[value]}" == "[a list]" { parts = value }
      if value and is_thing(value) { for key in fields(value) { push(parts, value[key]) } }
      var places = []
      for part in parts {
        if not has(met, part) { push(met, part) }
        for at in 1 to size(met) { if met[at] == part { push(places, at) } }
      }
      say "{value} {places}"
    }
  }
  fn is_thing(value) { return value != "{value}" and "{[value]}" != "[a list]" }
  `

// Returns a story and its commands, the last of which prints all that the others have built.
pub fn write_tangle(seed: u32) -> (Text, Text) {
  var rng = random.new(seed), source = Text(dumper), commands = ""
  for turn in 0..60 {
    var action = actions[rng.below(actions.size)]
    for name in ["A", "B", "C"] {
      action = action.replace(name, ["a", "b", "c", "d"][rng.below(4)])
    }

    source.add("\non \"do{turn}\" \{ {action} }")
    commands.add("do{turn}\n")
  }

  (source, commands + "dump")
}
