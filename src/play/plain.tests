// The plain version of the whole runtime, which the real one is compared with. It runs a story's
// stack code as it stands, frees nothing, tries every parse of every rule, and copies the whole
// state before each command.
import random
import unicode
import /src/language/compiler { compile }
import /src/language/lexer { Mistake }
import /src/language/story { Builtin, Element, Hook, Operator, Place, Rule, Story }

type Item = nothing | truth(Bool) | number(Int) | text(Text) | list(Size) | thing(Size)

data Fault { message: Text }
data Quit {}

data State {
  dice: random.Rng,
  globals: List<Item>,
  lists: List<List<Item>>,
  things: List<Map<Text, Item>>,
}

// A thing whose closing brace is still to come. Its values so far are on the stack.
data Literal { count: Size, names: List<Text> = [] }

type Plain {
  story: Story,
  dice: random.Rng,
  globals: List<Item>,
  stack: List<Item> = [],
  lists: List<List<Item>> = [],
  things: List<Map<Text, Item>> = [],
  reach: List<(Item, List<Text>)>? = none,  // each thing with its words, once they're needed
  output: Text = "",
  moves: List<(Text, State)> = [],
  saves: Map<Text, State> = Map(),
}

pub fn describe(mistake: Mistake) -> Text { "line {mistake.line}: {mistake.message}" }

// Returns what the story prints, with a line for each mistake. Each line of `commands` is a turn.
pub fn play_plainly(source: Str, commands: Str) -> Text {
  story = compile(source) catch e { return describe(e) }
  globals = List.filled(story.global_count, Item.nothing)
  var plain = Plain { story, dice: random.new(1), globals }
  for thing in story.things { plain.globals[thing.global] = plain.new_thing() }
  {
    plain.start() catch Mistake(e) { plain.output.add("{describe(e)}\n") }
    for command in commands.lines() {
      plain.take_turn(command) catch Mistake(e) { plain.output.add("{describe(e)}\n") }
    }
  } catch Quit(_) {}

  plain.output.trim_suffix("\n")
}

fn Plain.start(edit self) {
  for entry in copy @story.setup { _ = @run(entry, []) }
  if @story.hooks[Int(Hook.start)] is some(entry) { _ = @run(entry, []) }
}

fn plain_words(text: Str) -> List<Text> {
  var spaced = unicode.lower(text)
  for mark in ["\t", "\r", "\n", ".", ",", ";", ":", "!", "?", "\""] {
    spaced = spaced.replace(mark, " ")
  }

  spaced.split(' ').filter(word => word != "").map(word => Text(word))
}

fn Plain.take_turn(edit self, command: Str) {
  words = plain_words(command)
  if words.is_empty() { return }
  if words[0] is "/undo" | "/save" | "/restore" {
    answer = @serve(words)
    return @output.add("{answer}\n")
  }

  before = @state()
  is_taken = @obey(words) catch e {
    @remember(words, before)
    fail e
  }

  if is_taken { @remember(words, before) }
}

fn Plain.state(self) -> State {
  State { dice: @dice, globals: @globals, lists: @lists, things: @things }
}

fn Plain.go_back(edit self, state: State) {
  (@dice, @globals, @lists, @things) = (state.dice, state.globals, state.lists, state.things)
}

fn Plain.remember(edit self, words: [Text], take before: State) {
  @moves.push((words.join(" "), before))
  if @moves.size > 100 { @moves.remove(0) }
}

fn is_name(word: Str) -> Bool {
  word.size <= 40
    and word.bytes.all(byte => "abcdefghijklmnopqrstuvwxyz0123456789-".bytes.has(byte))
}

fn Plain.serve(edit self, words: [Text]) -> Text {
  match words {
    ["/undo"] => {
      (move, before) = @moves.pop() else return "There's nothing to undo."
      @go_back(before)
      "Undone: {move}"
    }
    ["/save", name] if is_name(name) => {
      @saves[name] = @state()
      "Saved."
    }
    ["/restore", name] if is_name(name) => {
      @go_back(@saves.get(name) else return "There's no such save.")
      @moves.clear()
      "Restored."
    }
    else => "Try /undo, /save NAME or /restore NAME."
  }
}

fn Plain.obey(edit self, words: [Text]) -> Bool {
  @reach = none
  for rule in copy @story.rules {
    if @fit(rule, rule.elements, words, List.filled(rule.slot_count, Item.nothing)) {
      if @story.hooks[Int(Hook.turn)] is some(entry) { _ = @run(entry, []) }
      return true
    }
  }

  @output.add("I don't understand that.\n")
  false
}

// Returns whether the handler took one of the parses.
fn Plain.fit(edit self, rule: Rule, elements: [Element], words: [Text], slots: [Item]) -> Bool {
  [element, ..] = elements else return words.is_empty() and @run(rule.entry, slots) is not none
  for count in 1..=words.size {
    for meaning in @meanings(element, words[..count]) {
      var filled = copy slots
      if element is :thing(slot) | :text(slot) { filled[slot] = meaning }
      if @fit(rule, elements[1..], words[count..], filled) { return true }
    }
  }

  false
}

fn Plain.meanings(edit self, element: Element, phrase: [Text]) -> List<Item> {
  match element {
    :word(choices) => choices.filter(id => phrase == [@story.texts[id]]).map(_ => Item.nothing)
    :text(_) => [Item.text(phrase.join(" "))]
    :thing(_) => {
      if @reach is none { @reach = @look_around() }
      named = if ["the", "a", "an"].any(word => word == phrase[0]) { phrase[1..] } else { phrase }
      if named.is_empty() or Set.of(named).size < named.size { return [] }
      (@reach else []).filter(each => named.all(word => each.1.has(word))).map(each => each.0)
    }
  }
}

fn Plain.look_around(edit self) -> List<(Item, List<Text>)> {
  entry = @story.hooks[Int(Hook.reach)] else return []
  mistake = Mistake {
    line: @story.lines[entry],
    message: "`on reach` has to return a list of things",
  }

  some(:list(list)) = @run(entry, []) else fail mistake
  @lists[list].map(item => {
    :thing(thing) = item else fail mistake
    var words = List<Text>()
    for field in ["name", "words"] {
      if @things[thing].get(field) is some(:text(text)) { words.append(plain_words(text)) }
    }

    (item, words)
  })
}

fn Plain.pop(edit self) -> ignorable Item { @stack.pop() else panic("the stack is empty") }

fn Plain.field_name(self, field: Size) -> Text { @story.texts[@story.field_names[field]] }

fn Plain.top(self) -> Item { @stack[@stack.size - 1] }

fn Plain.run(edit self, entry: Place, arguments: [Item]) -> Item? {
  @stack = arguments
  var next = entry, base = 0, callers = List<(Int, Int)>()
  var literals = List<Literal>()
  {
    loop {
      op = @story.code[next]
      next += 1
      match op {
        :push(value) => @stack.push(match (value.number(), value.truth()) {
          (some(number), _) => Item.number(number)
          (_, some(truth)) => :truth(truth)
          else => :nothing
        })
        :push_text(id) => @stack.push(:text(@story.texts[id]))
        :drop(count) => @stack.truncate(@stack.size - count)
        :duplicate(count) => @stack.append(copy @stack.last_items(count))
        :local(slot) => @stack.push(@stack[base + slot])
        :set_local(slot) => @stack[base + slot] = @pop()
        :global(number) => @stack.push(@globals[number])
        :set_global(number) => @globals[number] = @pop()
        :new_list(_) => @stack.push(@new_list([]))
        :add_item => {
          item = @pop()
          @lists[need_list(@top(), "a list")].push(item)
        }
        :new_thing(0) => @stack.push(@new_thing())
        :new_thing(count) => literals.push(Literal { count })
        :add_field(name) if not literals.is_empty() => {
          var literal = literals.remove(literals.size - 1)
          literal.names.push(@field_name(name))
          if literal.names.size < literal.count { literals.push(literal) } else { @close(literal) }
        }
        :add_field(name) | :set_field(name) => {
          (value, owner) = (@pop(), @pop())
          @set_field(need_thing(owner, "`.{@field_name(name)}`"), @field_name(name), value)
          if op is :add_field(_) { @stack.push(owner) }
        }
        :field(name) => {
          thing = need_thing(@pop(), "`.{@field_name(name)}`")
          @stack.push(@things[thing].get(@field_name(name)) else :nothing)
        }
        :indexed => {
          (position, owner) = (@pop(), @pop())
          @stack.push(
            if owner is :thing(thing) {
              @things[thing].get(need_text(position, "a thing's `[]`")) else :nothing
            } else {
              (list, index) = @locate(owner, position)
              @lists[list][index]
            }
          )
        }
        :set_indexed => {
          (value, position, owner) = (@pop(), @pop(), @pop())
          if owner is :thing(thing) {
            @set_field(thing, need_text(position, "a thing's `[]`"), value)
          } else {
            (list, index) = @locate(owner, position)
            @lists[list][index] = value
          }
        }
        :apply(operator) => {
          (right, left) = (@pop(), @pop())
          @stack.push(@apply(operator, left, right))
        }
        :invert => @stack.push(:truth(not holds(@pop())))
        :join(count) => {
          parts = @stack.split_off(@stack.size - count)
          @stack.push(:text(parts.map(part => @show(part)).join("")))
        }
        :say => {
          said = @pop()
          @output.add("{@show(said)}\n")
        }
        :jump(to) => next = to
        :jump_unless(to) => if not holds(@pop()) { next = to }
        :and_jump(to) => if holds(@top()) { @pop() } else { next = to }
        :or_jump(to) => if holds(@top()) { next = to } else { @pop() }
        :next_number(exit) => {
          number = need_number(@stack[@stack.size - 2], "`for`")
          if number > need_number(@top(), "`for`") {
            next = exit
          } else {
            @stack[@stack.size - 2] = :number(number + 1)
            @stack.push(:number(number))
          }
        }
        :next_item(exit) => {
          list = need_list(@stack[@stack.size - 2], "`for`")
          index = need_number(@top(), "`for`")
          if @lists[list].get(index) is some(item) {
            @stack[@stack.size - 1] = :number(index + 1)
            @stack.push(item)
          } else {
            next = exit
          }
        }
        :call(function, count) => {
          if callers.size == 100_000 { fail Fault { message: "calls are nested too deeply" } }
          callers.push((next, base))
          (next, base) = (@story.functions[function], @stack.size - count)
        }
        :call_builtin(builtin) => {
          given = @stack.split_off(@stack.size - builtin.parameter_count)
          @stack.push(@call_builtin(builtin, given[0], given[given.size - 1]))
        }
        :leave => {
          answer = @pop()
          @stack.truncate(base)
          caller = callers.pop() else return answer
          (next, base) = caller
          @stack.push(answer)
        }
        :pass => return none
        :quit => fail Quit {}
      }
    }
  } catch Fault(e) {
    fail Mistake { line: @story.lines[next - 1], message: e.message }
  }
}

fn holds(item: Item) -> Bool { item is not :nothing | :truth(false) }

fn sort_of(item: Item) -> Text {
  match item {
    :nothing => "nothing"
    :truth(truth) => "{truth}"
    :number(_) => "a number"
    :text(_) => "a text"
    :list(_) => "a list"
    :thing(_) => "a thing"
  }
}

fn wrong(user: Str, wanted: Str, item: Item) -> Fault {
  Fault { message: "{user} needs {wanted}, but got {sort_of(item)}" }
}

fn need_number(item: Item, user: Str) -> Int {
  if item is :number(number) { number } else { fail wrong(user, "a number", item) }
}

fn need_text(item: Item, user: Str) -> Text {
  if item is :text(text) { text } else { fail wrong(user, "a text", item) }
}

fn need_list(item: Item, user: Str) -> Size {
  if item is :list(list) { list } else { fail wrong(user, "a list", item) }
}

fn need_thing(item: Item, user: Str) -> Size {
  if item is :thing(thing) { thing } else { fail wrong(user, "a thing", item) }
}

fn Plain.new_list(edit self, take items: List<Item>) -> Item {
  @lists.push(items)
  :list(@lists.size - 1)
}

fn Plain.new_thing(edit self) -> Item {
  @things.push(Map())
  :thing(@things.size - 1)
}

fn Plain.close(edit self, literal: Literal) {
  values = @stack.split_off(@stack.size - literal.count)
  @stack.push(@new_thing())
  for index, name in literal.names { @set_field(@things.size - 1, name, values[index]) }
}

// Returns all that the story still keeps.
fn Plain.kept(self) -> Set<Item> {
  var kept = Set<Item>(), pending = @globals + @stack
  while pending.pop() is some(item) {
    if not kept.add(item) { continue }
    if item is :list(list) { pending.extend(@lists[list]) }
    if item is :thing(thing) { pending.extend(@things[thing].values()) }
  }

  kept
}

fn Plain.set_field(edit self, thing: Size, name: Str, value: Item) {
  edit fields = @things[thing]
  if value == :nothing { fields.retain((key, _) => key != name) } else { fields[name] = value }
}

fn Plain.locate(self, owner: Item, position: Item) -> (Size, Size) {
  :list(list) = owner else fail wrong("`[]`", "a list or a thing", owner)
  (number, count) = (need_number(position, "a list's `[]`"), @lists[list].size)
  if 1 <= number <= count { return (list, number - 1) }
  fail Fault { message: "there's no item {number} in a list of {count}" }
}

fn Plain.show(self, item: Item) -> Text {
  if item is :list(list) { "[{@show_items(list, ", ")}]" } else { @show_item(item) }
}

fn Plain.show_items(self, list: Size, separator: Str) -> Text {
  @lists[list].map(item => @show_item(item)).join(separator)
}

fn Plain.show_item(self, item: Item) -> Text {
  match item {
    :number(number) => "{number}"
    :text(text) => text
    :thing(thing) if @things[thing].get("name") is some(:text(name)) => name
    else => sort_of(item)
  }
}

const largest = 999_999_999_999_999_999

fn exact(answer: i128) -> Item {
  if -largest <= answer <= largest { return :number(Int(answer)) }
  fail Fault { message: "the answer has more than 18 digits" }
}

fn Plain.apply(edit self, operator: Operator, left: Item, right: Item) -> Item {
  match (operator, left, right) {
    (:equal, _, _) => :truth(left == right)
    (:not_equal, _, _) => :truth(left != right)
    (:add, :text(a), :text(b)) => :text(a + b)
    (:add, :list(a), :list(b)) => @new_list(@lists[a] + @lists[b])
    (:add, :number(a), :number(b)) => exact(i128(a) + b)
    (:subtract, :number(a), :number(b)) => exact(i128(a) - b)
    (:multiply, :number(a), :number(b)) => exact(i128(a) * b)
    (:divide | :remainder, :number(_), :number(0)) => fail Fault {
      message: "a number can't be divided by 0",
    }
    (:divide, :number(a), :number(b)) => exact(a.floor_div(b))
    (:remainder, :number(a), :number(b)) => exact(a.floor_mod(b))
    (:less, :number(a), :number(b)) => :truth(a < b)
    (:at_most, :number(a), :number(b)) => :truth(a <= b)
    (:greater, :number(a), :number(b)) => :truth(a > b)
    (:at_least, :number(a), :number(b)) => :truth(a >= b)
    else => fail Fault {
      message: "`{operator.symbol}` can't take {sort_of(left)} and {sort_of(right)}",
    }
  }
}

fn Plain.call_builtin(edit self, builtin: Builtin, first: Item, last: Item) -> Item {
  user = "`{builtin.name}`"
  match builtin {
    :size => match first {
      :list(list) => :number(@lists[list].size)
      :thing(thing) => :number(@things[thing].size)
      :text(text) => :number(text.char_count())
      else => fail wrong(user, "a list, a thing or a text", first)
    }
    :has => :truth(@lists[need_list(first, user)].has(last))
    :push => {
      @lists[need_list(first, user)].push(last)
      :nothing
    }
    :pop => @lists[need_list(first, user)].pop() else :nothing
    :remove => {
      edit items = @lists[need_list(first, user)]
      index = items.find(last) else return :truth(false)
      items.remove(index)
      :truth(true)
    }
    :fields => @new_list(@things[need_thing(first, user)].map((name, _) => Item.text(name)))
    :split => @new_list(need_text(first, user).words().map(word => Item.text(word)))
    :join => :text(@show_items(need_list(first, user), need_text(last, user)))
    :capital => {
      text = need_text(first, user)
      (initial, size) = text.bytes.decode_char(0) else return first
      :text("{unicode.title_char(initial)}{text[size..]}")
    }
    :number => {
      number = need_text(first, user).to_int() else return :nothing
      if -largest <= number <= largest { :number(number) } else { :nothing }
    }
    :random => {
      sides = need_number(first, user)
      if sides < 1 {
        fail Fault { message: "`random` needs a number above 0, but got {sides}" }
      }

      :number(1 + @dice.below(sides))
    }
    :every => {
      (name, kept) = (need_text(first, user), @kept())
      var found = List<Item>()
      for thing, fields in @things {
        if fields.has(name) and kept.has(Item.thing(thing)) { found.push(:thing(thing)) }
      }

      @new_list(found)
    }
  }
}
