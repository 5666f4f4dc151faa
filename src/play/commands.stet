// The command parser. It tries the story's rules in order, and each way that a rule's pattern fits
// the command, until a handler takes one without passing.
import /src/heap/value { Value, nothing }
import /src/language/patterns { words_of }
import /src/language/story { name_field, words_field }
import /src/objects/lists
import /src/objects/texts
import /src/objects/things
import ./machine { Machine }

const articles: List<Text> = ["the", "a", "an"]

// What a slot stands for in one parse. These are positions, since Values move.
type Binding = unbound | thing(index: Size) | words(start: Size, end: Size)

type Outcome = no_parse | passed | handled

// The parser's working values are in the heap like any others, and die with the turn. They're on
// the stack from `base` on, in this order.
type Kept =
  | words         // the command's words
  | reach         // a copy of what `on reach` returned, or `nothing` until it's needed
  | vocabularies  // for each of those things, the words that can name it

type Parser {
  base: Size,
  word_count: Size,
  is_article: List<Bool>,
  bindings: List<Binding> = [],

  // If a text slot has no parse from one word on, it has none from a later one. This is the
  // earliest such word for each element, and saves a long command from being split every which way.
  hopeless_from: List<Size> = [],
}

// A line with no words isn't a turn. After a mistake, the next turn can still be taken.
pub fn take_turn(edit machine: Machine, command: Str) {
  words = words_of(command)
  if words.is_empty() { return }
  machine.unwind()
  if obey(edit machine, words) {
    _ = machine.run_hook(:turn)
  } else {
    machine.output.add("I don't understand that.\n")
  }
}

// Returns whether a handler took the command.
fn obey(edit machine: Machine, words: [Text]) -> Bool {
  var parser = Parser {
    base: machine.heap.roots.size,
    word_count: words.size,
    is_article: words.map(word => articles.has(word)),
  }

  machine.heap.push(lists.of_texts(edit machine.heap, words.map(word => word[..])))
  for _ in 1..Kept.all.size { machine.heap.push(nothing) }
  var is_handled = false
  for rule in 0..machine.story.rules.size {
    is_handled = parser.try_rule(edit machine, rule) == :handled
    if is_handled { break }
  }

  machine.heap.keep_roots(parser.base)
  is_handled
}

fn Parser.kept(self, machine: Machine, which: Kept) -> Value {
  machine.heap.roots[@base + Int(which)]
}

fn Parser.word(self, machine: Machine, at: Size) -> Value {
  lists.items(machine.heap, @kept(machine, :words))[at]
}

fn Parser.try_rule(edit self, edit machine: Machine, rule: Size) -> Outcome {
  @bindings.clear()
  @bindings.grow_by(machine.story.rules[rule].slot_count, :unbound)
  @hopeless_from.clear()
  @hopeless_from.grow_by(machine.story.rules[rule].elements.size, @word_count)
  @fit(edit machine, rule, 0, 0)
}

// Fits the pattern from `element` on to the words from `start` on.
fn Parser.fit(edit self, edit machine: Machine, rule: Size, element: Size, start: Size) -> Outcome {
  elements = machine.story.rules[rule].elements
  if element == elements.size and start == @word_count { return @run_handler(edit machine, rule) }
  if element == elements.size or start == @word_count { return :no_parse }
  match elements[element] {
    :word(choices) => {
      typed = @word(machine, start)
      is_match = choices.any(id => texts.are_equal(machine.heap, machine.text(id), typed))
      if is_match { @fit(edit machine, rule, element + 1, start + 1) } else { :no_parse }
    }
    :text(slot) => @fit_text(edit machine, rule, element, start, slot)
    :thing(slot) => @fit_thing(edit machine, rule, element, start, slot)
  }
}

// Tries the shortest text first.
fn Parser.fit_text(
  edit self,
  edit machine: Machine,
  rule: Size,
  element: Size,
  start: Size,
  slot: Size,
) -> Outcome {
  if start >= @hopeless_from[element] { return :no_parse }
  var outcome = Outcome.no_parse
  for end in start + 1..=@word_count {
    @bindings[slot] = :words(start, end)
    rest = @fit(edit machine, rule, element + 1, end)
    if rest == :handled { return rest }
    if rest == :passed { outcome = rest }
  }

  if outcome == :no_parse { @hopeless_from[element] = start }
  outcome
}

// Tries the shortest phrase first, and for each phrase the things in the order of `on reach`.
fn Parser.fit_thing(
  edit self,
  edit machine: Machine,
  rule: Size,
  element: Size,
  start: Size,
  slot: Size,
) -> Outcome {
  if @kept(machine, :reach) == nothing { @look_around(edit machine) }
  first = if @is_article[start] { start + 1 } else { start }
  var outcome = Outcome.no_parse
  var candidates =
    List.filled_by(lists.items(machine.heap, @kept(machine, :reach)).size, index => index)
  for last in first..@word_count {
    candidates.retain(index => @can_name(machine, index, first, last))
    if candidates.is_empty() { break }
    for index in candidates {
      @bindings[slot] = :thing(index)
      match @fit(edit machine, rule, element + 1, last + 1) {
        :handled => return :handled
        :passed => outcome = :passed
        :no_parse => break  // The rest wouldn't fit after another thing either.
      }
    }
  }

  outcome
}

// Whether a phrase that names the thing still does with its `last` word added. No word may come
// twice, so a phrase is never longer than the thing's vocabulary.
fn Parser.can_name(self, machine: Machine, index: Size, first: Size, last: Size) -> Bool {
  heap = machine.heap
  typed = @word(machine, last)
  vocabulary = lists.items(heap, @kept(machine, :vocabularies))[index]
  earlier = lists.items(heap, @kept(machine, :words))[first..last]
  lists.items(heap, vocabulary).any(word => texts.are_equal(heap, word, typed))
    and not earlier.any(word => texts.are_equal(heap, word, typed))
}

// Asks the story what's within reach, and lists the words for each thing.
fn Parser.look_around(self, edit machine: Machine) {
  reach = machine.things_in_reach()
  machine.heap.set_root(@base + Int(Kept.reach), reach)
  count = lists.items(machine.heap, reach).size
  vocabularies = lists.create(edit machine.heap, count)
  machine.heap.set_root(@base + Int(Kept.vocabularies), vocabularies)
  for index in 0..count {
    thing = lists.items(machine.heap, @kept(machine, :reach))[index]
    var words = List<Text>()
    for field in [name_field, words_field] {
      value = things.get(machine.heap, machine.shapes, thing, Value.of_number(field))
      if value.kind() == :text { words.append(words_of(texts.read(machine.heap, value))) }
    }

    vocabulary = lists.of_texts(edit machine.heap, words.map(word => word[..]))
    lists.append(edit machine.heap, @kept(machine, :vocabularies), vocabulary)
  }
}

fn Parser.run_handler(self, edit machine: Machine, rule: Size) -> Outcome {
  for binding in @bindings {
    argument = match binding {
      :unbound => panic("a pattern has each of its handler's slots")
      :thing(index) => lists.items(machine.heap, @kept(machine, :reach))[index]
      :words(start, end) => {
        words = lists.items(machine.heap, @kept(machine, :words))[start..end]
        phrase = words.map(word => texts.read(machine.heap, word)).join(" ")
        texts.create(edit machine.heap, phrase)
      }
    }

    machine.heap.push(argument)
  }

  answer = machine.run(machine.story.rules[rule].entry, @bindings.size)
  if answer is none { :passed } else { :handled }
}
