// The command parser. It tries the story's patterns in order, and each way that one fits the
// command, until a handler takes one without passing.
import /src/language/lexer { Mistake }
import /src/language/patterns { max_parts, words_of }
import /src/language/program { Step }
import /src/language/story { Hook }
import /src/objects/buffer { Buffer }
import ./grammar { Grammar, any_command, bit_of }
import ./machine { Machine }
import ./reach { Reach }
import ./requests { FileRequest, Request, request_in, usage }
import ./words { Words }

// What a slot stands for in one parse. These are positions, since Values move.
type Binding = thing(index: Size) | words(start: Size, end: Size)

type Outcome = no_parse | passed | handled

// Its lists are kept from one command to the next, and only their contents change.
pub type Parser {
  grammar: Grammar,
  words: Words = Words.new(),
  numbers: List<u32> = [],   // for each word, its number in the grammar
  has_looked: Bool = false,  // whether `on reach` has run for this command
  links: List<Size> = [],    // for each word, once it has, the word's first link
  cursors: List<Size> = [],  // for each word, how far its links have been followed
  bindings: List<Binding> = List.filled(max_parts, Binding.thing(0)),
  phrase: Buffer = Buffer.new(),

  // If a text slot has no parse from one word on, it has none from a later one. This is the
  // earliest such word for each slot, and saves a long command from being split every which way.
  hopeless_from: List<Int> = List.filled(max_parts, 0),
  tried_texts: Size = max_parts,  // Only this many of those may be out of date.

  // Likewise, each part that has followed a thing slot, with a word from which it had no parse.
  dead_ends: Set<(Size, Size)> = Set(),
}

pub fn Parser.new(machine: Machine) -> Parser {
  Parser { grammar: Grammar.new(machine.story, machine.program) }
}

// A request, or a line with no words, isn't a turn. After a mistake, the next turn can still be
// taken.
// A request that needs a file is returned, for the caller to answer.
pub fn Parser.take_turn(edit self, edit machine: Machine, command: [u8]) -> ignorable FileRequest? {
  @words.split(command)
  if @words.all.is_empty() { return none }
  if request_in(@words) is some(request) { return serve(edit machine, request) }
  machine.remembering(command, (edit running) => {
    is_taken = @obey(edit running)
    if is_taken {
      _ = running.run_hook(:turn)
    } else {
      running.output.add("I don't understand that.\n")
    }

    is_taken
  })

  none
}

fn serve(edit machine: Machine, request: Request) -> FileRequest? {
  answer = match request {
    :undo => machine.undo().map(command => "Undone: {words_of(command.utf8_lossy()).join(" ")}")
      else "There's nothing to undo."
    :unclear => usage
    :file(wanted) => return wanted
  }

  machine.output.add("{answer}\n")
  none
}

// Returns whether a handler took the command.
fn Parser.obey(edit self, edit machine: Machine) -> Bool {
  var bits = any_command
  @has_looked = false
  @numbers.clear()
  for word in @words.all {
    number = @grammar.lexicon.find(@words, word)
    @numbers.push(number)
    if number != 0 { bits |= bit_of(number) }
  }

  // The two lists of patterns are merged, back into the story's order.
  var next_listed = 0, next_open = 0
  loop {
    listed = @grammar.by_first_word[@numbers[0]]
    is_listed = next_listed < listed.size
      and (next_open == @grammar.open.size
        or listed[next_listed].start < @grammar.open[next_open].start)
    if not is_listed and next_open == @grammar.open.size { return false }
    pattern = if is_listed { listed[next_listed] } else { @grammar.open[next_open] }
    if is_listed { next_listed += 1 } else { next_open += 1 }

    // One that can't fit still has to be tried if it could be the first to run `on reach`.
    if (pattern.needed & bits) == 0 and (@has_looked or not pattern.has_thing) { continue }
    if @tried_texts > 0 {
      @hopeless_from[..replace(edit @tried_texts, 0)].fill(Int.max_value())
    }

    if @fit(edit machine, pattern.start + Int(is_listed), Int(is_listed)) == :handled {
      return true
    }
  }
}

// Returns false if it's plain that the parts from this one on don't fit the words from `start` on.
inline fn Parser.can_begin(self, part: Size, start: Size) -> Bool {
  match @grammar.parts[part] {
    :handler(_, _) => start == @numbers.size
    :word(first, end) => @numbers.get(start) is some(word)
      and @grammar.choices[first..end].any(choice => choice == word)
    :thing(_) | :text(_) => start < @numbers.size
  }
}

// Fits the parts from this one on to the words from `start` on.
fn Parser.fit(edit self, edit machine: Machine, part: Size, start: Size) -> Outcome {
  for offset in 0..=max_parts {
    if not @can_begin(part + offset, start + offset) { break }
    match @grammar.parts[part + offset] {
      :word(_, _) => {}
      :text(slot) => return @fit_text(edit machine, part + offset, start + offset, slot)
      :thing(slot) => return @fit_thing(edit machine, part + offset, start + offset, slot)
      :handler(entry, slot_count) => return @run_handler(edit machine, entry, slot_count)
    }
  }

  :no_parse
}

// Tries the shortest text first.
inline fn Parser.fit_text(
  edit self,
  edit machine: Machine,
  part: Size,
  start: Size,
  slot: Size,
) -> Outcome {
  if start >= @hopeless_from[slot] { return :no_parse }
  var outcome = Outcome.no_parse
  for end in start + 1..@numbers.size + 1 {
    if not @can_begin(part + 1, end) { continue }
    @bindings[slot] = :words(start, end)
    rest = @fit(edit machine, part + 1, end)
    if rest == :handled { return rest }
    if rest == :passed { outcome = rest }
  }

  if outcome == :no_parse {
    @hopeless_from[slot] = start
    @tried_texts = max(@tried_texts, slot + 1)
  }

  outcome
}

// Tries the shortest phrase first, and for each phrase the things in the order of `on reach`.
inline fn Parser.fit_thing(
  edit self,
  edit machine: Machine,
  part: Size,
  start: Size,
  slot: Size,
) -> Outcome {
  if not @has_looked { @look_around(edit machine) }
  first = start + Int(@words.all[start].is_article())
  var outcome = Outcome.no_parse
  for last in first..min(@numbers.size, first + machine.reach.longest_name) {
    // No word may come twice.
    link = @links[last]
    if link == 0 or @links[first..last].any(earlier => earlier == link) { break }
    if not @can_begin(part + 1, last + 1) { continue }
    if not @dead_ends.is_empty() and @dead_ends.has((part + 1, last + 1)) { continue }
    for at in first..last + 1 { @cursors[at] = @links[at] }
    while @next_named(machine.reach, first, last) is some(index) {
      @bindings[slot] = :thing(index)
      match @fit(edit machine, part + 1, last + 1) {
        :handled => return :handled
        :passed => outcome = :passed
        :no_parse => {
          @dead_ends.add((part + 1, last + 1))
          break  // The rest wouldn't fit after another thing either.
        }
      }
    }
  }

  outcome
}

// Returns the next thing that has all of these words, and moves their cursors on.
inline fn Parser.next_named(edit self, reach: Reach, first: Size, last: Size) -> Size? {
  while @cursors[last] != 0 {
    link = reach.links[@cursors[last]]
    @cursors[last] = link.next
    var has_all = true
    for at in first..last {
      cursor = reach.skip_to(@cursors[at], link.thing)
      if cursor == 0 { return none }
      @cursors[at] = cursor
      has_all = has_all & (reach.links[cursor].thing == link.thing)
    }

    if has_all { return link.thing }
  }

  none
}

// Asks the story what's within reach.
fn Parser.look_around(edit self, edit machine: Machine) {
  if machine.run_hook(:reach) is some(list) and not machine.put_in_reach(list) {
    entry = machine.story.hooks[Int(Hook.reach)] else panic("the hook has run")
    fail Mistake {
      line: machine.story.lines[entry],
      message: "`on reach` has to return a list of things",
    }
  }

  @has_looked = true
  if not @dead_ends.is_empty() { @dead_ends = Set() }
  @links.clear()
  for word in @words.all { @links.push(machine.reach.first_link(@words, word)) }
  @cursors.grow_to(@links.size, 0)
}

fn Parser.run_handler(edit self, edit machine: Machine, entry: Step, slot_count: Size) -> Outcome {
  for binding in @bindings[..slot_count] {
    argument = match binding {
      :thing(index) => machine.reach.things(machine.heap)[index]
      :words(start, end) => {
        @phrase.clear()
        for index, word in @words.all[start..end] {
          if index > 0 { @phrase.add_byte(' ') }
          @words.add_to(word, edit @phrase)
        }

        machine.text_of(@phrase)
      }
    }

    machine.heap.push(argument)
  }

  if machine.run(entry, slot_count) is none { :passed } else { :handled }
}
