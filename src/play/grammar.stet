// A story's patterns, arranged so that a command is only tried against those that might fit it.
import /src/language/program { Program, Step }
import /src/language/story { Element, Story }
import ./words { Lexicon, Words }

// The patterns are laid end to end, and each is followed by its handler.
pub type Part =
  | word(first_choice: Size, end: Size)  // a range of `Grammar.choices`
  | thing(slot: Size)
  | text(slot: Size)
  | handler(entry: Step, slot_count: Size)

// A pattern can't fit a command unless one of its words has a bit in `needed`.
pub data Pattern { start: Size, needed: u64, has_thing: Bool }

// Words share these bits. The highest is set for every command.
pub fn bit_of(word: u32) -> u64 { u64(1) << Int(word & 31) }

pub const any_command: u64 = 1 << 63

pub data Grammar {
  lexicon: Lexicon = Lexicon.new(),
  parts: List<Part> = [],
  choices: List<u32> = [],
  by_first_word: List<List<Pattern>> = [[]],  // for each word, in the story's order
  open: List<Pattern> = [],                   // those that start with a slot
}

pub fn Grammar.new(story: Story, program: Program) -> Grammar {
  var grammar = Grammar {}, words = Words.new()
  for rule in story.rules {
    var pattern = Pattern { start: grammar.parts.size, needed: any_command, has_thing: false }
    for element in rule.elements {
      part = grammar.part_for(element, story, edit words)
      grammar.parts.push(part)
      if part is :thing(_) { pattern.has_thing = true }
      if part is :word(first, end) {
        pattern.needed = 0
        for word in grammar.choices[first..end] { pattern.needed |= bit_of(word) }
      }
    }

    grammar.parts.push(:handler(program.entries[rule.entry], rule.slot_count))
    grammar.by_first_word.grow_to(grammar.lexicon.limit(), [])
    if grammar.parts[pattern.start] is :word(first, end) {
      for word in Set.of(grammar.choices[first..end]) { grammar.by_first_word[word].push(pattern) }
    } else {
      grammar.open.push(pattern)
    }
  }

  grammar
}

fn Grammar.part_for(edit self, element: Element, story: Story, edit words: Words) -> Part {
  match element {
    :thing(slot) => :thing(slot)
    :text(slot) => :text(slot)
    :word(choices) => {
      first = @choices.size
      for id in choices {
        words.split(story.texts[id])
        @choices.push(@lexicon.add(words, words.all[0]))
      }

      :word(first, @choices.size)
    }
  }
}
