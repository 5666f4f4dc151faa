// A compiled story: code for a stack machine, and the tables that go with it.
import /src/heap/value { Value }

// A position in a story's code.
pub type Place = Size

// A position in a story's table of texts.
pub type TextId = Size

pub table Operator | symbol: Str {
  add              | "+"
  subtract         | "-"
  multiply         | "*"
  divide           | "/"
  remainder        | "%"
  equal            | "=="
  not_equal        | "!="
  less             | "<"
  at_most          | "<="
  greater          | ">"
  at_least         | ">="
}

// An instruction takes its operands from the top of the stack, and leaves its result there.
pub type Op =
  | push(Value)  // never a pointer
  | push_text(TextId)
  | drop(Size)
  | local(Size)
  | set_local(Size)
  | global(Size)
  | set_global(Size)
  | apply(Operator)
  | invert
  | join(Size)  // shows this many values as one text
  | say
  | jump(Place)
  | jump_unless(Place)
  | and_jump(Place)     // jumps if the top value doesn't hold, and otherwise drops it
  | or_jump(Place)      // jumps if the top value holds, and otherwise drops it
  | next_number(Place)  // pushes a loop's next number, or jumps if there are no more
  | call(function: Size, argument_count: Size)
  | leave  // returns the top value

pub data Story {
  code: List<Op> = [],
  lines: List<Int> = [],  // the line of the source that each instruction came from
  texts: List<Text> = [],
  text_ids: Map<Text, TextId> = Map(),
  functions: List<Place> = [],
  global_count: Size = 0,
  setup: List<Place> = [],  // the code that gives each global its first value, in order
  on_start: Place? = none,
}

pub fn Story.intern(edit self, text: Str) -> TextId {
  if @text_ids.get(text) is some(id) { return id }
  @text_ids[text] = @texts.size
  @texts.push(text)
  @texts.size - 1
}
