// A compiled story: code for a stack machine, and the tables that go with it. lowering.stet turns
// that code into what is really run.
import /src/heap/value { Kind, Value }
import /src/objects/shapes { Field }

// A position in a story's code.
pub type Place = Size

// A position in a story's table of texts.
pub type TextId = Size

// Every story has these fields. A thing is shown by its `name`, and a player can call it by the
// words there or in its `words`.
pub const name_field: Field = 0
pub const words_field: Field = 1

pub fn is_naming(field: Field) -> Bool { field <= words_field }

pub table Operator | symbol: Str {
  add              | "+"
  subtract         | "-"
  multiply         | "*"
  divide           | "/"
  remainder        | "%"
  equal            | "=="
  not_equal        | "!="
  less             | "<"
  at_most          | "<="
  greater          | ">"
  at_least         | ">="
}

// `first` is the kind that the first argument has to be, if only one will do. A story can't declare
// a function with a reserved name. A later addition isn't reserved, so that earlier stories still
// load.
pub table Builtin | label: Str  | parameter_count: Size | first: Kind? | is_reserved: Bool {
  size            | "`size`"    | 1                     | none         | true
  has             | "`has`"     | 2                     | :list        | true
  push            | "`push`"    | 2                     | :list        | true
  pop             | "`pop`"     | 1                     | :list        | true
  remove          | "`remove`"  | 2                     | :list        | true
  fields          | "`fields`"  | 1                     | :thing       | true
  split           | "`split`"   | 1                     | :text        | true
  join            | "`join`"    | 2                     | :list        | true
  capital         | "`capital`" | 1                     | :text        | true
  number          | "`number`"  | 1                     | :text        | true
  random          | "`random`"  | 1                     | none         | true
  every           | "`every`"   | 1                     | :text        | false
}

// An instruction takes its operands from the top of the stack, and leaves its result there.
pub type Op =
  | push(Value)  // never a pointer
  | push_text(TextId)
  | drop(Size)
  | duplicate(Size)  // pushes this many values again
  | local(Size)
  | set_local(Size)
  | global(Size)
  | set_global(Size)
  | new_list(capacity: Size)
  | add_item  // appends the top value to the list below it, which stays
  | new_thing(capacity: Size)
  | add_field(Field)  // sets a field of the thing below the top value, which stays
  | field(Field)
  | set_field(Field)
  | indexed
  | set_indexed
  | apply(Operator)
  | invert
  | join(Size)  // shows this many values as one text
  | say
  | jump(Place)
  | jump_unless(Place)
  | and_jump(Place)     // jumps if the top value doesn't hold, and otherwise drops it
  | or_jump(Place)      // jumps if the top value holds, and otherwise drops it
  | next_number(Place)  // pushes a loop's next number, or jumps if there are no more
  | next_item(Place)
  | call(function: Size, argument_count: Size)
  | call_builtin(Builtin)
  | leave  // returns the top value
  | pass   // leaves a command's handler, so that the next parse is tried
  | quit

// Returns where the op may jump to.
pub fn Op.target(self) -> Place? {
  match self {
    :jump(to)
      | :jump_unless(to)
      | :and_jump(to)
      | :or_jump(to)
      | :next_number(to)
      | :next_item(to) => to
    else => none
  }
}

// A function, a handler, a hook, or the code that gives a global its first value.
pub data Routine { end: Place, parameter_count: Size }

pub type Hook = start | turn | reach

// A part of a pattern. A slot is the number of one of its handler's parameters.
pub type Element = word(choices: List<TextId>) | thing(slot: Size) | text(slot: Size)

pub data Rule { elements: List<Element>, slot_count: Size, entry: Place }

// A global that holds an empty thing before the setup runs.
pub data DeclaredThing { global: Size, field_count: Size }

pub data Story {
  code: List<Op> = [],
  lines: List<Int> = [],                  // the line of the source that each instruction came from
  routines: Map<Place, Routine> = Map(),  // by where each starts
  texts: List<Text> = [],
  text_ids: Map<Text, TextId> = Map(),
  field_names: List<TextId> = [],
  fields: Map<Text, Field> = Map(),
  functions: List<Place> = [],
  global_count: Size = 0,
  things: List<DeclaredThing> = [],
  setup: List<Place> = [],         // the code that gives each global its first value, in order
  hooks: [Place?; 3] = [none; 3],  // one for each Hook
  rules: List<Rule> = [],
  digest: [u8; 32] = [0; 32],  // of the source, by which a save knows its story
}

pub fn Story.new() -> Story {
  var story = Story {}
  for field in ["name", "words"] { _ = story.field_named(field) }
  story
}

// Only the built-in `every` can tell which things are older.
pub fn Story.needs_births(self) -> Bool { @code.has(:call_builtin(:every)) }

pub fn Story.intern(edit self, text: Str) -> TextId {
  if @text_ids.get(text) is some(id) { return id }
  @text_ids[text] = @texts.size
  @texts.push(text)
  @texts.size - 1
}

pub fn Story.field_named(edit self, name: Str) -> Field {
  if @fields.get(name) is some(field) { return field }
  @fields[name] = @field_names.size
  @field_names.push(@intern(name))
  @field_names.size - 1
}
