// A state that comes from a file may have been made by hand, so all of it is checked before the
// game changes.
import /src/footprint { entry_bytes, word_bytes }
import /src/play/dice { Position }
import ./layout { Reader, Tally, Unsound }
import ./memory { Shortage }
import ./state { Item, item_bytes }

// The bytes of a state that the machine could hold. Only `check` makes one.
pub type Checked {
  pub readonly tally: Tally,
  pub readonly dice: Position,
  pub readonly globals: List<Item>,
  pub readonly texts: Reader,    // at the first text
  pub readonly objects: Reader,  // at the first object
}

// `ask_for` is called before any memory is taken.
pub fn check(state: [u8], ask_for: fn(Size) fails Shortage) -> Checked {
  var reader = Reader.new(state), tally = Tally {}
  reader.opening()
  text_count = reader.count()
  texts = reader
  check_texts(edit reader, edit tally, text_count, ask_for)

  object_count = reader.count()
  (objects, limits) = (reader, Limits { text_count, object_count })
  ask_for(word_bytes * text_count)
  var owners = List.filled(text_count, -1)  // for each name, the latest thing that had such a field
  for object in 0..object_count {
    (kind, count) = reader.object()
    tally.add_object(kind, count)
    for _ in 0..count {
      if kind == :list {
        limits.check(reader.item())
      } else {
        (name, item) = reader.field()
        limits.check(item)
        if item == :nothing or name >= text_count or owners[name] == object { fail Unsound {} }
        owners[name] = object
      }
    }
  }

  dice = reader.dice()
  globals = check_globals(edit reader, limits, ask_for)
  reader.end()
  Checked { tally, dice, globals, texts, objects }
}

fn check_globals(
  edit reader: Reader,
  limits: Limits,
  ask_for: fn(Size) fails Shortage,
) -> List<Item> {
  count = reader.count()
  ask_for(item_bytes * count)
  var globals = List<Item>()
  globals.reserve_exact(count)
  for _ in 0..count {
    item = reader.item()
    limits.check(item)
    globals.push(item)
  }

  globals
}

// No two may be the same, so that a field's name is known by its position.
fn check_texts(
  edit reader: Reader,
  edit tally: Tally,
  count: Size,
  ask_for: fn(Size) fails Shortage,
) {
  ask_for(entry_bytes * count)
  var texts = Set<Str>()
  texts.reserve(count)
  for _ in 0..count {
    text = reader.text()
    if not texts.add(text) { fail Unsound {} }
    tally.add_text(text.size)
  }
}

data Limits { text_count: Size, object_count: Size }

fn Limits.check(self, item: Item) {
  is_there = match item {
    :text(index) => index < @text_count
    :object(index) => index < @object_count
    :nothing | :truth(_) | :number(_) => true
  }

  if not is_there { fail Unsound {} }
}
