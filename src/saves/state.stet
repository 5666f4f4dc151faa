// A game's state as plain data. It has no addresses or shapes, so any run can take it up, and
// objects name each other by position, so it's flat however long a chain they make.
import bytes { Bytes }
import /src/heap/value { Number }
import /src/play/dice { Position }

pub type Item = nothing | truth(Bool) | number(Number) | text(Size) | object(Size)

pub Item is Bytes

// A thing's fields are in their order. Each has the position of its name among the texts.
pub type Object = list(List<Item>) | thing(List<(Size, Item)>)

pub data State {
  dice: Position,
  globals: List<Item> = [],
  texts: List<Text> = [],
  objects: List<Object> = [],
}

pub State is Bytes { is_saved = true }

// Whether the machine could hold this state. One that comes from a file may have been made by hand.
pub fn State.is_possible(self) -> Bool {
  Set.of(@texts).size == @texts.size
    and @globals.all(item => @has(item))
    and @objects.all(object => @allows(object))
}

fn State.has(self, item: Item) -> Bool {
  match item {
    :text(index) => index < @texts.size
    :object(index) => index < @objects.size
    :nothing | :truth(_) | :number(_) => true
  }
}

fn State.allows(self, object: Object) -> Bool {
  match object {
    :list(items) => items.all(item => @has(item))
    :thing(fields) => fields.all(
      ((name, item)) => name < @texts.size and item != :nothing and @has(item)
    ) and Set.of(fields.map(field => field.0)).size == fields.size
  }
}
