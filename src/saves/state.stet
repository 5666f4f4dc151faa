// A game's state as plain data. It has no addresses or shapes, so any run can take it up, and
// objects name each other by position, so it's flat however long a chain they make.
//
// A whole State would take several times the game's memory. So its texts and objects are written
// and read one at a time, by layout.stet.
import bytes { Bytes }
import /src/heap/value { Number }
import /src/play/dice { Position }

pub type Item = nothing | truth(Bool) | number(Number) | text(Size) | object(Size)

pub Item is Bytes

// A thing's fields are in their order. Each has the position of its name among the texts.
pub type Object = list(List<Item>) | thing(List<(Size, Item)>)

pub data State {
  dice: Position,
  globals: List<Item> = [],
  texts: List<Text> = [],
  objects: List<Object> = [],
}

pub State is Bytes { is_saved = true }
