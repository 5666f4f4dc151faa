// A game's state as plain data. It has no addresses or shapes, so any run can take it up, and
// objects name each other by position, so it's flat however long a chain they make.
//
// A whole State would take several times the game's memory. So layout.stet writes and reads its
// bytes a piece at a time, and only the tests make one, to check those bytes against the library's.
import bytes { Bytes }
import /src/heap/value { Number }
import /src/play/dice { Position }

pub type Item = nothing | truth(Bool) | number(Number) | text(Size) | object(Size)

pub Item is Bytes

// In memory, an Item has a word for its case and a word for what that holds.
pub const item_bytes = 16

// A thing's fields are in their order. Each has the position of its name among the texts.
pub type Object = list(List<Item>) | thing(List<(Size, Item)>)

pub data State {
  dice: Position,
  globals: List<Item> = [],
  texts: List<Text> = [],
  objects: List<Object> = [],
}

pub State is Bytes { is_saved = true }
