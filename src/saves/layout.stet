// A State's bytes, a piece at a time, so that the State itself needn't be in memory. They're just
// those that `bytes.encode` gives (stet doc BYTES.binary), in this order:
//
//     | opening | count, texts | count, objects | dice | count, globals
//
// An object is its kind, a count, and then its items or its fields.
import bytes
import /src/heap/value { Kind }
import /src/play/dice { Position }
import ./state { Item }

// These go in a value's first byte, along with a number or else how many bytes that takes.
const text_head: u8 = 64
const list_head: u8 = 96
const record_head: u8 = 128
const case_head: u8 = 192
const first_long_number = 24

fn names_after(head: u8, names: [Str]) -> List<u8> {
  var named: List<u8> = [head + u8(names.size)]
  for name in names { named.put_le16(bytes.number_of_name(name)) }
  named
}

const state_opening: List<u8> = names_after(record_head, ["texts", "objects", "dice", "globals"])
const list_opening: List<u8> = names_after(case_head, ["list"])
const thing_opening: List<u8> = names_after(case_head, ["thing"])

// How much a state has, from which its memory is foreseen.
pub data Tally {
  texts: Size = 0,
  text_bytes: Size = 0,
  longest_text: Size = 0,
  lists: Size = 0,
  items: Size = 0,
  things: Size = 0,
  fields: Size = 0,
}

pub fn Tally.add_text(edit self, size: Size) {
  @texts += 1
  @text_bytes += size
  @longest_text = max(@longest_text, size)
}

pub fn Tally.add_object(edit self, kind: Kind, count: Size) {
  if kind == :list {
    (@lists, @items) = (@lists + 1, @items + count)
  } else {
    (@things, @fields) = (@things + 1, @fields + count)
  }
}

pub fn Tally.objects(self) -> Size { @lists + @things }

// The most bytes that each piece takes. A head is a first byte and up to eight for its number.
const head_bytes = 9
const case_bytes = 3                              // a first byte and a name
const piece_bytes = case_bytes + head_bytes       // for an item, or an object's kind and count
const field_bytes = 1 + head_bytes + piece_bytes  // a pair's first byte, a name and an item

// This is more than the opening, the counts, the dice and the save's checksum take.
const fixed_bytes = 256

pub fn Tally.most_bytes(self) -> Size {
  text_bytes = head_bytes * @texts + @text_bytes
  text_bytes + piece_bytes * (@objects() + @items) + field_bytes * @fields + fixed_bytes
}

fn put_head(edit out: List<u8>, head: u8, number: Size) {
  if number < first_long_number { return out.push(head + u8(number)) }
  width = u64(number).bit_width().ceil_div(8)
  out.push(head + u8(first_long_number + width - 1))
  out.extend(u64(number).le_bytes()[..width])
}

pub fn put_opening(edit out: List<u8>) { out.extend(state_opening) }

pub fn put_count(edit out: List<u8>, count: Size) { put_head(edit out, list_head, count) }

pub fn put_text(edit out: List<u8>, text: [u8]) {
  put_head(edit out, text_head, text.size)
  out.extend(text)
}

pub fn put_object(edit out: List<u8>, kind: Kind, count: Size) {
  out.extend(if kind == :list { list_opening } else { thing_opening })
  put_count(edit out, count)
}

pub fn put_dice(edit out: List<u8>, dice: Position) { bytes.encode_to(dice, edit out) }

pub fn put_item(edit out: List<u8>, item: Item) { bytes.encode_to(item, edit out) }

pub fn put_field(edit out: List<u8>, name: Size, item: Item) {
  bytes.encode_to((name, item), edit out)
}

// The bytes aren't a state that the machine could hold.
pub data Unsound {}

// Reads what the functions above wrote, or fails.
pub type Reader { input: [u8], at: Int = 0 }

pub fn Reader.new(input: [u8]) -> Reader { Reader { input } }

fn Reader.skips(edit self, expected: [u8]) -> Bool {
  if not @input[@at..].starts_with(expected) { return false }
  @at += expected.size
  true
}

pub fn Reader.opening(edit self) {
  if not @skips(state_opening) { fail Unsound {} }
}

// This is never more than the input has bytes.
pub fn Reader.count(edit self) -> Size {
  var inner = bytes.In.of(@input, @at) else fail Unsound {}
  count = inner.list_size() else fail Unsound {}
  inner.moved(edit @at)
  count
}

pub fn Reader.text(edit self) -> Str {
  bytes.try_decode_at<Str>(@input, edit @at) else fail Unsound {}
}

pub fn Reader.object(edit self) -> (Kind, Size) {
  if @skips(list_opening) { return (:list, @count()) }
  if @skips(thing_opening) { return (:thing, @count()) }
  fail Unsound {}
}

pub fn Reader.item(edit self) -> Item {
  bytes.try_decode_at<Item>(@input, edit @at) else fail Unsound {}
}

pub fn Reader.field(edit self) -> (Size, Item) {
  bytes.try_decode_at<(Size, Item)>(@input, edit @at) else fail Unsound {}
}

pub fn Reader.dice(edit self) -> Position {
  bytes.try_decode_at<Position>(@input, edit @at) else fail Unsound {}
}

pub fn Reader.end(self) {
  if @at != @input.size { fail Unsound {} }
}
