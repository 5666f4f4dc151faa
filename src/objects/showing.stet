// How values are shown to the player.
import /src/heap/heap { Heap }
import /src/heap/value { Value }
import /src/language/story { name_field }
import ./buffer { Buffer }
import ./lists
import ./shapes { Shapes }
import ./texts
import ./things

// Names the sort of a value.
pub fn sort_of(value: Value) -> Text {
  if value.kind() is some(kind) { return "a {kind.name}" }
  if value.number() is not none { return "a number" }
  if value.truth() is some(truth) { "{truth}" } else { "nothing" }
}

// Shows the value in each of these cells.
pub fn show_cells(heap: Heap, shapes: Shapes, cells: [u32], edit out: Buffer) {
  for cell in cells {
    value = heap.words[cell]
    if heap.find(value, :text) is some(text) {
      texts.add_to(heap, text, edit out)
    } else if heap.find(value, :list) is none {
      show_item(heap, shapes, value, edit out)
    } else {
      out.add_byte('[')
      show_items(heap, shapes, value, ", ", edit out)
      out.add_byte(']')
    }
  }
}

pub fn show_items(heap: Heap, shapes: Shapes, list: Value, separator: [u8], edit out: Buffer) {
  start = separator.load_le64_padded()
  for index, item in lists.items(heap, list) {
    if index > 0 and not separator.is_empty() {
      if separator.size <= 8 { out.add_word(start, separator.size) } else { out.add(separator) }
    }

    if heap.find(item, :text) is some(text) {
      texts.add_to(heap, text, edit out)
    } else {
      show_item(heap, shapes, item, edit out)
    }
  }
}

// Shows anything but a text. This doesn't look inside a list, which may hold itself.
fn show_item(heap: Heap, shapes: Shapes, value: Value, edit out: Buffer) {
  if value.number() is some(number) { return out.add_number(number) }
  if heap.find(value, :thing) is some(thing)
      and heap.find(things.get_field(heap, shapes, thing, name_field), :text) is some(name) {
    return texts.add_to(heap, name, edit out)
  }

  out.add(sort_of(value))
}
