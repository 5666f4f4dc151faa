// A shape says which fields a thing has, and in what order, so that the thing only has to hold
// their values. Each shape is a row of one table, which has a byte for each of the story's field
// names. So finding a field takes a single read, however many shapes the code meets.
import /src/footprint { list_growth, pushed_word_bytes, word_bytes }

// The number of a name that the story's source uses for a field.
pub type Field = Size

// Where the shape's row starts in the table.
pub type Shape = Size

// This is the shape of a stub, and of a thing that has to list its own keys.
pub const shapeless: Shape = 0

// Any other byte in the table says how far the field is from the thing's header.
pub const absent: u8 = 0
pub const unknown: u8 = 255

// Shapes are never freed. So that they can't fill memory, things go shapeless beyond these.
const max_fields = 64
const max_shapes = 1 << 14
const max_table_size = 1 << 22

pub type Shapes {
  pub readonly offsets: List<u8>,
  pub readonly has_births: Bool,  // whether each thing has its birth before its values
  width: Size,
  by_fields: Map<List<Field>, Shape> = Map(),
  fields: List<List<Field>> = [[]],   // for each row
  toggled: Map<Size, Shape> = Map(),  // what `toggle` gave, for each place in the table
}

pub fn Shapes.new(field_count: Size, has_births: Bool = false) -> Shapes {
  require field_count > 0

  var shapes = Shapes { offsets: List.filled(field_count, unknown), has_births, width: field_count }
  _ = shapes.add([])
  shapes
}

// The shape with no fields.
pub fn Shapes.empty(self) -> Shape { @width }

// Which of a thing's fields in the heap holds its first value.
pub inline fn Shapes.first_value(self) -> Size { Int(@has_births) }

pub inline fn Shapes.offset(self, shape: Shape, field: Field) -> u8 { @offsets[shape + field] }

pub fn Shapes.fields_of(self, shape: Shape) -> [Field] { @fields[shape / @width] }

// Returns none if there's no room for a new shape, or a field comes twice.
pub fn Shapes.with_fields(edit self, fields: [Field]) -> Shape? {
  if @by_fields.get(fields) is some(shape) { return shape }
  is_full = @fields.size >= max_shapes or @offsets.size >= max_table_size
  if is_full or fields.size > max_fields or Set.of(fields).size < fields.size { return none }
  @add(fields)
}

fn Shapes.add(edit self, fields: [Field]) -> Shape {
  shape = @offsets.size
  @offsets.grow_by(@width, absent)
  for index, field in fields { @offsets[shape + field] = u8(1 + @first_value() + index) }
  @fields.push(fields)
  @by_fields[fields] = shape
  shape
}

// This is a generous round number for a shape's entries in `fields` and `by_fields`, which grow.
const bytes_to_list_a_shape = 512

// Returns the most bytes that it takes to give shapes to this many things.
pub fn Shapes.memory_to_add(self, thing_count: Size) -> Size {
  count = min(thing_count, max_shapes)
  table = list_growth * min(@offsets.size + count * @width, max_table_size + @width)
  wanted_fields = pushed_word_bytes * @width  // The caller lists those of one thing at a time.
  kept_fields = 2 * word_bytes * min(@width, max_fields)  // `add` keeps two copies for each shape.
  table + wanted_fields + count * (kept_fields + bytes_to_list_a_shape)
}

// Returns the shape that has this field removed, or if it's absent, added at the end.
pub fn Shapes.toggle(edit self, shape: Shape, field: Field) -> Shape? {
  if @toggled.get(shape + field) is some(known) { return known }
  var fields = copy @fields_of(shape)
  if fields.find(field) is some(index) { fields.remove(index) } else { fields.push(field) }
  other = try @with_fields(fields)
  @toggled[shape + field] = other
  other
}

test "the same fields in the same order have the same shape" {
  var shapes = Shapes.new(3)
  some(both) = shapes.with_fields([2, 0]) else panic("there's room")
  expect [0, 1, 2].map(field => shapes.offset(both, field)) == [2, absent, 1]
  expect shapes.toggle(both, 0) == shapes.toggle(shapes.empty(), 2)
  expect shapes.with_fields([0, 2]) != both and shapes.with_fields([1, 1]) is none
}

test "there's only so much room for shapes" {
  var shapes = Shapes.new(max_table_size / 4)
  expect [0, 1, 2].map(field => shapes.toggle(shapes.empty(), field) is none)
    == [false, false, true]
  var narrow = Shapes.new(100)
  expect narrow.with_fields(List.filled_by(max_fields + 1, field => field)) is none
}
