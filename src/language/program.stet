// A story's code as the machine runs it. Registers, globals, texts and constants are all cells at
// the bottom of the heap, so an instruction can name any of them as an operand.
//
// Every routine uses the same registers, from 0 up. A call saves the caller's on the heap's roots.
import /src/heap/heap { Cells, first_static }
import /src/heap/value { Value }
import ./story { Builtin, Operator, Place, TextId }

// The address of a cell. A result always goes to a register.
pub type Cell = u32

// A position in a program's code.
pub type Step = u32

// How a comparison was written, for a message. `a > b` and `a <= b` are made by testing `b < a`.
pub type Written = Operator

// `first` is a position in `Program.operands`, where the instruction's `count` operands are.
pub type Instruction =
  | move(to: Cell, from: Cell)
  | set_global(to: Cell, from: Cell)
  | add(to: Cell, left: Cell, right: Cell)
  | subtract(to: Cell, left: Cell, right: Cell)
  | multiply(to: Cell, left: Cell, right: Cell)
  | apply(to: Cell, left: Cell, right: Cell, Operator)
  | invert(to: Cell, from: Cell)
  | field(to: Cell, thing: Cell, field: u32)
  | set_field(thing: Cell, field: u32, value: Cell)
  | item(to: Cell, owner: Cell, position: Cell)
  | set_item(owner: Cell, position: Cell, value: Cell)
  | list_of(to: Cell, first: u32, count: u8)
  | thing_of(to: Cell, first: u32, count: u32, shape: u32)  // The operands go on with its fields.
  | new_list(to: Cell, capacity: u32)  // for a long literal, which is filled in afterward
  | new_thing(to: Cell, capacity: u32)
  | size(to: Cell, of: Cell)
  | random(to: Cell, sides: Cell)
  | random_position(to: Cell, of: Cell)  // `random(size(of))`
  | random_item(to: Cell, of: Cell)      // `of[random(size(of))]`
  | push(list: Cell, item: Cell)
  | builtin(to: Cell, first: Cell, last: Cell, Builtin)
  | join(to: Cell, first: u32, count: u32)
  | fill_holes(to: Cell, first: u32, count: u32)  // The operands go on with a recipe's holes.
  | say(first: u32, count: u32)
  | jump(Step)
  | jump_if(Cell, Step)
  | jump_unless(Cell, Step)
  | jump_if_field(thing: Cell, field: u32, Step)
  | jump_unless_field(thing: Cell, field: u32, Step)
  | jump_if_equal(Cell, Cell, Step)
  | jump_unless_equal(Cell, Cell, Step)
  | jump_if_less(Cell, Cell, Step, Written)
  | jump_unless_less(Cell, Cell, Step, Written)
  // A loop has three registers: two for its progress, and then its variable. These jump to its
  // body, unless it has finished.
  | next_number(progress: Cell, body: Step)
  | next_item(progress: Cell, body: Step)
  // The arguments are in the registers from `to` on. `levels` is how much deeper the call is than
  // the running routine, which is more than 1 if it's made from an inlined function.
  | call(to: Cell, function: u32, argument_count: u32, levels: u8)
  | check_depth(levels: u8)  // is all that's left of a call that was inlined
  | leave(Cell)
  | pass
  | quit

// Whether the instruction reads only cells below `cells`, and writes only registers below
// `registers`.
fn Instruction.is_within(self, registers: Size, cells: Size) -> Bool {
  match self {
    :add(to, a, b)
      | :subtract(to, a, b)
      | :multiply(to, a, b)
      | :apply(to, a, b, _)
      | :item(to, a, b)
      | :builtin(to, a, b, _) => to < registers and a < cells and b < cells
    :move(to, a)
      | :invert(to, a)
      | :field(to, a, _)
      | :size(to, a)
      | :random(to, a)
      | :random_position(to, a)
      | :random_item(to, a) => to < registers and a < cells
    :list_of(to, _, _)
      | :thing_of(to, _, _, _)
      | :new_list(to, _)
      | :new_thing(to, _)
      | :join(to, _, _)
      | :fill_holes(to, _, _)
      | :call(to, _, _, _) => to < registers
    :set_item(a, b, c) => a < cells and b < cells and c < cells
    :set_global(a, b)
      | :set_field(a, _, b)
      | :push(a, b)
      | :jump_if_equal(a, b, _)
      | :jump_unless_equal(a, b, _)
      | :jump_if_less(a, b, _, _)
      | :jump_unless_less(a, b, _, _) => a < cells and b < cells
    :jump_if(a, _)
      | :jump_unless(a, _)
      | :jump_if_field(a, _, _)
      | :jump_unless_field(a, _, _)
      | :leave(a) => a < cells
    :next_number(progress, _) | :next_item(progress, _) => Int(progress) + 2 < registers
    :say(_, _) | :jump(_) | :check_depth(_) | :pass | :quit => true
  }
}

// Finished code. Its cells are checked once, here, so the machine needn't check each as it's used.
pub type Code {
  pub readonly instructions: List<Instruction>,
  pub readonly registers: Size,
  pub readonly cells: Size,
} where registers <= cells and instructions.all(each => each.is_within(registers, cells))

// What's only needed when an instruction fails or allocates.
pub data Context {
  line: Int,
  live_registers: Size,
  unused: u64 = 0,  // a bit for each of those whose value is read from another cell
}

// A register from here on is in use whenever it's live, since `unused` has no bit for it.
pub const first_always_used = 64

pub data Program {
  code: List<Instruction> = [],
  contexts: List<Context> = [],  // one for each instruction
  operands: List<Cell> = [],
  entries: Map<Place, Step> = Map(),  // where each of the story's routines starts
  functions: List<Step> = [],
  hooks: [Step?; 3] = [none; 3],  // one for each Hook
  register_count: Size,
  global_count: Size,
  text_count: Size,
  constants: List<Value> = [],
}

pub fn Program.global_cell(self, number: Size) -> Cell {
  u32(first_static(@register_count) + number)
}

pub fn Program.text_cell(self, id: TextId) -> Cell { @global_cell(@global_count + id) }

pub fn Program.constant_cell(self, index: Size) -> Cell { @text_cell(@text_count + index) }

pub fn Program.cells(self) -> Cells {
  Cells {
    register_count: @register_count,
    static_count: @global_count + @text_count + @constants.size,
  }
}

pub fn Program.take_code(edit self) -> Code {
  // allow(slow-guard): This is the one check, which saves one on each use of a cell.
  Code {
    instructions: @code.take(),
    registers: @register_count,
    cells: @constant_cell(@constants.size),
  }
}
