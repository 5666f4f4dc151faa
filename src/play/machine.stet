// Runs a story's program. quick.stet does most of the work, and this does whatever that stops at.
part access, builtins, quick, restoring, saving, undoing

import unicode
import /src/footprint { entry_bytes, word_bytes }
import /src/heap/header { with_rounding }
import /src/heap/heap { Heap, Settings, address_of }
import /src/heap/value { Value, max_number, nothing, parse_number }
import /src/language/lexer { Mistake }
import /src/language/liveness { find_lost_register }
import /src/language/lowering { lower }
import /src/language/program { Cell, Code, Context, Instruction, Program, Step }
import /src/language/story { Builtin, Hook, Operator, Story, TextId, is_naming }
import /src/objects/buffer { Buffer }
import /src/objects/changes { Changes }
import /src/objects/finding
import /src/objects/lists
import /src/objects/memos
import /src/objects/shapes { Field, Shapes }
import /src/objects/recent_texts { RecentTexts, Recipe, max_holes }
import /src/objects/showing { show_cells, show_items, sort_of }
import /src/objects/texts
import /src/objects/things { Births }
import /src/objects/watcher { Watcher }
import /src/saves/checked { Checked }
import /src/saves/layout { Reader, Tally, Unsound }
import /src/saves/memory { Shortage }
import /src/saves/state { Item }
import ./dice { Dice, Position }
import ./history { History }
import ./operators { Fault, fault, need_kind, need_number }
import ./reach { Reach, usual_memory }

// Beyond this, a story is taken to be recursing forever.
const max_call_depth = 100_000

// The story has ended the game.
pub data Quit {}

// What to go back to when a call returns.
data Caller { next: Size, saved_registers: Size, depth: Int }

pub type Machine {
  pub readonly story: Story,
  pub readonly program: Program,
  code: Code,
  pub heap: Heap,
  pub readonly shapes: Shapes,
  pub output: Buffer,         // what the story has said, as UTF-8
  pub readonly reach: Reach,  // the command parser's index
  story_size: Size,           // the words of the story's own texts and things
  births: Births,
  dice: Dice,
  watcher: Watcher,
  changes: Changes,  // by the command that's running
  history: History,
  callers: List<Caller>,
  depth: Int,  // the number of calls that are running, with those that were inlined
  recent_texts: RecentTexts,

  // These two save allocating a buffer for each text. Any instruction may overwrite them, so they
  // hold nothing from one to the next. But when the inner loop stops at a `:join` or a
  // `:fill_holes`, it leaves the text's bytes in `scratch`, and nothing may touch that until
  // `perform` has made it.
  scratch: Buffer,       // a text that's being put together, or one that `spell` has copied out
  builtin_text: Buffer,  // what `join` or `capital` will return, while `scratch` has its argument
}

pub fn Machine.new(
  take story: Story,
  settings: Settings,
  seed: Int,
  name_memory: Size = usual_memory,
) -> Machine {
  var (program, shapes) = lower(story)
  if settings.is_checked and find_lost_register(story, program) is some(register) {
    panic("register {register} may be read after a collection has cleared it")
  }

  code = program.take_code()
  dice = Dice.new(seed)

  // The program has the first statics, and each part that keeps values in the heap adds its own.
  var cells = program.cells()
  recent_texts = RecentTexts.new(edit cells, settings)
  reach_cell = cells.add_statics(1)
  changes = Changes.new(cells.add_statics(1))
  history = History.new(edit cells, dice.position())

  var heap = Heap.new(settings, cells), births = Births.new()
  reach = Reach.new(edit heap, reach_cell, name_memory)
  fill_statics(edit heap, edit births, story, program, shapes)
  watcher = Watcher.new(program.global_cell(story.global_count))
  story_size = heap.stats.allocated
  Machine {
    story,
    program,
    code,
    heap,
    shapes,
    output: Buffer.new(),
    reach,
    story_size,
    births,
    dice,
    watcher,
    changes,
    history,
    callers: [],
    depth: 0,
    recent_texts,
    scratch: Buffer.new(),
    builtin_text: Buffer.new(),
  }
}

// Gives the program its constants and texts, and each declared thing's global an empty thing.
fn fill_statics(
  edit heap: Heap,
  edit births: Births,
  story: Story,
  program: Program,
  shapes: Shapes,
) {
  for index, value in program.constants { heap.store(program.constant_cell(index), value) }
  for id, text in story.texts {
    value = texts.create(edit heap, text)
    heap.store(program.text_cell(id), value)
  }

  for declared in story.things {
    thing = things.create(edit heap, edit births, shapes, declared.field_count)
    heap.store(program.global_cell(declared.global), thing)
  }
}

fn Machine.text(self, id: TextId) -> Value { @cell(@program.text_cell(id)) }

pub fn Machine.text_of(edit self, bytes: Buffer) -> Value { @recent_texts.make(edit @heap, bytes) }

fn Machine.cell(self, cell: Size) -> Value { @heap.words[cell] }

fn Machine.globals(self) -> [Value] {
  @heap.words[@program.global_cell(0)..@program.global_cell(@story.global_count)]
}

// Gives the globals their first values, and runs `on start`.
pub fn Machine.start(edit self) {
  {
    for entry in copy @story.setup { _ = @run(@program.entries[entry]) }
    _ = @run_hook(:start)
  } catch e {
    @unwind()
    @watch_world()
    fail e
  }

  @watch_world()
}

// Returns none if the story has no such hook.
pub fn Machine.run_hook(edit self, hook: Hook) -> Value? { @run(try @program.hooks[Int(hook)]) }

// Has `reach` index what `on reach` returned. Returns false unless that's a list of things.
pub fn Machine.put_in_reach(edit self, list: Value) -> Bool {
  list.kind() == :list and @reach.update(edit @heap, @shapes, list)
}

// Forgets the calls that a mistake cut short, and the values that they held.
fn Machine.unwind(edit self) {
  @heap.clear_roots()
  @heap.use_registers(0)
  @callers.clear()
  @depth = 0
}

// Runs the routine at `entry`, whose arguments are on top of the roots. Returns none if it passes.
pub fn Machine.run(edit self, entry: Step, argument_count: Size = 0) -> Value? {
  @heap.pop_registers(argument_count)
  var next = Int(entry)
  loop {
    at = @run_quickly(next)
    next = at + 1
    match @code.instructions[at] {
      :call(to, function, count, levels) => {
        if @depth + levels > max_call_depth { fail @mistake(at, "calls are nested too deeply") }
        @callers.push(Caller { next, saved_registers: to, depth: @depth })
        @depth += levels
        @heap.push_words(0, to)
        for index in 0..count { @heap.set_register(index, @cell(to + index)) }
        next = @program.functions[function]
      }
      :check_depth(_) => fail @mistake(at, "calls are nested too deeply")
      :leave(cell) => {
        answer = @cell(cell)
        caller = @callers.pop() else {
          @heap.use_registers(0)
          return answer
        }

        @heap.pop_registers(caller.saved_registers)
        @heap.set_register(caller.saved_registers, answer)
        (next, @depth) = (caller.next, caller.depth)
      }
      :pass => {
        @heap.use_registers(0)
        return none
      }
      :quit => fail Quit {}
      :jump_if_field(thing, field, step) | :jump_unless_field(thing, field, step) => {
        value = @get_field(@cell(thing), field) catch e { fail @mistake(at, e.message) }
        if value.holds() == (@code.instructions[at] is :jump_if_field(_, _, _)) { next = step }
      }
      else => {
        @keep_registers(@program.contexts[at])
        @perform(@code.instructions[at]) catch e { fail @mistake(at, e.message) }
      }
    }
  }
}

// Has the next collection keep only the registers that are in use.
inline fn Machine.keep_registers(edit self, context: Context) {
  @heap.use_registers(context.live_registers)
  var unused = context.unused
  while unused != 0 {
    @heap.set_register(unused.trailing_zeros(), nothing)
    unused &= unused - 1
  }
}

fn Machine.mistake(self, at: Size, message: Str) -> Mistake {
  Mistake { line: @program.contexts[at].line, message }
}

// Does any case of an instruction that doesn't jump, and reports what's wrong with one that does.
inline fn Machine.perform(edit self, instruction: Instruction) {
  match instruction {
    :set_global(to, from) => {
      @changes.note_global(edit @heap, edit @watcher, to)
      @heap.store(to, @cell(from))
    }
    :add(to, left, right) => @apply(to, :add, left, right)
    :subtract(to, left, right) => @apply(to, :subtract, left, right)
    :multiply(to, left, right) => @apply(to, :multiply, left, right)
    :apply(to, left, right, operator) => @apply(to, operator, left, right)
    :field(to, thing, field) => @give(to, @get_field(@cell(thing), field))
    :set_field(thing, field, value) => @set_field(@cell(thing), field, @cell(value))
    :item(to, owner, position) => @give(to, @get_indexed(@cell(owner), @cell(position)))
    :set_item(owner, position, value) => @set_indexed(@cell(owner), @cell(position), @cell(value))
    :list_of(to, first, count) => {
      list = lists.create(edit @heap, lists.first_capacity(count))
      for cell in @program.operands[first..first + count] {
        lists.append(edit @heap, list, @cell(cell))
      }

      @give(to, list)
    }
    :thing_of(to, first, count, _) => @give(to, @thing_of(first, count))
    :new_list(to, capacity) => @give(to, lists.create(edit @heap, capacity))
    :new_thing(to, capacity) => @give(to, @create_thing(capacity))
    :size(to, cell) => @give(to, @call_builtin(:size, @cell(cell), nothing))
    :random(to, sides) => @give(to, @call_builtin(:random, @cell(sides), nothing))
    :random_position(to, cell) => @give(to, @random_position(@cell(cell)))
    :random_item(to, cell) => {
      position = @random_position(@cell(cell))
      @give(to, @get_indexed(@cell(cell), position))
    }
    :push(list, item) => _ = @call_builtin(:push, @cell(list), @cell(item))
    :builtin(to, first, last, builtin) =>
      @give(to, @call_builtin(builtin, @cell(first), @cell(last)))
    // The inner loop has already put the bytes together.
    :join(to, _, _) | :fill_holes(to, _, _) => @give(to, @recent_texts.make(edit @heap, @scratch))
    :jump_if_less(low, high, _, written) | :jump_unless_less(low, high, _, written) => {
      (left, right) = if written is :greater | :at_most { (high, low) } else { (low, high) }
      _ = operators.apply(edit @heap, written, @cell(left), @cell(right))
    }
    :next_number(progress, _) => for cell in progress..progress + 2 {
      _ = need_number(@cell(cell), "`for`")
    }
    :next_item(progress, _) => need_kind(@cell(progress), :list, "`for`")
    else => panic("the inner loop or `run` does every case of the others")
  }
}

inline fn Machine.give(edit self, register: Cell, value: Value) {
  @heap.set_register(register, value)
}

fn Machine.thing_of(edit self, first: Size, count: Size) -> Value {
  @heap.push(@create_thing(count))
  for index in first..first + count {
    (key, value) =
      (Value.of_number(@program.operands[index + count]), @cell(@program.operands[index]))
    things.set(edit @heap, edit @changes, edit @shapes, @heap.top(), key, value)
  }

  @heap.pop()
}

fn Machine.create_thing(edit self, capacity: Size) -> Value {
  things.create(edit @heap, edit @births, @shapes, capacity)
}

fn Machine.apply(edit self, to: Cell, operator: Operator, left: Cell, right: Cell) {
  if operator == :add and @cell(left).kind() == :text and @cell(right).kind() == :text {
    @scratch.clear()
    show_cells(@heap, @shapes, [left, right], edit @scratch)
    return @give(to, @recent_texts.make(edit @heap, @scratch))
  }

  @give(to, operators.apply(edit @heap, operator, @cell(left), @cell(right)))
}

// Puts the text's bytes in `scratch`.
fn Machine.spell(edit self, text: Value) {
  @scratch.clear()
  texts.add_to(@heap, address_of(text), edit @scratch)
}
