// Compiles a story in one pass. This file has the declarations at its top level.
part expressions, functions, handlers, statements

import sha256 { sha256 }
import /src/heap/value { Value, nothing, parse_number }
import /src/objects/shapes { Field }
import ./lexer { Mistake }
import ./locals { Locals }
import ./names { Names }
import ./patterns
import ./reader { Reader }
import ./story { Builtin, DeclaredThing, Element, Hook, Op, Operator, Place, Routine, Rule, Story }

type Compiler {
  input: Reader,
  story: Story = Story.new(),
  globals: Names = Names.new(),
  function_names: Names = Names.new(),
  functions: Map<Text, Function> = Map(),
  calls: List<Call> = [],
  locals: Locals = Locals.new(),
  loops: List<Loop> = [],
  can_pass: Bool = false,
}

pub fn compile(source: Str) -> Story {
  var compiler = Compiler { input: Reader.new(source) }
  while compiler.input.peek().kind != :end {
    compiler.declaration() catch TooDeep(_) {
      fail compiler.input.mistake("this is nested too deeply")
    }
  }

  compiler.globals.check_all_declared("variable")
  compiler.story.global_count = compiler.globals.count()
  compiler.link_functions()
  compiler.story.digest = sha256(source)
  take compiler.story
}

fn Compiler.declaration(edit self) {
  if @input.eat("var") {
    @global_variable()
  } else if @input.eat("thing") {
    @global_thing()
  } else if @input.eat("fn") {
    @function()
  } else if @input.eat("on") {
    @handler()
  } else {
    fail @input.expected("`var`, `thing`, `fn` or `on`")
  }
}

fn Compiler.global_variable(edit self) {
  number = @globals.declare(@input.name(), @input.line())
  @input.skip("=")
  entry = @here()
  @expression()
  @emit(:set_global(number))
  @return_nothing()
  @story.setup.push(@end_routine(entry))
}

// The thing exists before any setup runs, so that things can name each other in any order.
fn Compiler.global_thing(edit self) {
  number = @globals.declare(@input.name(), @input.line())
  entry = @here()
  @emit(:global(number))
  @input.skip("\{")
  field_count = @fields()
  @story.things.push(DeclaredThing { global: number, field_count })
  @emit(:leave)
  @story.setup.push(@end_routine(entry))
}

// Compiles items with commas between them, up to the closing symbol, and returns how many there
// were.
fn Compiler.separated<E>(edit self, closer: Str, item: fn(edit Compiler) fails E) -> Size {
  var count = 0
  while not @input.eat(closer) {
    item(edit self)
    count += 1
    if not @input.eat(",") and not @input.sees(closer) { fail @input.expected("`,` or `{closer}`") }
  }

  count
}

// Compiles a block that can be called, and returns its place. Its parameters are the locals so far.
fn Compiler.body(edit self) -> Place {
  entry = @here()
  @block()
  @return_nothing()
  @end_routine(entry)
}

fn Compiler.end_routine(edit self, entry: Place) -> Place {
  @story.routines[entry] = Routine { end: @here(), parameter_count: @locals.count() }
  @locals.truncate(0)
  entry
}

fn Compiler.return_nothing(edit self) {
  @emit(:push(nothing))
  @emit(:leave)
}

fn Compiler.here(self) -> Place { @story.code.size }

fn Compiler.emit(edit self, op: Op) -> ignorable Place {
  @story.code.push(op)
  @story.lines.push(@input.line())
  @here() - 1
}

// Removes the last instruction, and returns it.
fn Compiler.take_back(edit self) -> Op {
  @story.lines.pop()
  @story.code.remove(@here() - 1)
}

// Points a jump that was emitted earlier at the next instruction.
fn Compiler.land(edit self, jump: Place) {
  @story.code[jump] = match @story.code[jump] {
    :jump(_) => :jump(@here())
    :jump_unless(_) => :jump_unless(@here())
    :next_number(_) => :next_number(@here())
    :next_item(_) => :next_item(@here())
    :and_jump(_) => :and_jump(@here())
    :or_jump(_) => :or_jump(@here())
    else => panic("only a jump can land")
  }
}
