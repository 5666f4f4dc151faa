// Compiles a story in one pass. This file has the declarations at its top level.
part expressions, statements

import /src/heap/value { Number, Value, nothing }
import ./names { Names }
import ./reader { Reader }
import ./story { Op, Operator, Place, Story }

type Compiler {
  input: Reader,
  story: Story = Story {},
  globals: Names = Names.new(),
  locals: List<Text> = [],  // in the order that they're on the stack
  loops: List<Loop> = [],
}

pub fn compile(source: Str) -> Story {
  var compiler = Compiler { input: Reader.new(source) }
  while compiler.input.peek().kind != :end {
    compiler.declaration() catch TooDeep(_) {
      fail compiler.input.mistake("this is nested too deeply")
    }
  }

  compiler.globals.check_all_declared("variable")
  compiler.story.global_count = compiler.globals.count()
  take compiler.story
}

fn Compiler.declaration(edit self) {
  if @input.eat("var") {
    @global_variable()
  } else if @input.eat("on") {
    @handler()
  } else {
    fail @input.expected("`var` or `on`")
  }
}

fn Compiler.global_variable(edit self) {
  number = @globals.declare(@input.name(), @input.line())
  @input.skip("=")
  @story.setup.push(@here())
  @expression()
  @emit(:set_global(number))
  @return_nothing()
}

fn Compiler.handler(edit self) {
  @input.skip("start")
  if @story.on_start is not none { fail @input.mistake("there's already an `on start`") }
  @story.on_start = @body()
}

// Compiles a block that can be called, and returns its place.
fn Compiler.body(edit self) -> Place {
  entry = @here()
  @block()
  @return_nothing()
  entry
}

fn Compiler.return_nothing(edit self) {
  @emit(:push(nothing))
  @emit(:leave)
}

fn Compiler.here(self) -> Place { @story.code.size }

fn Compiler.emit(edit self, op: Op) -> ignorable Place {
  @story.code.push(op)
  @story.lines.push(@input.line())
  @here() - 1
}

// Removes the last instruction, and returns it.
fn Compiler.take_back(edit self) -> Op {
  @story.lines.pop()
  @story.code.remove(@here() - 1)
}

// Points a jump that was emitted earlier at the next instruction.
fn Compiler.land(edit self, jump: Place) {
  @story.code[jump] = match @story.code[jump] {
    :jump(_) => :jump(@here())
    :jump_unless(_) => :jump_unless(@here())
    :next_number(_) => :next_number(@here())
    :and_jump(_) => :and_jump(@here())
    :or_jump(_) => :or_jump(@here())
    else => panic("only a jump can land")
  }
}
