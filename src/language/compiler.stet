// Compiles a story in one pass. This file has the declarations at its top level.
part expressions, statements

import /src/heap/value { Number, Value, nothing }
import ./reader { Reader }
import ./story { Op, Operator, Place, Story }

type Compiler { input: Reader, story: Story = Story {} }

pub fn compile(source: Str) -> Story {
  var compiler = Compiler { input: Reader.new(source) }
  while compiler.input.peek().kind != :end {
    compiler.declaration() catch TooDeep(_) {
      fail compiler.input.mistake("this is nested too deeply")
    }
  }

  take compiler.story
}

fn Compiler.declaration(edit self) {
  @input.skip("on")
  @input.skip("start")
  if @story.on_start is not none { fail @input.mistake("there's already an `on start`") }
  @story.on_start = @body()
}

// Compiles a block that can be called, and returns its place.
fn Compiler.body(edit self) -> Place {
  entry = @here()
  @block()
  @emit(:push(nothing))
  @emit(:leave)
  entry
}

fn Compiler.here(self) -> Place { @story.code.size }

fn Compiler.emit(edit self, op: Op) -> ignorable Place {
  @story.code.push(op)
  @story.lines.push(@input.line())
  @here() - 1
}

// Points a jump that was emitted earlier at the next instruction.
fn Compiler.land(edit self, jump: Place) {
  @story.code[jump] = match @story.code[jump] {
    :and_jump(_) => :and_jump(@here())
    :or_jump(_) => :or_jump(@here())
    else => panic("only a jump can land")
  }
}
