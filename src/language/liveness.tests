import ./compiler { compile }
import ./lowering { lower }

// Returns the lost register, once the count for each instruction that makes a list is this.
fn lost_with_count(source: Str, live_registers: Size) -> Cell? {
  story = compile(source)
  var (program, _) = lower(story)
  expect find_lost_register(story, program) is none
  for step, instruction in program.code {
    if instruction is :list_of(_, _, _) { program.contexts[step].live_registers = live_registers }
  }

  find_lost_register(story, program)
}

test lost_with_count {
  "on start \{ var a = random(2) say [] say a }", 0                          => 0
  "on start \{ var a = random(2) say [] say a }", 1                          => none
  "on start \{ var a = random(2) say a say [] }", 0                          => none
  "on start \{ var a = random(2) say [a] }", 0                               => 0
  "on start \{ var a = random(2) say [] a = random(3) say a }", 0            => none
  "on start \{ var a = random(2) while random(2) > 1 \{ say a say [] } }", 0 => 0
  "on start \{ for n in 1 to 3 \{ say [] } }", 1                             => 1
  "on start \{ for n in 1 to 3 \{ say n say [] } }", 2                       => none
}

test "a register that's taken to be unused can't be read later" {
  story = compile("on start \{ var a = random(2) var b = random(2) say [] say b }")
  var (program, _) = lower(story)
  (unused, lost) = each((u64(1), false), (u64(2), true))
  for step, instruction in program.code {
    if instruction is :list_of(_, _, _) { program.contexts[step].unused = unused }
  }

  expect find_lost_register(story, program) == if lost { 1 } else { none }
}

// Returns the lost register, if these instructions are the code of a function of one parameter.
fn lost_in(code: [Instruction]) -> Cell? {
  story = compile("fn f(a) \{ say a say a say a }")
  var (program, _) = lower(story)
  program.code = code
  find_lost_register(story, program)
}

test "a register can't be read before it's written, or after a call has used it" {
  expect lost_in([:leave(0)]) is none and lost_in([:leave(1)]) == 1
  expect lost_in([:move(2, 0), :call(1, 0, 0, 1), :leave(1)]) is none
  expect lost_in([:move(2, 0), :call(1, 0, 0, 1), :leave(2)]) == 2
}
