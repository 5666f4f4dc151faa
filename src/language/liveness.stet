// A collection clears the registers that the lowering didn't count as in use. If the code went on
// to read one, what a story prints would depend on when collections run. This checks a whole
// program for that, along every path, and shares nothing with the lowering's count.
import /src/objects/recent_texts { max_holes }
import ./program { Cell, Instruction, Program }
import ./story { Story }

// A way on from an instruction, and the register that's written on that way.
data Exit { step: Size, written: Cell? = none }

// What one instruction does with the registers.
data Flow {
  reads: List<Cell> = [],
  exits: List<Exit> = [],
  first_lost: Size = 1 << 32,  // The registers from here on may have been cleared before it reads.
  also_lost: u64 = 0,          // So may those that have a bit here.
}

fn Flow.keeps(self, register: Cell) -> Bool {
  register < @first_lost and (register >= 64 or ((@also_lost >> register) & 1) == 0)
}

// The register may be read, within this many more steps, before anything writes it.
spec fn is_needed(flows: [Flow], register: Cell, step: Int, within: Int) -> Bool {
  decreases within

  flow = flows.get(step) else return false
  flow.reads.has(register)
    or (within > 0 and any exit in flow.exits {
      exit.written != register and is_needed(flows, register, exit.step, within - 1)
    })
}

spec fn is_safe(flows: [Flow], register: Cell) -> Bool {
  every step, flow in flows {
    every within: Size {
      if is_needed(flows, register, step, within) { flow.keeps(register) }
    }
  }
}

// Returns a register that may be read after it has been cleared, if there is one.
pub fn find_lost_register(story: Story, program: Program) -> Cell? {
  first_unsafe(flows_of(story, program), program.register_count)
}

fn first_unsafe(flows: [Flow], register_count: Size) -> Cell? {
  claim if result is none {
    every register: Cell { register >= register_count or is_safe(flows, register) }
  }

  for register in 0..register_count {
    if not is_kept(flows, u32(register)) { return u32(register) }
  }

  none
}

// Marks the steps that need the register, until a whole pass finds no more.
fn is_kept(flows: [Flow], register: Cell) -> Bool {
  claim if result { is_safe(flows, register) }

  var needs = List.filled(flows.size, false)
  while mark_needs(flows, register, edit needs) {}

  prove every step in 0..flows.size {
    every within: Size { needs[step] or not is_needed(flows, register, step, within) }
  } by {
    all_needs_are_marked(flows, register, needs, step, within)
  }

  every step, flow in flows { not needs[step] or flow.keeps(register) }
}

// Returns whether it marked any.
fn mark_needs(flows: [Flow], register: Cell, edit needs: [Bool]) -> Bool {
  require needs.size == flows.size
  claim result or is_settled(flows, register, needs, 0)

  var has_marked = false
  for step in reverse 0..flows.size {
    if needs[step] { continue }
    flow = flows[step]
    if flow.reads.has(register)
        or flow.exits.any(exit => exit.written != register and needs.get(exit.step) == true) {
      (needs[step], has_marked) = (true, true)
    }
  }

  has_marked
}

spec fn is_settled(flows: [Flow], register: Cell, needs: [Bool], first: Int) -> Bool {
  needs.size == flows.size and every step in max(first, 0)..flows.size {
    needs[step]
      or (not flows[step].reads.has(register) and every exit in flows[step].exits {
        exit.written == register or needs.get(exit.step) != true
      })
  }
}

proof fn all_needs_are_marked(
  flows: [Flow],
  register: Cell,
  needs: [Bool],
  step: Int,
  within: Int,
) {
  require is_settled(flows, register, needs, 0)
  decreases within
  claim if is_needed(flows, register, step, within) { needs.get(step) == true }

  if within > 0 and flows.get(step) is some(flow) {
    prove every exit in flow.exits {
      needs.get(exit.step) == true or not is_needed(flows, register, exit.step, within - 1)
    } by {
      all_needs_are_marked(flows, register, needs, exit.step, within - 1)
    }
  }
}

// A routine starts with only its arguments, and a call only gives back the registers up to its
// result.
fn flows_of(story: Story, program: Program) -> List<Flow> {
  var flows = List.filled_by(program.code.size, step => flow_of(program, step))
  for entry, routine in story.routines {
    flows[program.entries[entry]].lose_from(routine.parameter_count)
  }

  for step, instruction in program.code {
    if instruction is :call(to, _, _, _) { flows[step + 1].lose_from(Int(to) + 1) }
  }

  flows
}

fn Flow.lose_from(edit self, register: Size) { @first_lost = min(@first_lost, register) }

fn flow_of(program: Program, step: Size) -> Flow {
  instruction = program.code[step]
  reads = cells_read(instruction, program.operands)
  next = Exit { step: step + 1 }
  match instruction {
    :move(to, _) | :invert(to, _) | :call(to, _, _, _) => Flow {
      reads,
      exits: [Exit { ..next, written: to }],
    }
    :set_global(_, _) | :say(_, _) | :check_depth(_) => Flow { reads, exits: [next] }
    :jump(target) => Flow { exits: [Exit { step: target }] }
    :jump_if(_, target)
      | :jump_unless(_, target)
      | :jump_if_field(_, _, target)
      | :jump_unless_field(_, _, target)
      | :jump_if_equal(_, _, target)
      | :jump_unless_equal(_, _, target)
      | :jump_if_less(_, _, target, _)
      | :jump_unless_less(_, _, target, _) => Flow { reads, exits: [next, Exit { step: target }] }
    :next_number(progress, body) | :next_item(progress, body) => Flow {
      reads,
      exits: [next, Exit { step: body, written: progress + 2 }],
    }
    :leave(_) | :pass | :quit => Flow { reads }

    // Any other is taken to allocate.
    else => Flow {
      reads,
      exits: [Exit { ..next, written: result_of(instruction) }],
      first_lost: program.contexts[step].live_registers,
      also_lost: program.contexts[step].unused,
    }
  }
}

fn result_of(instruction: Instruction) -> Cell? {
  match instruction {
    :add(to, _, _)
      | :subtract(to, _, _)
      | :multiply(to, _, _)
      | :apply(to, _, _, _)
      | :field(to, _, _)
      | :item(to, _, _)
      | :list_of(to, _, _)
      | :thing_of(to, _, _, _)
      | :new_list(to, _)
      | :new_thing(to, _)
      | :size(to, _)
      | :random(to, _)
      | :random_position(to, _)
      | :random_item(to, _)
      | :builtin(to, _, _, _)
      | :join(to, _, _)
      | :fill_holes(to, _, _) => to
    else => none
  }
}

fn cells_read(instruction: Instruction, operands: [Cell]) -> List<Cell> {
  match instruction {
    :move(_, a)
      | :set_global(_, a)
      | :invert(_, a)
      | :field(_, a, _)
      | :size(_, a)
      | :random(_, a)
      | :random_position(_, a)
      | :random_item(_, a)
      | :jump_if(a, _)
      | :jump_unless(a, _)
      | :jump_if_field(a, _, _)
      | :jump_unless_field(a, _, _)
      | :leave(a) => [a]
    :add(_, a, b)
      | :subtract(_, a, b)
      | :multiply(_, a, b)
      | :apply(_, a, b, _)
      | :set_field(a, _, b)
      | :item(_, a, b)
      | :push(a, b)
      | :builtin(_, a, b, _)
      | :jump_if_equal(a, b, _)
      | :jump_unless_equal(a, b, _)
      | :jump_if_less(a, b, _, _)
      | :jump_unless_less(a, b, _, _) => [a, b]
    :set_item(a, b, c) => [a, b, c]
    :list_of(_, first, count) => copy operands[first..Int(first) + count]
    :thing_of(_, first, count, _) | :join(_, first, count) | :say(first, count) =>
      copy operands[first..Int(first) + count]
    :fill_holes(_, first, count) => copy operands[first..Int(first) + count + max_holes]
    :next_number(progress, _) | :next_item(progress, _) => [progress, progress + 1]
    :call(first, _, count, _) => List.filled_by(count, index => first + u32(index))
    :new_list(_, _) | :new_thing(_, _) | :jump(_) | :check_depth(_) | :pass | :quit => []
  }
}
