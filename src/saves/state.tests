import bytes
import /src/heap/heap { Settings }
import /src/play/authors { write_game }
import /src/play/dice { Dice }
import /src/play/fixtures { Game }
import ./checked { check }
import ./decoded { state_bytes, state_of }

const restless = Settings { nursery_size: 256, old_size: 64, minor_every: 3, is_checked: true }

// A generator can't be compared with `==`.
fn State.is_like(self, other: State) -> Bool { bytes.encode(self) == bytes.encode(other) }

fn State.is_possible(self) -> Bool {
  _ = check(bytes.encode(self), _ => {}) catch _ { return false }
  true
}

test "a state has what the globals reach, once each, and nothing else" {
  story = `
    thing ann { name: "ann", gone: ["litter"] }
    var pair = [ann, ann, "a" + "nn", nothing]
    on start { ann.gone = nothing ann["odd key"] = pair }
    `
  game = Game.start(story, restless)
  expected = State {
    dice: Dice.new(1).position(),
    globals: [:object(0), :object(1)],
    texts: ["name", "ann", "odd key"],
    objects: [
      :thing([(0, :text(1)), (2, :object(1))]),
      :list([:object(0), :object(0), :text(1), :nothing]),
    ],
  }

  expect state_of(game.machine).is_like(expected)
}

test "undoing or restoring gives back just the same state" (seed: u32) {
  set_time_limit(120s)
  (source, commands) = write_game(seed)
  var game = Game.start_leniently(source, Settings { nursery_size: 256 })
  var other = Game.load(source, restless, seed: 2).machine, states = List<State>()
  for command in commands.lines() {
    states.push(state_of(game.machine))
    game.play_leniently(command)
  }

  for state in reverse states {
    expect game.machine.undo() is not none and state_of(game.machine).is_like(state)
    written = bytes.encode(state)
    checked = check(written, _ => {})
    if checked.globals.size != other.story.global_count { panic("it's the same story") }
    other.restore(checked)
    expect state_of(other).is_like(state) and other.undo() is none
  }
}

test "a state that no game could reach is refused" {
  state = State { dice: Dice.new(1).position(), texts: ["a"] }
  stray = each(Item.text(1), :object(1))
  object = each(
    Object.list([stray]),
    :thing([(0, stray)]),
    :thing([(1, :number(1))]),
    :thing([(0, :nothing)]),
    :thing([(0, :number(1)), (0, :number(2))]),
  )
  expect state.is_possible()
  expect not State { ..state, globals: [stray] }.is_possible()
  expect not State { ..state, texts: ["a", "a"] }.is_possible()
  expect not State { ..state, objects: [object] }.is_possible()
}

// Returns what a generated game prints, and its state after each command.
fn course_of_game(seed: u32, filler: Str) -> (List<u8>, List<List<u8>>) {
  (source, commands) = write_game(seed, filler)
  story = source + ` fn unused() { every("name") }`
  var game = Game.start_leniently(story, Settings { nursery_size: 256, old_size: 64 })
  var states = List<List<u8>>()
  for command in commands.lines() {
    game.play_leniently(command)
    states.push(state_bytes(game.machine))
  }

  (copy game.machine.output.bytes(), states)
}

test "calling `every` before each statement changes nothing in the game" (seed: u32) {
  set_time_limit(120s)
  expect course_of_game(seed, `every("name") every("tin") `) == course_of_game(seed, "")
}
