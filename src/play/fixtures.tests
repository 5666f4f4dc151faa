import /src/heap/heap { Settings }
import /src/language/compiler { compile }
import /src/language/lexer { Mistake }
import /src/saves/saves { Refusal }
import ./commands { Parser }
import ./machine { Machine, Quit }
import ./plain { describe, play_plainly }
import ./reach { usual_memory }
import ./requests { FileRequest }

// No test's story fills this nursery, so it shows what a story does with no collector at all.
pub const never_collecting = Settings { nursery_size: 1 << 22, old_size: 1 }

// In the first, objects are soon old. In the second they stay young, and move at every allocation.
// Two such moves can bring an object back to where it was, which the third avoids. The last two
// only collect when they're full, and the larger is enough for the inner loop to allocate in.
const busy_settings: List<Settings> = [
  Settings { nursery_size: 16, old_size: 16, minor_every: 1, major_every: 1, is_checked: true },
  Settings { nursery_size: 1024, old_size: 64, minor_every: 1, is_checked: true },
  Settings { nursery_size: 1024, old_size: 64, minor_every: 2, is_checked: true },
  Settings { nursery_size: 64, old_size: 64, is_checked: true },
  Settings { nursery_size: 256, old_size: 64, is_checked: true },
]

// A story that's being played, for a test that looks inside it. A mistake fails the test, except in
// the lenient functions, which are for generated and forged games.
pub data Game { machine: Machine, parser: Parser }

// The story has yet to start.
pub fn Game.load(
  source: Str,
  settings: Settings,
  seed: Int = 1,
  name_memory: Size = usual_memory,
) -> Game {
  machine = Machine.new(compile(source), settings, seed, name_memory)
  parser = Parser.new(machine)
  Game { machine, parser }
}

pub fn Game.start(source: Str, settings: Settings) -> Game {
  var game = Game.load(source, settings)
  game.machine.start()
  game
}

pub fn Game.start_leniently(source: Str, settings: Settings) -> Game {
  var game = Game.load(source, settings)
  game.machine.start() catch Mistake(_) {}
  game
}

pub fn Game.play(edit self, command: Str) -> ignorable FileRequest? {
  @parser.take_turn(edit @machine, command)
}

pub fn Game.play_leniently(edit self, command: Str) {
  _ = @play(command) catch Mistake(_) {}
}

fn Game.say(edit self, line: Str) { @machine.output.add("{line}\n") }

fn Game.serve_in_memory(edit self, edit folder: Map<Text, List<u8>>, request: FileRequest) {
  match request {
    :save(name) => {
      folder[name] = saves.save(@machine, _ => {})
      @say("Saved.")
    }
    :restore(name) => {
      saved = folder.get(name) else return @say(Refusal.missing.message)
      saves.restore(edit @machine, saved, _ => {}) catch refusal { return @say(refusal.message) }
      @say("Restored.")
    }
  }
}

// Returns what the story prints, with a line for each mistake. Each line of `commands` is a turn.
pub fn play_with(settings: Settings, source: Str, commands: Str) -> Text {
  // Where collections are rare, the parser keeps its index for longest. Elsewhere it forgets names
  // often.
  name_memory = if settings == never_collecting { usual_memory } else { 9 }
  var game = Game.load(source, settings, name_memory: name_memory) catch e { return describe(e) }
  var folder = Map<Text, List<u8>>()

  {
    game.machine.start() catch Mistake(e) { game.say(describe(e)) }
    for command in commands.lines() {
      request = game.play(command) catch Mistake(e) {
        game.say(describe(e))
        continue
      }

      if request is some(wanted) { game.serve_in_memory(edit folder, wanted) }

      // A root that's left behind would keep its object alive, and be visited in every pause.
      if not command.is_blank() { expect game.machine.heap.roots.is_empty() }
    }
  } catch Quit(_) {}

  if settings == never_collecting { expect game.machine.heap.stats.minor.count() == 0 }
  game.machine.output.bytes().utf8_lossy().trim_suffix("\n")
}

// Every test of the language also tests that collections don't change what's printed, and that the
// plain version prints the same.
pub fn play(source: Str, commands: Str = "") -> Text {
  printed = play_with(never_collecting, source, commands)
  expect printed == play_plainly(source, commands)
  for settings in busy_settings { expect play_with(settings, source, commands) == printed }
  printed
}

pub fn run(statements: Str) -> Text { play("on start \{ {statements} }") }

pub fn evaluate(expression: Str) -> Text { run("say {expression}") }

// Separates the answers by `;`, with `?` for the answer to a command that's refused.
pub fn briefly(printed: Str) -> Text {
  printed.replace("I don't understand that.", "?").replace("\n", ";")
}

// The commands are separated by `;` too.
pub fn play_briefly(source: Str, commands: Str) -> Text {
  briefly(play(source, commands.replace(";", "\n")))
}
