import /src/heap/heap { Settings }
import /src/language/compiler { compile }
import /src/language/lexer { Mistake }
import /src/saves/saves { Refusal }
import ./commands { Parser }
import ./machine { Machine, Quit }
import ./plain { describe, play_plainly }
import ./requests { FileRequest }

// No test's story fills this nursery, so it shows what a story does with no collector at all.
pub const never_collecting = Settings { nursery_size: 1 << 22, old_size: 1 }

// In the first, objects are soon old. In the second they stay young, and move at every allocation.
// Two such moves can bring an object back to where it was, which the third avoids. The last two
// only collect when they're full, and the larger is enough for the inner loop to allocate in.
const busy_settings: List<Settings> = [
  Settings { nursery_size: 16, old_size: 16, minor_every: 1, major_every: 1, is_checked: true },
  Settings { nursery_size: 1024, old_size: 64, minor_every: 1, is_checked: true },
  Settings { nursery_size: 1024, old_size: 64, minor_every: 2, is_checked: true },
  Settings { nursery_size: 64, old_size: 64, is_checked: true },
  Settings { nursery_size: 256, old_size: 64, is_checked: true },
]

fn serve_in_memory(
  edit machine: Machine,
  edit folder: Map<Text, List<u8>>,
  request: FileRequest,
) -> Text {
  match request {
    :save(name) => {
      folder[name] = saves.save(machine, _ => {})
      "Saved."
    }
    :restore(name) => {
      saved = folder.get(name) else return Refusal.missing.message
      saves.restore(edit machine, saved, _ => {}) catch refusal { return refusal.message }
      "Restored."
    }
  }
}

// Returns what the story prints, with a line for each mistake. Each line of `commands` is a turn.
pub fn play_with(settings: Settings, source: Str, commands: Str) -> Text {
  story = compile(source) catch e { return describe(e) }
  var machine = Machine.new(story, settings, seed: 1), folder = Map<Text, List<u8>>()

  // Where collections are rare, the parser keeps its index for longest. Elsewhere it forgets names
  // often.
  var parser = if settings == never_collecting {
    Parser.new(machine)
  } else {
    Parser.new(machine, name_memory: 9)
  }

  {
    machine.start() catch Mistake(e) { machine.output.add("{describe(e)}\n") }
    for command in commands.lines() {
      request = parser.take_turn(edit machine, command) catch Mistake(e) {
        machine.output.add("{describe(e)}\n")
        continue
      }

      if request is some(wanted) {
        answer = serve_in_memory(edit machine, edit folder, wanted)
        machine.output.add("{answer}\n")
      }

      // A root that's left behind would keep its object alive, and be visited in every pause.
      if not command.is_blank() { expect machine.heap.roots.is_empty() }
    }
  } catch Quit(_) {}

  if settings == never_collecting { expect machine.heap.stats.minor.count() == 0 }
  machine.output.bytes().utf8_lossy().trim_suffix("\n")
}

// Every test of the language also tests that collections don't change what's printed, and that the
// plain version prints the same.
pub fn play(source: Str, commands: Str = "") -> Text {
  printed = play_with(never_collecting, source, commands)
  expect printed == play_plainly(source, commands)
  for settings in busy_settings { expect play_with(settings, source, commands) == printed }
  printed
}

pub fn run(statements: Str) -> Text { play("on start \{ {statements} }") }

pub fn evaluate(expression: Str) -> Text { run("say {expression}") }
