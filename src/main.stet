// lantern STORY [TRANSCRIPT]
//
// Loads a story, and plays it from the keyboard or a transcript. Only this module, output.stet,
// saves/files.stet and saves/memory.stet read or write anything. The last asks the system how much
// memory is left.
import cli
import io
import system { Stdout }
import unix { Terminal }
import ./heap/heap { Interval, Settings }
import ./heap/stats { words_per_kibibyte }
import ./language/compiler { compile }
import ./language/lexer { Mistake }
import ./output
import ./play/commands { Parser }
import ./play/machine { Machine, Quit }
import ./saves/files

type Kibibytes = Int where 1 <= it <= 1 << 20

// Plays a text adventure. Commands come from the transcript, one to a line, or else from standard
// input.
data Options {
  story: cli.File,
  transcript: cli.File?,
  seed: Int = 1,               // the seed for the story's random numbers
  stats: Bool,                 // report on the collector at the end, on standard error
  nursery: Kibibytes = 512,    // the size of the nursery
  old_size: Kibibytes = 8192,  // the size that the old generation starts at
  minor_every: Interval?,      // also run a minor collection every N allocations
  major_every: Interval?,      // also run a major collection every N allocations
  check: Bool,                 // check the whole heap around every collection, which is slow
}

Options is cli.Cli {
  story as "STORY",
  transcript as "TRANSCRIPT",
  seed as "--seed N",
  nursery as "--nursery KIB",
  old_size as "--old KIB",
  minor_every as "--minor-every N",
  major_every as "--major-every N"
}

fn Options.heap_settings(self) -> Settings {
  Settings {
    nursery_size: @nursery * words_per_kibibyte,
    old_size: @old_size * words_per_kibibyte,
    minor_every: @minor_every,
    major_every: @major_every,
    is_checked: @check,
  }
}

const story_mistake: u8 = 1
const unreadable_input: u8 = 2

fn report_mistake(story: cli.File, mistake: Mistake) -> u8 {
  io.print_error("{story.text()}:{mistake.line}: {mistake.message}")
  story_mistake
}

fn print_output(edit machine: Machine) {
  Stdout.write(machine.output.bytes())
  machine.output.clear()
}

fn prompt(is_typed: Bool) {
  if is_typed { Stdout.write("\n> ") }
}

// A command that nobody typed is echoed, so that the output reads as it would on a terminal.
fn echo(edit machine: Machine, line: [u8]) {
  machine.output.add("\n> ")
  if line.is_ascii() { machine.output.add(line) } else { machine.output.add(line.utf8_lossy()) }
  machine.output.add_byte('\n')
  print_output(edit machine)
}

fn take_line(edit machine: Machine, edit parser: Parser, line: [u8]) {
  request = parser.take_turn(edit machine, line) else return
  answer = match request {
    :save(name) => files.save(machine, name)
    :restore(name) => files.restore(edit machine, name)
  }

  machine.output.add("{answer}\n")
}

// A mistake before the first turn ends the game. A later one only ends its turn, since the player
// may have hours invested. Returns the exit code.
fn play(edit machine: Machine, take input: io.Reader, options: Options, has_flusher: Bool) -> u8 {
  is_typed = options.transcript is none and Terminal.is_terminal(:input)
  var parser = Parser.new(machine), exit_code: u8 = 0
  {
    machine.start() catch Mistake(mistake) {
      print_output(edit machine)
      return report_mistake(options.story, mistake)
    }

    print_output(edit machine)
    prompt(is_typed)
    input.each_line(line => {
      if not is_typed { echo(edit machine, line) }
      if not has_flusher { output.flush() }
      take_line(edit machine, edit parser, line) catch Mistake(mistake) {
        print_output(edit machine)
        exit_code = report_mistake(options.story, mistake)
      }

      print_output(edit machine)
      prompt(is_typed)
    })

    if is_typed { Stdout.write("\n") }
  } catch Quit(_) {
    print_output(edit machine)
  }

  exit_code
}

fn run(options: Options, has_flusher: Bool) -> u8 {
  source = io.read_text(options.story.path())
  input = io.reader_or_stdin(options.transcript?.path())
  story = compile(source) catch mistake { return report_mistake(options.story, mistake) }
  var machine = Machine.new(story, options.heap_settings(), options.seed)
  exit_code = play(edit machine, input, options, has_flusher)
  if options.stats { io.print_error(machine.heap.stats.report()) }
  exit_code
}

fn main() -> u8 {
  options = cli.read<Options>("lantern") catch e { return cli.report(e) }
  output.with_flusher(has_flusher => {
    run(options, has_flusher) catch e { io.report(unreadable_input, "lantern: {e}") }
  })
}
