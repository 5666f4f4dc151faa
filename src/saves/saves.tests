import /src/heap/heap { Settings }
import /src/language/compiler { compile }
import /src/language/lexer { Mistake }
import /src/play/commands { Parser }
import ./state { Item }

const ring = `
  thing a { name: "ann", next: { name: "zoë", next: a }, is_here: true }
  var all = [a, a.next, [], -999999999999999999, nothing, "name"]
  on start { a["odd key"] = all }
  on reach { return [a, a.next] }
  on "look <it>" { for key in fields(it) { say it[key] it[key] = nothing } push(all, random(3)) say all }
  `

fn started(source: Str = ring) -> Machine {
  settings = Settings { nursery_size: 64, old_size: 64, major_every: 5, is_checked: true }
  var machine = Machine.new(compile(source), settings, seed: 1)
  machine.start()
  machine
}

test "a save that's cut short, lengthened or has any byte changed can't be read" {
  saved = save(started())
  var machine = started(each(ring, ring + " "))
  expect restore(edit machine, saved + [0]) fails :unreadable
  for at in 0..saved.size {
    expect restore(edit machine, saved[..at]) fails :unreadable
    for flips in 1..256 {
      var changed = copy saved
      changed[at] ^= u8(flips)
      expect restore(edit machine, changed) fails :unreadable
    }
  }
}

test "a save is only for the very same text" {
  var machine = started(ring + each(" ", "# A comment.", "var more = 1"))
  expect restore(edit machine, save(started())) fails :another_story
}

// Gives the bytes a good checksum, and plays on. Returns whether they were restored.
fn survives_forgery(state: [u8]) -> Bool {
  var machine = started(), parser = Parser.new(machine)
  forged = wrap(machine.story.digest, state)
  restore(edit machine, forged) catch refusal {
    expect refusal == :unreadable
    return false
  }

  for command in ["look ann", "/undo", "look zoë"] {
    parser.take_turn(edit machine, command) catch Mistake(_) {}
  }

  again = save(machine)
  expect restore(edit machine, again) succeeds
  true
}

test "no byte of a forged save can crash the game" {
  set_time_limit(120s)
  state = bytes.encode(started().state())
  expect survives_forgery(state)
  for at in 0..state.size {
    for byte in [0, 1, 127, 255, state[at] +% 1, state[at] -% 1] {
      var forged = copy state
      forged[at] = byte
      _ = survives_forgery(forged)
    }
  }
}

test "nor can several" (edits: List<(u16, u8?)>) {
  var forged = bytes.encode(started().state())
  for (place, edited) in edits.first_items(5) {
    at = place % forged.size
    if edited is some(byte) { forged[at] = byte } else { forged.remove(at) }
  }

  _ = survives_forgery(forged)
}

test "a forged save needs the story's number of globals" {
  globals = List.filled(each(0, 1, 3), Item.nothing)
  expect not survives_forgery(bytes.encode(State { ..started().state(), globals }))
}

data ForgedDice { origin: (u64, u64, u64, u64), used: u8 }
data Forgery is bytes.Bytes { dice: ForgedDice, globals: List<Item> }

test "dice that would only ever draw 0, and so never finish a roll, are refused" {
  last = each(u64(0), 1)
  dice = ForgedDice { origin: (0, 0, 0, last), used: 127 }
  expect survives_forgery(bytes.encode(Forgery { dice, globals: [:nothing, :nothing] }))
    == (last != 0)
}

test "so are dice that are too far on for an undo to put them back" {
  dice = ForgedDice { origin: (1, 2, 3, 4), used: each(128, 255) }
  expect not survives_forgery(bytes.encode(Forgery { dice, globals: [:nothing, :nothing] }))
}
