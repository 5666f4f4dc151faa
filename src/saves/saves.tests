import bytes
import codec
import sim
import /src/heap/heap { Settings }
import /src/play/fixtures { Game }
import ./decoded { state_bytes, state_of }
import ./state { Item, Object, State }

const ring = `
  thing a { name: "ann", next: { name: "zoë", next: a }, is_here: true }
  var all = [a, a.next, [], -999999999999999999, nothing, "name"]
  on start { a["odd key"] = all }
  on reach { return [a, a.next] }
  on "look <it>" { for key in fields(it) { say it[key] it[key] = nothing } push(all, random(3)) say all }
  `

const cramped = Settings { nursery_size: 64, old_size: 64, major_every: 5, is_checked: true }

fn started(source: Str = ring) -> Machine { Game.start(source, cramped).machine }

test "a save that's cut short, lengthened or has any byte changed can't be read" {
  saved = save(started(), _ => {})
  var machine = started(each(ring, ring + " "))
  expect restore(edit machine, saved + [0], _ => {}) fails :unreadable
  for at in 0..saved.size {
    expect restore(edit machine, saved[..at], _ => {}) fails :unreadable
    for flips in 1..256 {
      var changed = copy saved
      changed[at] ^= u8(flips)
      expect restore(edit machine, changed, _ => {}) fails :unreadable
    }
  }
}

test "a save is only for the very same text" {
  var machine = started(ring + each(" ", "# A comment.", "var more = 1"))
  expect restore(edit machine, save(started(), _ => {}), _ => {}) fails :another_story
}

// Gives the bytes a good checksum, and plays on. Returns whether they were restored.
fn survives_forgery(state: [u8], source: Str = ring) -> Bool {
  var game = Game.start(source, cramped)
  forged = wrap(game.machine.story.digest, (edit saved) => saved.extend(state))
  restore(edit game.machine, forged, _ => {}) catch refusal {
    expect refusal == :unreadable
    return false
  }

  for command in ["look ann", "/undo", "look zoë"] { game.play_leniently(command) }
  again = save(game.machine, _ => {})
  expect restore(edit game.machine, again, _ => {}) succeeds
  true
}

test "no byte of a forged save can crash the game" {
  set_time_limit(120s)
  source = ring + each("", `on turn { say every("name") + every("odd key") }`)
  state = state_bytes(started(source))
  expect survives_forgery(state, source)
  for at in 0..state.size {
    for byte in [0, 1, 127, 255, state[at] +% 1, state[at] -% 1] {
      var forged = copy state
      forged[at] = byte
      _ = survives_forgery(forged, source)
    }
  }
}

test "no few edits of a forged save can crash the game" (edits: List<(u16, u8?)>) {
  var forged = state_bytes(started())
  for (place, edited) in edits.first_items(5) {
    at = place % forged.size
    if edited is some(byte) { forged[at] = byte } else { forged.remove(at) }
  }

  _ = survives_forgery(forged)
}

test "a forged save needs the story's number of globals" {
  globals = List.filled(each(0, 1, 3), Item.nothing)
  expect not survives_forgery(bytes.encode(State { ..state_of(started()), globals }))
}

test "a forged save can't have bytes after its globals" {
  expect not survives_forgery(state_bytes(started()) + [0])
}

data ForgedDice { origin: (u64, u64, u64, u64), used: u8 }

data Forgery is bytes.Bytes {
  dice: ForgedDice,
  globals: List<Item>,
  texts: List<Text> = [],
  objects: List<Object> = [],
}

test "dice that would only ever draw 0, and so never finish a roll, are refused" {
  last = each(u64(0), 1)
  dice = ForgedDice { origin: (0, 0, 0, last), used: 127 }
  expect survives_forgery(bytes.encode(Forgery { dice, globals: [:nothing, :nothing] }))
    == (last != 0)
}

test "forged dice that are too far on for an undo to put them back are refused" {
  dice = ForgedDice { origin: (1, 2, 3, 4), used: each(128, 255) }
  expect not survives_forgery(bytes.encode(Forgery { dice, globals: [:nothing, :nothing] }))
}

test "without the built-in `every`, a save has the bytes that it had before there was one" {
  source =
    `var l = [{ n: 1 }] thing a { name: "a" } fn every() { a["x y"] = l } on start { every() }`
  earlier =
    "6c616e7465726e0aa600000000000000fb94bb151ffb9db00b7ecf5ed502fc7c343c397090befbea7e2278aa"
      + "4724c35184ba7dad88e19b90d864446e616d65416143782079416e63c17a5461c17cb402c1c8bc626200c1d8"
      + "f3016202c17cb400c1c8bc616203c1766b0182c804304300641fc15c0289ec2d0a911f67ec8e65a18debbe1f"
      + "5e5532fbeea293f81f0bc942ee9086c17162c17cb400c17cb401677f92e2dc0f64f9"
  var machine = started(source)
  saved = save(machine, _ => {})
  expect codec.hex(saved) == earlier
  expect restore(edit machine, saved, _ => {}) succeeds
  expect save(machine, _ => {}) == saved
}

// Each makes `count` of one sort of thing that a state can hold.
table World | statements: Str {
  named     | `for n in 1 to count { push(all, { name: "link {n}", n: n }) }`
  chain     | `for n in 1 to count { all = { next: all } } every("next")`
  lists     | `for n in 1 to count { push(all, []) }`
  numbers   | `for n in 1 to count { push(all, -999999999999999999) }`
  texts     | `for n in 1 to count { push(all, "{n}") }`
  keyed     | `for n in 1 to count { var it = {} it["key {n}"] = it push(all, it) }`
  shapes    | `for n in 1 to count { var it = {} for k in 1 to 9 { it[pick()] = 1 } push(all, it) }`
  long_text | `for n in 1 to count { push(all, n) } var text = join(all, "abc") all = {} all[text] = text`
}

// Its story is the same whatever the count, so one game can restore another's save.
fn grown(world: World, count: Int) -> Machine {
  source = `
    var all = []
    var model = { a: 0, b: 0, c: 0, d: 0, e: 0, f: 0, g: 0, h: 0 }
    fn pick() { return fields(model)[random(8)] }
    `
    + "on \"[digits]\" \{ var count = number(digits) {world.statements} }"
  var game = Game.start(source, Settings { nursery_size: 1024, old_size: 1024 })
  game.play("{count}")
  game.machine
}

// This is far less than the margin in memory.stet, so that a small world can show what's not asked
// for.
const unasked = 4096

type Count = Int where 0 <= it <= 20_000

test "a save takes no more memory than it asks for" (count: Count) {
  set_time_limit(120s)
  machine = grown(each(World.all), count)
  var asked = 0
  taken = sim.bytes_allocated(() => {
    _ = save(machine, size => { asked += size })
  })

  expect taken <= asked + unasked
}

test "a restore takes no more memory than it asks for, whatever game it replaces" (
  count: Count,
  replaced: Count,
) {
  set_time_limit(120s)
  world = each(World.all)
  saved = save(grown(world, count), _ => {})
  var machine = grown(world, replaced), asked = 0
  majors = machine.heap.stats.major.count()
  taken = sim.bytes_allocated(() => restore(edit machine, saved, size => { asked += size }))
  expect taken <= asked + unasked
  expect machine.heap.stats.major.count() <= majors + 1 and save(machine, _ => {}) == saved
}

test "checking a state with many globals takes no more memory than it asks for" (count: Count) {
  state = bytes.encode(State { ..state_of(started()), globals: List.filled(count, Item.nothing) })
  var asked = 0
  taken = sim.bytes_allocated(() => {
    _ = check(state, size => { asked += size })
  })

  expect taken <= asked + unasked
}

test "whichever request for memory is refused, a restore leaves the game and its moves alone" {
  saved = save(grown(:named, 9), _ => {})
  var machine = grown(:named, 5), granted = each(0..4)
  before = state_bytes(machine)
  expect restore(edit machine, saved, _ => {
    if granted == 0 { fail Shortage {} }
    granted -= 1
  }) fails :unreadable

  expect state_bytes(machine) == before and machine.undo() is not none
}
