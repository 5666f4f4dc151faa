// The index isn't given up without cause. naming.tests tries whether it's always right.
import /src/heap/heap { Settings }
import ./authors { write_game }
import ./fixtures { Game, never_collecting }

// Returns the parser's index of what's in reach, after each turn of a generated game and then one
// that doesn't need it.
fn indexes_after_turns(seed: u32, settings: Settings) -> List<List<Link>> {
  (source, commands) = write_game(seed)
  var game = Game.start_leniently(`on "wait" {}` + source, settings), indexes = List<List<Link>>()
  for command in commands.lines() {
    for line in [command, "wait"] { game.play_leniently(line) }
    indexes.push(game.machine.reach.links)
  }

  expect game.machine.heap.stats.major.count() == 0
  indexes
}

test "minor collections cost the parser nothing that it has worked out" (seed: u32) {
  set_time_limit(120s)
  busy = Settings { nursery_size: 1024, old_size: 1 << 23, minor_every: 1 }
  expect indexes_after_turns(seed, busy) == indexes_after_turns(seed, never_collecting)
}

test "undoing a move that renamed nothing keeps the parser's index" {
  story = `
    thing tin { name: "tin" }
    thing jar { name: "jar" }
    on reach { return [tin, jar] }
    on "take <it>" { it.held = true }
    `
  var game = Game.start(story, Settings {})
  for line in ["take tin", "/undo"] {
    game.play(line)
    expect not game.machine.reach.is_stale
      and game.machine.reach.things(game.machine.heap).size == 2
  }
}
