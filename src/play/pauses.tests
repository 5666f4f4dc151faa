// A minor collection's work depends on what's young and what has changed, and on nothing else.
import /src/heap/heap { Settings }
import ./fixtures { Game }

// Returns the roots, cards and words that each minor collection visits, once the world is old.
fn work_of_rubbing(stone_count: Int, reach: Str) -> (Int, Int, Int) {
  source = `
    var stones = []
    on start { for n in 1 to COUNT { push(stones, { name: "stone" }) } }
    on reach { return REACH }
    on "rub <it>" { for n in 1 to 300 { var dust = [n, n] } }
    `
  story = source.replace("COUNT", "{stone_count}").replace("REACH", reach)
  var game = Game.start(story, Settings { nursery_size: 256 })
  for _ in 0..10 { game.play("rub stone") }
  before = game.machine.heap.stats
  for _ in 0..10 { game.play("rub stone") }
  after = game.machine.heap.stats
  pauses = after.minor.count() - before.minor.count()
  expect pauses >= 30
  (
    (after.roots_scanned - before.roots_scanned).ceil_div(pauses),
    (after.cards_scanned - before.cards_scanned).ceil_div(pauses),
    (after.copied - before.copied).ceil_div(pauses),
  )
}

test "a minor collection's work doesn't grow with the old things in reach" {
  reach = each("stones", `[{ name: "new stone" }] + stones`)
  (small, large) = (work_of_rubbing(300, reach), work_of_rubbing(5000, reach))
  expect large.0 == small.0 and large.1 <= small.1 and large.2 <= small.2
}

// Returns the roots that a minor collection visits, on average, at the bottom of a long dive.
fn roots_for_each_pause(depth: Int) -> Int {
  source = `
    fn dive(n) { if n > 0 { return dive(n - 1) } for m in 1 to 100000 { var dust = [m, m] } }
    on start { dive(DEPTH) }
    `.replace("DEPTH", "{depth}")
  stats = Game.start(source, Settings { nursery_size: 256 }).machine.heap.stats
  stats.roots_scanned / stats.minor.count()
}

test "a minor collection's work doesn't grow with the calls that are waiting" {
  expect roots_for_each_pause(5000) <= roots_for_each_pause(1) + 5
}
