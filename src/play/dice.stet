// A story's random numbers. They're those that `random.Rng.below` gives, but their bits are drawn
// ahead of time, which lets the machine see what a coming roll will be.
import bytes { Bytes }
import random

const half = 128

// The draws are a ring, of which at least half are still to come.
pub type Dice {
  rng: random.Rng,
  origins: [random.Rng; 2],  // the generator as it was before it filled each half
  draws: [u64; 2 * half] = [0; 2 * half],
  next: u8 = 0,
  latest_mark: u8 = 0,
}

// Says which rolls are still to come: those of this generator, after some of its draws.
pub type Position { origin: random.Rng, used: u8 } where used < half

pub Position is Bytes

pub fn Dice.new(seed: Int) -> Dice { Dice.at(Position { origin: random.new(seed), used: 0 }) }

pub inline fn Dice.position(self) -> Position {
  Position { origin: @origins[@next / half], used: @next % half }
}

pub fn Dice.at(position: Position) -> Dice {
  var dice = Dice { rng: position.origin, origins: [position.origin; 2], next: position.used }
  dice.refill(0)
  dice.refill(half)
  dice
}

fn Dice.refill(edit self, start: u8) {
  require start <= half

  var rng = @rng
  @origins[start / half] = rng
  for edit draw in @draws[start..Int(start) + half] { draw = rng.next() }
  @rng = rng
}

inline fn Dice.draw(edit self) -> u64 {
  bits = @draws[@next]
  @next +%= 1
  if @next % half == 0 { @refill(@next ^ half) }
  bits
}

// Returns a number from 0 to `sides - 1`, each equally likely.
pub inline fn Dice.below(edit self, sides: Int) -> Int {
  require sides >= 1

  var bits = @draw()
  if bits *% u64(sides) < u64(sides) { bits = @without_bias(bits, u64(sides)) }
  Int(bits.mul_high(u64(sides)))
}

// Keeping the draws that this replaces would make some numbers more likely than others.
fn Dice.without_bias(edit self, first: u64, sides: u64) -> u64 {
  var bits = first
  while bits *% sides < (0 -% sides) % sides { bits = @draw() }
  bits
}

// Returns the number of draws since it was last called, as far as a byte can count them.
pub inline fn Dice.mark(edit self) -> u8 { @next -% replace(edit @latest_mark, @next) }

// Guesses what `below` will give once this many more draws have been used. It's only right for
// fewer than 128.
pub inline fn Dice.foresee(self, skipped: u8, sides: Size) -> Int {
  Int(@draws[@next +% skipped].mul_high(u64(sides)))
}

type Sides = Int where 1 <= it <= 999_999_999_999_999_999

test "the rolls are the generator's own" (seed: Int, sides: Sides) {
  var dice = Dice.new(seed), rng = random.new(seed)
  for _ in 0..200 {
    // The last of these has a draw replaced in one roll of twenty.
    for count in [sides, 6, 970_881_267_037_344_822] {
      expect dice.below(count) == rng.below(count)
    }
  }
}

test "a roll can be foreseen" (seed: Int, used: u8, skipped: u8) {
  var dice = Dice.new(seed)
  for _ in 0..used { _ = dice.below(2) }
  _ = dice.mark()
  foreseen = dice.foresee(skipped % half, 1024)
  for _ in 0..skipped % half { _ = dice.below(2) }
  expect dice.mark() == skipped % half and dice.below(1024) == foreseen
}

test "dice that are put back give the same rolls again" (seed: Int) {
  var dice = Dice.new(seed)
  for _ in 0..each(0, 1, 127, 128, 255, 256, 300) { _ = dice.below(2) }
  var again = Dice.at(Dice.at(dice.position()).position())
  for _ in 0..300 { expect again.below(1000) == dice.below(1000) }
}
