// The moves that can be undone.
import /src/heap/heap { Cells, Heap }
import /src/heap/value { Value }
import /src/objects/changes { Changes, Dropped }
import /src/objects/watcher { Watcher }
import ./dice { Position }

pub const max_moves = 100

pub data Move {
  changes: Changes,
  dice: Position,  // before the move
  command: List<u8> = [],
}

type Slot = Int where 0 <= it < max_moves
type MoveCount = Int where 0 <= it <= max_moves

// The moves are a ring, whose memory is used again and again.
pub type History { moves: List<Move>, latest: Slot = 0, pub readonly count: MoveCount = 0 }

pub fn History.new(edit cells: Cells, dice: Position) -> History {
  first_cell = cells.add_statics(max_moves)
  History {
    moves: List.filled_by(max_moves, slot => Move {
      changes: Changes.new(first_cell + slot),
      dice,
    }),
  }
}

// The memory of a command that's longer than this is given back along with its move.
const long_command = 256

// Takes over the changes, and leaves in their place those of any move that has to be forgotten.
pub inline fn History.add(edit self, edit changes: Changes, dice: Position, command: [u8]) {
  claim @count == min(old @count + 1, max_moves)

  @latest = (@latest + 1) % max_moves
  @count = min(@count + 1, max_moves)
  edit move = @moves[@latest]
  swap(edit move.changes, edit changes)
  move.dice = dice
  if move.command.size > long_command { move.command = [] } else { move.command.clear() }
  move.command.extend(command)
}

// Has these changes taken back along with the latest move.
pub fn History.add_to_latest(
  edit self,
  edit heap: Heap,
  edit watcher: Watcher,
  changes: Changes,
) -> Dropped {
  require @count > 0

  @moves[@latest].changes.absorb(edit heap, edit watcher, changes)
}

// Returns the things that `take_back` would put back.
pub fn History.latest_things(self, heap: Heap) -> List<Value> {
  if @count > 0 { @moves[@latest].changes.things(heap) } else { [] }
}

// Puts the heap back to before the latest move, and returns that, if there is one.
pub fn History.take_back(edit self, edit heap: Heap) -> Move? {
  claim (result is none) == (old @count == 0) and @count == max(old @count - 1, 0)
  claim if result is none { identical(heap, old heap) and identical(self, old self) }

  if @count == 0 { return none }
  slot = @latest
  @latest = (slot + max_moves - 1) % max_moves
  @count -= 1
  @moves[slot].changes.take_back(edit heap)
  @moves[slot]
}

pub fn History.clear(edit self, edit heap: Heap) {
  claim @count == 0

  for edit move in @moves { move.changes.clear(edit heap) }
  @count = 0
}
