// Where one command's changes end and the next one's begin.
part of machine

// What the story does as it starts can't be undone, so nothing is watched until that's over.
fn Machine.watch_world(edit self) {
  for global in 0..@story.global_count {
    @watcher.watch_cell(edit @heap, @program.global_cell(global))
  }
}

// Runs a command, and remembers how to undo it. `play` returns whether it was a move, and one that
// fails is too.
pub inline fn Machine.remembering<E>(
  edit self,
  command: [u8],
  play: fn(edit Machine) -> Bool fails E,
) {
  @reach.before_command(edit @heap)
  dice = @dice.position()
  is_move = play(edit self) catch e {
    @unwind()
    @end_command(true, command, dice)
    fail e
  }

  @end_command(is_move, command, dice)
}

fn Machine.end_command(edit self, is_move: Bool, command: [u8], dice: Position) {
  if is_move or @history.count == 0 {
    @changes.watch_again(edit @heap, edit @watcher)
    if is_move { @history.add(edit @changes, dice, command) }
  } else {
    dropped = @history.add_to_latest(edit @heap, edit @watcher, @changes)
    @reach.after_absorbing(dropped)
  }

  @changes.clear(edit @heap)
}

// Puts the state back to before the latest move, and returns its command, if one is remembered.
pub fn Machine.undo(edit self) -> List<u8>? {
  changed = @history.latest_things(@heap)
  move = try @reach.during_undo(
    edit @heap,
    @shapes,
    changed,
    (edit heap) => @history.take_back(edit heap),
  )
  @dice = Dice.at(move.dice)
  move.command
}
