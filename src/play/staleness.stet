// All the causes for which the index of what's in reach is given up. The machine calls each public
// function at the moment that its name says.
//
// If a name may have changed, the index is only marked as stale, since the command that's running
// may still be using it. It's made again when the next one needs it.
part of reach

// `on reach` may give other things than it last did, or the same ones in another order.
inline fn Reach.is_index_of(self, heap: Heap, list: Value) -> Bool {
  not @is_stale and lists.items(heap, list) == @things(heap)
}

// The story is about to set the thing's `name` or `words`.
pub fn Reach.before_renaming(edit self, heap: Heap, thing: Value) {
  claim @is_stale == (old @is_stale or things.is_indexed(heap, thing))

  if things.is_indexed(heap, thing) { @is_stale = true }
}

// An undo may give the things that its move changed their old names. They're compared, since one
// that was out of reach when the move renamed it may have been indexed since.
pub fn Reach.during_undo<R>(
  edit self,
  edit heap: Heap,
  shapes: Shapes,
  changed: [Value],
  undo: fn(edit Heap) -> R,
) -> R {
  indexed = changed.filter(thing => things.is_indexed(heap, thing))
  names = indexed.map(thing => names_of(heap, shapes, address_of(thing)))
  undone = undo(edit heap)
  if indexed.map(thing => names_of(heap, shapes, address_of(thing))) != names { @is_stale = true }
  undone
}

// A thing that the game has dropped may still be indexed. If it's put back early, it gets its old
// name now, and the undo won't see that change.
pub fn Reach.after_absorbing(edit self, dropped: Dropped) {
  if dropped == :put_back { @is_stale = true }
}

// A restore replaces every thing, and needs the room that the old ones take.
pub fn Reach.before_restore(edit self, edit heap: Heap) { @clear(edit heap) }

// Things that were once within reach mustn't be kept alive for that alone. Indexing them again may
// take as long as the world is large, so that waits for a major collection, which does too.
pub inline fn Reach.before_command(edit self, edit heap: Heap) {
  if @major_collections == heap.stats.major.count() { return }
  @major_collections = heap.stats.major.count()
  @clear(edit heap)
}
