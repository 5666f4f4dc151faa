# Notes

## Rules that must always hold
1. Nothing that the story can still reach is ever lost or altered by a collection, so a story prints
   the same text however often collection runs.
2. Every pointer from an old object to a young one lies on a marked card.
3. What neither the story nor a remembered move can reach is given back, so a long game in a steady
   world doesn't keep growing. That holds however many of its commands aren't understood.
4. A minor pause depends on what's young and what has changed, and not on the size of the world
   or the number of calls that have been waiting.
5. A mistake in a story, anything that a player types, or anything in a save gets a message and
   never a crash.
6. After an undo or a restore, the story answers all later commands exactly as it would have from
   that earlier moment, however often collection runs.
7. A save replaces an earlier one whole or not at all. A save or a restore that fails, even for lack
   of memory, costs the player nothing: the game, its remembered moves and any earlier save are as
   they were. The exceptions are the failing disk below, and the shortages that README.md says can't
   be foreseen.
8. The time to remember or undo a move depends on what the move did, and not on the size of the
   world. Changing the same place again and again doesn't take memory for each change.
9. Calling the built-in `every` changes nothing in the game, and a story that doesn't use it pays
   nothing for it, in time or in its saves.
10. Once a turn has run for a second, all earlier text and its own echoed command have been written,
    however the program is then stopped. What the turn itself says is only printed when it ends.
11. The player can always name a thing in reach by its present name and words, and never by former
    ones. Making or renaming things out of reach doesn't slow later commands.

## Other rules
### Playing
- A line with no words isn't a turn. Bytes in a command that aren't UTF-8 become U+FFFD.
- `every` doesn't list a thing that only a remembered move has, or only the list that `on reach`
  returned.
- What a command that isn't understood changes while no move is remembered can't be undone.

### Saves
- A save has only two answers. If a disk fails just after a save has replaced the earlier one, the
  save is tried three more times. If those all fail, the answer is `Saved.` when it can be read back,
  though a power cut could still undo it. Otherwise it's that the game couldn't be saved, though
  either save may be there, whole.
- A restore that's short of memory answers that the save can't be read. So does one from another
  story, if there isn't room for its file.
- A save that's a folder, a pipe or a device can't be read or replaced. A symbolic link can't be
  saved to, and can only be restored from if it leads to another save in the same folder.
- Someone who works out the checksum can forge a sound state that the story never expected, such as
  a ring where it walks a chain. That's restored like a real one.

### Time and memory
- Nothing limits a story's time or memory, or a save's size.
- A call or a minor pause takes longer in a routine that has thousands of locals.
- Memory that a collection frees is reused by the story, but isn't returned to the system. A list
  keeps its room when items are removed, or when adding them is undone.
- A few thousand short texts may be kept after the story has dropped them, and the things that were
  last in reach may be kept until the turn after the next major collection.
- A remembered move keeps each older list or thing that it changed, and all that those now reach. The
  same goes for what was changed by the commands after it that weren't understood. What those made
  and dropped is given back in batches. If they make and keep more than a sixteenth of the heap, one
  of them now and then pauses to search the whole game, as `every` does.
- The report doesn't count a shared text again, and its pauses leave out the time that `--check`
  takes.
