# Notes

## Open questions
- SPEC.md says that new objects start in a nursery. One that's over half of the nursery's size
  starts in the old generation, since it might not fit, and could never stay young. Is that all right?
- SPEC.md says that the barrier marks cards "when old objects change". It marks one only when the
  change stores a young pointer, which is all that rule 2 needs.
- SPEC.md has minor collections trace from the roots, and those include the calls that are running.
  So a pause inside a recursion 90,000 deep takes about 150 us more. Rule 5 is taken not to count
  those calls as the world. Should it?

## Rules that must always hold
1. Nothing that the story can still reach is ever lost or altered by a collection.
2. Every pointer from an old object to a young one lies on a marked card.
3. A story prints the same text however often collection runs.
4. What the story can't reach is given back, so a long game in a steady world doesn't keep growing.
5. A minor pause depends on what's young and what has changed, and not on the size of the world.
6. A mistake in a story, or anything that a player types, gets a message and never a crash.

## Other rules
- LANGUAGE.md has the rules of the language and the command parser.
- Nothing limits a story's time or memory. One that loops forever has to be interrupted, and one
  that keeps more than the machine has ends with exit code 102.
- What a story says is printed when its turn ends.
- Commands that don't come from a terminal are echoed after `> `.
- A line with no words isn't a turn. Bytes in a command that aren't UTF-8 become U+FFFD.
- The game ends quietly when the commands run out.
- Memory that a collection frees is reused by the story, but isn't returned to the system.
- A few thousand short texts, and the things that were last in reach, may be kept for a while after
  the story has dropped them. A text that's shared isn't counted again in the report.
- The pauses in the report leave out the time that `--check` takes.
