# Notes

## Open questions
- SPEC.md says that new objects start in a nursery. One that's larger than the whole nursery (about
  65,000 items, by default) starts in the old generation. So a story that throws one away each turn
  has frequent major pauses, unless it's given a larger `--nursery`. Should the nursery grow instead?
- SPEC.md says that the barrier marks cards "when old objects change". It marks one only when the
  change stores a young pointer, which is all that rule 2 needs. Is that all right?
- An article that starts a `<slot>` is always skipped, so `press b` finds "button B", but `press a`
  doesn't find "button A". Should an article alone name a thing? Then `ask the wizard why` would fit
  `ask <who> [what]` first with `the`, as anything that has that word in its name.

## Rules that must always hold
1. Nothing that the story can still reach is ever lost or altered by a collection.
2. Every pointer from an old object to a young one lies on a marked card.
3. A story prints the same text however often collection runs.
4. What the story can't reach is given back, so a long game in a steady world doesn't keep growing.
5. A minor pause depends on what's young and what has changed, and not on the size of the world
   or the number of calls that have been waiting.
6. A mistake in a story, or anything that a player types, gets a message and never a crash.

## Other rules
- LANGUAGE.md has the rules of the language and the command parser.
- Nothing limits a story's time or memory. One that loops forever has to be interrupted, and one
  that keeps more than the machine has ends with exit code 102.
- What a story says is printed when its turn ends.
- Commands that don't come from a terminal are echoed after `> `.
- A line with no words isn't a turn. Bytes in a command that aren't UTF-8 become U+FFFD.
- The game ends quietly when the commands run out.
- Memory that a collection frees is reused by the story, but isn't returned to the system.
- A few thousand short texts may be kept after the story has dropped them. A text that's shared isn't
  counted again in the report.
- The things that were last in reach may be kept until the turn after the next major collection.
- A list keeps its room when items are removed.
- A call or a minor pause takes longer in a routine that has thousands of locals.
- If the output can't be written, the game plays on, and says so at its end with exit code 101. A
  closed pipe ends it quietly, with 141.
- The pauses in the report leave out the time that `--check` takes.
