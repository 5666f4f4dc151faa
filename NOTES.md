# Notes

## Open questions
None so far.

## Rules that must always hold
1. Nothing that the story can still reach is ever lost or altered by a collection.
2. Every pointer from an old object to a young one lies on a marked card.
3. A story prints the same text however often collection runs.
4. What the story can't reach is given back, so a long game in a steady world doesn't keep growing.
5. A minor pause depends on what's young and what has changed, and not on the size of the world.
6. A mistake in a story, or anything that a player types, gets a message and never a crash.
