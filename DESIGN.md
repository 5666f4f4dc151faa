# How lantern works
This page is for someone who will change the program. [README.md](README.md) says how to use it, and
what's proved and tested. [NOTES.md](NOTES.md) has the rules that a change has to keep.

## The machine (src/language, src/play)
- **Code.** A story is compiled to stack code, and that's lowered to register code, with small
  functions inlined. An inner loop runs the usual case of each instruction, and leaves the rest.
- **Things** have shapes, so a field is found by one read of a table. Short texts that are made
  again are shared.
- **The parser** tries only the patterns that can start with a command's first word. It uses an
  index of the things in reach, which is kept until one of the causes in src/play/staleness.stet
  comes up. Each of those things has a mark in its header, so renaming any other costs nothing. The
  index's copy of them is a list in the heap, so a minor collection doesn't visit those that are old.
- **`every`** follows pointers from the globals and the running calls, so what it finds doesn't depend
  on collections. It sorts by a birth number, which is one more word in each thing, but only in a
  story that calls it. A call's time grows with all that the things hold. Among a million with a few
  fields each it takes 0.05 to 0.4 seconds, by how scattered they are. If each knows 100 others, it
  takes just over a second.
- **The build** uses the execution counts in src/main.counts. stories/practice.sh says how to take
  them again.

## Undo and saves (src/objects/changes.stet, src/play/history.stet, src/saves)
- **Watching.** Between commands, each list and thing that the story can reach has a mark in its
  header, and each global has one in a table. New objects only get theirs when their command ends,
  so a turn's leftovers cost nothing.
- **A move's log** gets a copy of anything that's marked, just before its first change, which takes
  the mark off. A long list gets a note for each change instead. Repeats are dropped from time to
  time, and a list with many notes is copied after all. The log's values are in the heap, under the
  write barrier, so the collectors treat them like any others.
- **A command that isn't understood** adds its log to the latest move's, with a list of the objects
  that it made. An undo needs nothing of those, so the move's log forgets them from time to time. An
  older object that the game has dropped could still lead to them, and is then put back early.
- **A save** lists the globals, and the texts, lists and things that they reach, by position. It has
  its own size, the SHA-256 of the story and a CRC-64. All of it is checked before the game changes.
  If the story calls `every`, its things are listed oldest first, and a restore makes them in that
  order. The bytes go straight from the heap and back, with a few large tables of known sizes, so the
  memory for each can be asked for first. Each estimate is beside the layout that it's about, and
  src/footprint.stet has the terms that they share.

## The collector (src/heap)
- **Layout.** An object is a header and its fields, in 64-bit words. Every word says by itself
  whether it's a pointer, so a card can be scanned without knowing where its objects start. A list
  or a thing that outgrows its fields leaves a stub, which the next collection to move it takes
  away.
- **Allocation** bumps a pointer in the nursery. An object that's too large for it starts old.
- **The write barrier** marks an 8-word card when a young pointer is stored in an old object or a
  global. Marked cards are queued, so nothing searches the whole card table.
- **A minor collection** copies what the stack and the marked cards reach, depth first, into a
  survivor space or the old generation. Objects are also promoted early if the survivor space
  overflows. It skips the bottom of the stack, as far as that's unchanged and holds nothing young.
- **The promotion age,** from 1 to 15, is set after each minor collection: it's the highest at which
  the survivors that stay young would fill no more than half of a survivor space.
- **A major collection** runs when the old generation fills. It marks, slides the live objects
  together, and leaves at least as much room as they take. Its pause grows with the world.

## What it costs
This plays a million turns in a generated world of 300,000 things, and reports on the collector. It
takes a few seconds, and about 45 MB.

    $ stories/wander.sh 1000000 > tmp/moves
    $ tmp/lantern stories/warren.tale tmp/moves --stats > tmp/text
    allocated          6,847,706 objects, 360,483 KiB
    largest heap       37,466 KiB
    minor collections  702
      pauses           median 272 us, 99% 646 us, longest 978 us, total 191,324 us
      survived         143,818 KiB, of which 121,647 KiB was promoted
      cards scanned    4,030,111
      promotion ages   1 (500 times), 2 (94 times), 3 (5 times), 15 (103 times)
    major collections  8
      pauses           median 36,285 us, 99% 50,556 us, longest 50,556 us, total 298,792 us

stories/manor.sh writes a story with 300 patterns and 2,000 named things, and commands for it.
500,000 of those take about 0.3 seconds and 7 MB.

Remembering moves makes those two games 17% and 21% slower, which is 0.4 and 0.1 microseconds a turn.
A loop that does nothing but write is about a third slower, or up to four times as slow if it writes
to a list of over 16 items. Saving or restoring a chain of a million things takes about half a second,
and up to 140 MB more for that time. Its file has 43 MB.

A second thread writes out finished turns while a later one runs. If there's no room for one, each
turn is written by itself, which is slower. The runtime's stacks count against `ulimit -d` though
they're hardly used, so a small game needs a limit of about 80000.

## Where the tests are
A module's own tests are beside it, in a .tests file of the same name. The scripts in test/ run the
built program on large worlds, and share test/helpers.sh. These files in src/play cut across modules.

| File | What it has |
|-|-|
| naming.tests, every.tests | Things' names, and `every`, through undos and restores |
| garbage.tests, pauses.tests | What's given back, and what a minor collection visits |
| generated.tests, stories.tests | Random stories, and the sample games |
| fixtures.tests | `play`, which tries a story under every schedule, and `Game`, for a look inside one |
| authors.tests | The writers of random stories |
| plain.tests | The plain runtime that the real one is compared with |
