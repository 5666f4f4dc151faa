# Reviews
These describe the program as it was. Their bugs have since been fixed, except that `every`'s time
stays, and is now in the documents. The open question is settled. The other points for the owner stand.

## 2027-01-07, after `every` was added
Two bugs were found. Neither is in the collector, and neither harms a game or a save.

### Bugs
**1. The text of finished turns is lost if a later turn has to be interrupted,** when the output
goes to a file or a pipe. With this as `story`:

    on start { say "Welcome." }
    on "look" { say "A room." }
    on "spin" { while true { } }

run

    printf 'look\nlook\nspin\n' > moves
    timeout -s INT 5 tmp/lantern story moves > log

- *Right:* `log` has `Welcome.`, and both `look`s with their answers. NOTES.md says "What a story
  says is printed when its turn ends", and that a story which loops forever has to be interrupted.
  That log is how an author would find the command that hung.
- *Seen:* `log` is empty, both while the program runs and afterward. A pipe gets nothing either, and
  nor does it help to give the commands as `< moves`. With 20,000 `look`s, the log stops after
  19,928 answers, so it points at the wrong command. If a `/save` comes just before `spin`, its
  `Saved.` is lost, with SIGTERM too. On a terminal, all of the text is shown.

**2. `every` takes over a second in some worlds of a million things.** This is a small miss, and it
takes a heavy world. Type `count` in this story:

    var all = []
    on start {
      for n in 1 to 1000000 { push(all, { fuel: n, knows: [] }) }
      for it in all { for k in 1 to 100 { push(it.knows, all[random(1000000)]) } }
      all = all[1]
    }
    on "count" { say size(every("fuel")) }

- *Right:* an answer in under a second. The ticket and LANGUAGE.md promise that for a million
  things, whatever they hold, and README.md says 0.05 to 0.4 seconds.
- *Seen:* the right count, after 1.2 to 1.3 s for each call, on an idle machine. With 10, 30 or 50
  in place of the 100, it's about 0.5, 0.6 or 0.8 s. A million things with 70 number fields each
  take 1.3 to 1.4 s. The slowest was 1.8 to 2.5 s, for a shuffled list of a million things that
  each know 100 earlier ones.

### For the owner to decide
These are as the documents say, but could hurt a user.
- **`/save NAME` replaces any NAME.sav without a word,** even another story's save, or a read-only
  file that isn't a save. Two stories that are played in one folder lose each other's `/save a`.
- **Any edit to a story shuts its players out of their saves.** After a comment is added, the answer
  is `That save is from another story.`
- **The ticket's own use of `every` is slow in a large world.** With 300,000 plain things and one
  candle, 1,000 turns take 4.7 s. At that rate SPEC.md's 100,000 turns take 8 minutes.
- **`every` leaves out a declared thing whose global was given another value,** and a thing that
  only `on reach` returned, though the player can name it. This is the open question in NOTES.md.
- **Undo can take a lot of memory.** 300 moves that each rewrite a list of a million numbers, which
  is 8 MB, take 2 GB.
- **A thing is slow as a table.** Giving one 100,000 fields by `t["w{i}"] = i` takes 20 s.
- **What a handler changes before it passes can't be undone,** if no handler takes the command and
  no move is remembered.
- **A save that's a symbolic link is refused with advice for a programmer,** on standard error, such
  as to change package.stet.

### What else was tried, and was right
- About 4,900 random stories and 175,000 commands, against a separate interpreter that was written
  for this review and doesn't share the compiler. They had `every` inside expressions, long
  literals, over 64 locals, long lists, made-up field names, mistakes, undos, saves and restores.
  Each was played with the usual heap and with a tiny one.
- Commands with a byte order mark, CR LF, NUL, bad UTF-8, Greek and Turkish capitals, or 20 million
  words. Play at a terminal, through links and pipes, and to a full disk. The ends of the options'
  ranges, and calls 100,000 and 100,001 deep.
- Saves that are empty, cut short, linked, a pipe or a folder, a save that runs out of room, and
  three games that save and restore one name at once.
- README.md's million-turn game, which gives the report shown there, and the same text with a
  smaller heap.

Forged saves, power cuts and running out of memory weren't tried.

## 2027-01-07, a second look at the same code
Three more bugs were found, none of them in the collector. The two above are still open.

### Bugs
**1. A `/save` or a `/restore` that's short of memory ends the game,** and all unsaved play is lost.
It takes a large world and a small machine, for which `ulimit` stands in. With this as `story`:

    var all = []
    on "build" { for n in 1 to 1000000 { push(all, { name: "link {n}", n: n }) } }
    on "look" { say size(all) }
    on "stir" { all[random(1000000)] = { name: "new {random(1000000)}", n: 0 } }

run

    (ulimit -d 300000; printf 'build\nlook\n/save a\nlook\n' | tmp/lantern story)

- *Right:* `Saved.` or `The game couldn't be saved.`, and then `1000000` again. README.md says that if
  a save or a restore fails, "you're told so, and the game goes on as it was". Rule 8 in NOTES.md
  says the same, with a failing disk as its one exception. The note on exit code 102 is for a story
  that keeps more than the machine has, and this one doesn't: it takes 140 MB, and plays five
  million `stir`s under the same limit.
- *Seen:* `/save a` prints `The program ran out of memory.` and a stack trace, and exits with 102.
  There's no a.sav. An earlier save is left whole, if there is one.
- *Also:* make a.sav with no limit, and `/restore a` under the limit ends the game in the same way.
  It does so even in another story of one line, where the answer should be `That save is from
  another story.`

**2. Making a named thing with 17 fields slows the next command in proportion to what's in reach,**
even if the thing is thrown away. With this as `story`:

    var stones = []
    on start { for n in 1 to 100000 { push(stones, { name: "stone {n}" }) } }
    on reach { return stones }
    on "rub <it>" { say it }
    on turn {
      var rat = { name: "rat", a: 0, b: 0, c: 0, d: 0, e: 0, f: 0, g: 0, h: 0,
                  i: 0, j: 0, k: 0, l: 0, m: 0, n: 0, o: 0, p: 0 }
    }

run

    yes 'rub 7' | head -n 10000 | tmp/lantern story > /dev/null

- *Right:* about 0.4 s, which is what it takes without `p: 0`, or with `kind` for the rat's `name`,
  or with an unused function that calls `every`. README.md says that the index of what's in reach is
  kept until those things change, a thing is renamed or a major collection runs. None of those
  happens here. SPEC.md asks for 100,000 turns in seconds.
- *Seen:* the right text, after 198 s. With 20,000 stones, 100,000 turns take 43 s in place of 0.7.
  With 2,000 it's 3.3 s in place of 0.06, and with 50 it doesn't matter. The build from before
  `every` is as slow.

**3. The sample game refuses to unlock its door by the name that it gives it.** This is in the story,
and not in the program. The player has the iron key, and the room lists an `iron door`:

    (head -n 10 stories/lighthouse.txt; echo 'unlock iron door') | tmp/lantern stories/lighthouse.tale

- *Right:* `The door groans open.`, as for `unlock door`. The game takes full names and `the` for its
  other things, and it can't be won without this step.
- *Seen:* `You can't do that.`, which tells the player that the right idea is wrong. So do
  `unlock the door`, `open the door` and `unlock door with iron key`, and after 17 lines of the
  transcript, `fill lamp with the oil` and `fill lamp with can of oil`.

### For the owner to decide
These break nothing that the documents say, but could hurt a user.
- **A name that repeats a word can't be typed in full.** With `Bora Bora` in reach, `x bora bora`
  isn't understood.
- **Naming any new thing by `it.name = …` is as slow as bug 2,** though it's nowhere in reach.
- **A long list is slow as a queue.** Emptying one of 300,000 by `remove(q, q[1])` takes 54 s, or
  12 s with `--nursery 65536`. LANGUAGE.md has no warning of it.
- **A story whose lines end in a lone CR can load as empty,** with no message, if it starts with a
  comment. A transcript like that is taken for one command.

### What else was tried, and was right
- The command parser, against a separate model: 4,000 random stories and 470,000 commands, with
  renaming and changes of reach in mid-command, `pass`, mistakes, undos and restores.
- Undo after large moves: 500 stories and 45,000 commands, each of up to 3,000 changes to lists of
  up to 9,000 items, some in commands that passed or failed. After each undo or restore, the world's
  checksum was as it had been. Both sets were also played with a tiny heap.
- 50,000 forged saves with good checksums, of which 5,000 were accepted, and ones with dice that are
  all zeros or with nesting a million deep. None crashed or hung the game.
- Saves of up to 2 GB, 60 kills while saving over and over, 30,000 restores in steady memory, odd
  names, hard links, and a current folder that's oddly named, renamed or deleted.
- The build from before `every`: the same save of the warren, the same text after a restore, and the
  same speed, as far as a noisy machine shows.
- A slow reader, a program that plays through two pipes, the output piped into another game or added
  to its own transcript, and closed streams. Nesting at its limits, 100 slots, 300 parameters and
  20,000 field names.

Power cuts still weren't tried.
