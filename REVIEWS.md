# Reviews

## 2027-01-07, after `every` was added
Two bugs were found. Neither is in the collector, and neither harms a game or a save.

### Bugs
**1. The text of finished turns is lost if a later turn has to be interrupted,** when the output
goes to a file or a pipe. With this as `story`:

    on start { say "Welcome." }
    on "look" { say "A room." }
    on "spin" { while true { } }

run

    printf 'look\nlook\nspin\n' > moves
    timeout -s INT 5 tmp/lantern story moves > log

- *Right:* `log` has `Welcome.`, and both `look`s with their answers. NOTES.md says "What a story
  says is printed when its turn ends", and that a story which loops forever has to be interrupted.
  That log is how an author would find the command that hung.
- *Seen:* `log` is empty, both while the program runs and afterward. A pipe gets nothing either, and
  nor does it help to give the commands as `< moves`. With 20,000 `look`s, the log stops after
  19,928 answers, so it points at the wrong command. If a `/save` comes just before `spin`, its
  `Saved.` is lost, with SIGTERM too. On a terminal, all of the text is shown.

**2. `every` takes over a second in some worlds of a million things.** This is a small miss, and it
takes a heavy world. Type `count` in this story:

    var all = []
    on start {
      for n in 1 to 1000000 { push(all, { fuel: n, knows: [] }) }
      for it in all { for k in 1 to 100 { push(it.knows, all[random(1000000)]) } }
      all = all[1]
    }
    on "count" { say size(every("fuel")) }

- *Right:* an answer in under a second. The ticket and LANGUAGE.md promise that for a million
  things, whatever they hold, and README.md says 0.05 to 0.4 seconds.
- *Seen:* the right count, after 1.2 to 1.3 s for each call, on an idle machine. With 10, 30 or 50
  in place of the 100, it's about 0.5, 0.6 or 0.8 s. A million things with 70 number fields each
  take 1.3 to 1.4 s. The slowest was 1.8 to 2.5 s, for a shuffled list of a million things that
  each know 100 earlier ones.

### For the owner to decide
These are as the documents say, but could hurt a user.
- **`/save NAME` replaces any NAME.sav without a word,** even another story's save, or a read-only
  file that isn't a save. Two stories that are played in one folder lose each other's `/save a`.
- **Any edit to a story shuts its players out of their saves.** After a comment is added, the answer
  is `That save is from another story.`
- **The ticket's own use of `every` is slow in a large world.** With 300,000 plain things and one
  candle, 1,000 turns take 4.7 s. At that rate SPEC.md's 100,000 turns take 8 minutes.
- **`every` leaves out a declared thing whose global was given another value,** and a thing that
  only `on reach` returned, though the player can name it. This is the open question in NOTES.md.
- **Undo can take a lot of memory.** 300 moves that each rewrite a list of a million numbers, which
  is 8 MB, take 2 GB.
- **A thing is slow as a table.** Giving one 100,000 fields by `t["w{i}"] = i` takes 20 s.
- **What a handler changes before it passes can't be undone,** if no handler takes the command and
  no move is remembered.
- **A save that's a symbolic link is refused with advice for a programmer,** on standard error, such
  as to change package.stet.

### What else was tried, and was right
- About 4,900 random stories and 175,000 commands, against a separate interpreter that was written
  for this review and doesn't share the compiler. They had `every` inside expressions, long
  literals, over 64 locals, long lists, made-up field names, mistakes, undos, saves and restores.
  Each was played with the usual heap and with a tiny one.
- Commands with a byte order mark, CR LF, NUL, bad UTF-8, Greek and Turkish capitals, or 20 million
  words. Play at a terminal, through links and pipes, and to a full disk. The ends of the options'
  ranges, and calls 100,000 and 100,001 deep.
- Saves that are empty, cut short, linked, a pipe or a folder, a save that runs out of room, and
  three games that save and restore one name at once.
- README.md's million-turn game, which gives the report shown there, and the same text with a
  smaller heap.

Forged saves, power cuts and running out of memory weren't tried.
