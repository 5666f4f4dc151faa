# The Tale language

    thing shed { name: "shed", things: [rake] }   # This is a comment.
    thing rake { name: "old rake", words: "tool" }
    var carried = []

    on start { say "You're in a {shed}. Here: {join(shed.things, ", ")}." }
    on reach { return shed.things + carried }

    on "take|get <it>", "pick <it> up" {
      if not remove(shed.things, it) { pass }
      push(carried, it)
      say "You take the {it}."
    }

    on "take|get [what]" { say "There's no {what} to take." }

stories/lighthouse.tale is a whole game.

## Declarations
A story is a list of these. A name can be used above its declaration.

| Declaration | Meaning |
|-|-|
| `var name = value` | A global. Globals and things get their values from the top down, and a global is `nothing` until then |
| `thing name { field: value, … }` | A global that holds a thing. It exists from the outset, so things can name each other |
| `fn name(a, b) { … }` | A function. Without a `return`, it gives `nothing` |
| `on start { … }` | Runs once, before the first command |
| `on "pattern", … { … }` | Handles a command |
| `on reach { … }` | Returns the list of things that the player can name. It runs at most once for a command, when a `<slot>` first needs it |
| `on turn { … }` | Runs after each command that a handler took |

## Commands
A command is put in lower case and split into words, at spaces and at `. , ; : ! ? "`. A pattern has
up to 100 parts, and has to fit all of the words.

| Part | Fits |
|-|-|
| `take`, `take\|get` | That word, or one of those |
| `<it>` | A thing within reach: an optional `the`, `a` or `an`, and then any of the words in the thing's `name` or `words`, each at most once |
| `[what]` | One word or more, which the handler gets as a text |

Patterns are tried from the top down. If one fits in several ways, shorter slots come first, and
then things in the order of `on reach`. A handler that says `pass` discards that parse, and the next
is tried, though what the handler has done so far stays done. If none is left, the player is told
"I don't understand that." To say something else, end the story with `on "[anything]"`.

A `the`, `a` or `an` at the start of a `<slot>` is always skipped. So a "button A" can be called
`button a`, but not just `a`.

A line whose first word is `/undo`, `/save` or `/restore` is [for the program](README.md#undo-and-saves). No pattern
or hook sees it.

## Values
- **Numbers** are whole, and have up to 18 digits.
- **`true`, `false` and `nothing`.** As a condition, everything holds but `false` and `nothing`.
- **Texts,** such as `"You have {score} points"`, show any value between braces. The escapes are
  `\n`, `\"`, `\\` and `\{`. A text can run over several lines, whose indentation is dropped.
- **Lists,** such as `[1, "two"]`. The first item is `list[1]`. One inside another is shown as
  `a list`.
- **Things,** such as `{ name: "lamp", is_lit: false }`. A field is `thing.name` or `thing["name"]`.
  A missing field is `nothing`, and setting one to `nothing` removes it. A thing is shown by its
  `name`, or as `a thing` if that isn't a text. A thing with over 64 fields, or with one whose name
  is only ever given as a text, is searched in order. So keep thousands of values in a list and not
  in one thing.

Lists and things are shared and not copied, and each is equal only to itself.

From the loosest, the operators are `or`; `and`; `not`; `==` `!=` `<` `<=` `>` `>=`; `+` `-`; and
`*` `/` `%`. `or` and `and` give whichever value decided them. `/` rounds down. `+` also joins two
texts, or two lists. To continue an expression on the next line, end this one with the operator.

## Statements
    say value                     prints a line
    var name = value              a local, until the end of its block
    target = value                also += and -=, on a variable, a field or an item
    name(a, b)                    a call
    if c { … } else if d { … } else { … }
    while c { … }                 with break and continue, as in both kinds of for
    for n in 1 to 10 { … }        includes both ends
    for item in list { … }        goes by position, so it sees changes to the list
    return value                  or just return
    pass                          only in a command's handler
    quit                          ends the game at once

## Built-in functions
| Call | Gives |
|-|-|
| `size(x)` | The number of a list's items, a thing's fields or a text's characters |
| `has(list, item)` | Whether the list has the item |
| `push(list, item)` | `nothing`. It adds the item at the end |
| `pop(list)` | The last item, which it removes, or `nothing` |
| `remove(list, item)` | Whether there was such an item. It removes the first |
| `fields(thing)` | The names of its fields, in the order that they were added |
| `split(text)` | The list of what's between its spaces |
| `join(list, separator)` | The items, shown as one text |
| `capital(text)` | The text, with a capital first letter. One with no single capital, such as `ß`, stays |
| `number(text)` | The number that it spells, or `nothing` |
| `random(n)` | A number from 1 to n |
| `every(name)` | A new list of every thing in the game that has a field of that name, oldest first |

**Removing from the front of a long list is slow,** since `remove` moves every later item down by one.
Emptying a list of 300,000 by `remove(list, list[1])` can take a minute. `pop` is quick however long
the list is. So for a long queue, leave its items in place and keep the position of the next one.

### Finding things with `every`
    on turn { for it in every("fuel") { it.fuel -= 1 } }

- **The name** is any text, and is matched exactly. Any other value is a mistake. A field that holds
  `false` counts, and a removed one doesn't. If no thing has the field, the list is empty.
- **A thing is in the game** for as long as the story keeps it anywhere: in a global or a local, or
  in a list or a thing that's kept. One that the story has let go of isn't listed, even if it was
  declared. But a declared thing is kept by its global, until that is given another value.
- **Each is listed once.** Declared things come first, in the order of their declarations. The others
  follow in the order that they were made, whenever they got the field. Such a thing is made at its
  closing brace, so one that's written inside another is the older.
- **The list is an ordinary one.** Later changes to the game don't add to it or take from it, and
  changing it doesn't affect a later call. Like any list, it keeps its things in the game.
- **Each call looks through the whole game,** however few things it finds. So its time grows with all
  that the game's things and lists hold. A million things with a few fields each take under a second,
  and a million that each know 100 others take over one.

A story may declare its own function called `every`, and its calls then go to that one. No other
built-in function's name can be used like that.

## Mistakes
A mistake is reported with its line, on standard error. One that's found while a story is loaded or
started stops it. One in a turn, such as a division by 0, only ends that turn. Blocks and expressions
can each nest 200 deep, and calls 100,000 deep. What's to the right of an operator is one deeper, so
`1 + (2)` is three deep.
