import ./fixtures { evaluate, never_collecting, play, play_with, run }
import ./plain { play_plainly }

test run {
  `var a = "x" if a { var b = a + "y" a += b } var c = 1 c -= 3 say "{a} {c}"` => "xxy -2"
  `for n in 1 to 3 { if n == 1 { say "a" } else if n == 2 { say "b" } else { say "c" } }` => "a\nb\nc"
  `for n in 2 to 1 { say n } say 0`        => "0"
  `for n in 999999999999999999 to 999999999999999999 { say n }` => "999999999999999999"
  `var n = 0 while n < 2 { n += 1 say n }` => "1\n2"
  `if true { var a = 1 } say a`            => "line 1: there's no variable called `a`"
  "var a = 1 var a = 2"                    => "line 1: `a` is declared twice"
  "var if = 1"                             => "line 1: expected a name, but found `if`"
  "break"                                  => "line 1: this isn't inside a loop"
  `for n in nothing to 2 {}`               => "line 1: `for` needs a number, but got nothing"
}

test "break and continue leave the innermost loop's locals behind" {
  expect run(`
    var kept = "k"
    for a in 1 to 3 {
      var name = "a{a}"
      if a == 2 { continue }
      while true { var inner = name + "!" say inner break }
      if a == 3 { var extra = 0 break }
    }
    var after = "z"
    say kept + after
    `)
    == "a1!\na3!\nkz"
}

test "globals are set in order, and can be named before they're declared" {
  expect play(`on start { b += "!" say "{a} {b}" } var a = b var b = "b{1}"`) == "nothing b1!"
  expect play("var a = 1\nvar a = 2") == "line 2: `a` is declared twice"
  expect play(`on start {} on start {}`) == "line 1: there's already an `on start`"
}

expect run("if true \{ ".repeat(1000)) == "line 1: this is nested too deeply"

test "blocks and expressions nest exactly 200 deep" {
  (opener, most) = each(("(", 199), ("0 + (", 99))
  expect evaluate(opener.repeat(most) + "1" + ")".repeat(most)) == "1"
  expect evaluate(opener.repeat(most + 1)) == "line 1: this is nested too deeply"
  expect run("if true \{ ".repeat(199) + "say 1" + "}".repeat(199)) == "1"
  expect run("if true \{ ".repeat(200)) == "line 1: this is nested too deeply"
}

test play {
  `on start { say twice("a") } fn twice(text,) { return text + text }` => "aa"
  `fn f(n) { if n < 2 { return n } return f(n - 1) + f(n - 2) } on start { say f(10) }` => "55"
  `fn f(a, b) { for n in a to b { return n } } on start { f(1, 2) say "{f(3, 4)} {f(1, 0)}" }` => "3 nothing"
  "fn f() \{ return\nsay 1 } on start \{ say f() }" => "nothing"
  `on start { f() }`                                => "line 1: there's no function called `f`"
  `on start { f() } fn f(a) {}`                     => "line 1: `f` takes 1 value, but got 0"
  `fn f(a b) {}`                                    => "line 1: expected `,` or `)`, but found `b`"
  `fn f(a) {} fn g() { say a }`                     => "line 1: there's no variable called `a`"
  `fn f() { f() } on start { f() }`                 => "line 1: calls are nested too deeply"
}

test "calls nest exactly 100,000 deep, whichever of them are inlined" {
  source = "fn leaf() \{ return 1 }\nfn twig() \{ return leaf() }\nfn down(n) \{ if n == 0 \{ return twig() }\nreturn down(n - 1) }"
  (count, expected) = each(
    (99_997, "1"),
    (99_998, "line 2: calls are nested too deeply"),
    (99_999, "line 3: calls are nested too deeply"),
    (100_000, "line 4: calls are nested too deeply"),
  )

  expect play(source + " on start \{ say down({count}) }") == expected
}

test "a value is read before a later call changes it" {
  expect play(`
    var n = 1
    fn bump(step) { step += 1 n += step return n }
    on start { var step = 0 say [n, bump(step), n, step, n < 9 and bump(n), n] }
    `)
    == "[1, 2, 2, 0, 5, 5]"
}

test "lists are indexed, joined and shown, and their misuse is reported" {
  expect run(`var a = [1, "b{2}", [], {}] a[1] += 4 a[3] = a say a + [a[3][2]]`)
    == "[5, b2, a list, a thing, b2]"
  expect run(`for item in ["a", "b"] + ["c"] { if item != "b" { say item } }`) == "a\nc"
  expect run(`var a = [] say "{a == a} {a == []}"`) == "true false"
  expect run("say [1][0]") == "line 1: there's no item 0 in a list of 1"
  expect run("var a = [1] a[2] = 1") == "line 1: there's no item 2 in a list of 1"
  expect run("say 1[1]") == "line 1: `[]` needs a list or a thing, but got a number"
  expect run(`for a in "b" {}`) == "line 1: `for` needs a list, but got a text"
}

test "a thing's fields are set and read by name or by text, and their misuse is reported" {
  expect run(`var a = { name: "box", n: 1, n: 2 } a.n += 1 a.to = a say "{a.to} {a.n} {a.lid}"`)
    == "box 3 nothing"
  expect run(`var a = {} a["d" + "oor"] = 1 a["k{1}"] = 2 a["k{1}"] += a.door say a["k" + "1"]`)
    == "3"
  expect run("say nothing.door") == "line 1: `.door` needs a thing, but got nothing"
  expect run(`say {}[1]`) == "line 1: a thing's `[]` needs a text, but got a number"
}

test "a list shows a thing by its name, and equals only itself" {
  expect run(
    `var l = [1, "two", [3], { name: "owl" }, {}] say l say "\{ \"{l[4]}\" {l == l} {[1] == [1]}"`
  ) == "[1, two, a list, owl, a thing]\n\{ \"owl\" true false"
}

test "a sum that's too large ends its turn, and leaves its variable as it was" {
  story = `
    var big = 999999999999999999
    on "grow" { say "before" big += 1 say "after" }
    on "look" { say big }
    `
  expect play(story, "grow\nlook")
    == "before\nline 2: the answer has more than 18 digits\n999999999999999999"
}

test "declared things can name each other in any order" {
  expect play(`
    thing hall { name: "Hall", down: cellar }
    thing cellar { name: "Cellar", up: hall }
    on start { say [hall.down, hall.down.up] }
    `)
    == "[Cellar, Hall]"
}

test "a mistake keeps its line and its words, however ops are put together" {
  operator = each("<", "<=", ">", ">=")
  expect run("if not 1 {operator}\ntrue \{}") == "line 2: `{operator}` can't take a number and true"
  expect run("var a = [] say a[random(size(a)\n)]")
    == "line 2: `random` needs a number above 0, but got 0"
  expect run("var a = \"b\" say a[random(size(a))\n]")
    == "line 2: `[]` needs a list or a thing, but got a text"
  expect run("var a = \{ b: 1 } say a[random(size(a))]")
    == "line 1: a thing's `[]` needs a text, but got a number"
  expect run("var a = 1 if a.b\n\{}") == "line 1: `.b` needs a thing, but got a number"
}

test "a literal can be longer than the registers that were guessed" {
  count = each(16, 17, 70)
  numbers = List.filled_by(count, n => "{n}")
  expect evaluate("[{numbers.join(", ")}]") == "[{numbers.join(", ")}]"
  expect evaluate("\"{numbers.map(n => "\{{n} + 0}").join("")}\"") == numbers.join("")
  expect evaluate("fields(\{ {numbers.map(n => "f{n}: [{n}]").join(", ")} })")
    == "[{numbers.map(n => "f{n}").join(", ")}]"
}

test "a text that's made again shows its holes as they are now" {
  expect run(`
    var it = { name: "a" } var list = [] var texts = []
    for n in 1 to 8 {
      if n == 4 { it.name = "b" push(list, 1) }
      push(texts, "{it}" + "{list}" + "{n / 6}" + "-{n / 6}")
    }
    say join(texts, " ")
    `)
    == "a[]0-0 a[]0-0 a[]0-0 b[1]0-0 b[1]0-0 b[1]1-1 b[1]1-1 b[1]1-1"
}

test "what the inner loop leaves undone is still done, or reported" {
  expect evaluate("0 - 999999999999999999 - 1") == "line 1: the answer has more than 18 digits"
  expect evaluate("[] * 2") == "line 1: `*` can't take a list and a number"
  expect evaluate("[] + nothing") == "line 1: `+` can't take a list and nothing"
  expect run(`var a = { b: 1 } a["c{1}"] = 2 if a.b or a.d { say 1 } if a.d or not a.b { say 2 }`)
    == "1"
}

test "a long list is read and picked from like a short one" {
  source = `
    on start {
      var all = []
      for n in 1 to 5000 { push(all, n % 2 == 0 and [n] or n) }
      for n in 4990 to 5000 { say [all[n], all[random(size(all))]] }
    }
    `
  expect play_with(never_collecting, source, "") == play_plainly(source, "")
}

test "quit stops the story at once" {
  expect play(`fn end() { say 1 quit } on start { end() say 2 }`) == "1"
}

test "a badly declared handler is reported" {
  expect play(`on finish {}`)
    == "line 1: expected `start`, `turn`, `reach` or a pattern, but found `finish`"
  expect play(`on "" {}`) == "line 1: a pattern needs at least one word"
  expect play(each(`on "take {it}" {}`, `on "a", "b {1}" {}`))
    == "line 1: a pattern can't have a value between braces"
  expect play(`on "a <b>", "c <d>" {}`) == "line 1: a handler's patterns all need the same slots"
  expect play(`on "<a> [a]" {}`) == "line 1: `a` is declared twice"
  expect play(`on "a" { pass } on turn { pass }`) == "line 1: only a command's handler can `pass`"
}
