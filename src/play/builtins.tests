// `every` has its own tests, in every.tests.
import ./fixtures { evaluate, play, run }

test evaluate {
  `[size("né"), size([1, 2, 3]), size({ a: 1, b: nothing })]` => "[2, 3, 1]"
  `[has(["a", "b"], "{"b"}"), has([1], 2), has([[]], [])]` => "[true, false, false]"
  `split("  two  words ") + split("")`  => "[two, words]"
  `join([1, { name: "owl" }], " and ")` => "1 and owl"
  `capital("élan") + capital("")`       => "Élan"
  `[number("-12"), number("1x"), number("1000000000000000000")]` => "[-12, nothing, nothing]"
  `join(split("  two  words "), "+")`   => "two+words"
  `[capital("élan"), size("né"), number("-12"), number("1x")]` => "[Élan, 2, -12, nothing]"
  `random(1)`                           => "1"
  `random(0)`                           => "line 1: `random` needs a number above 0, but got 0"
  `size(1)`                             => "line 1: `size` needs a list, a thing or a text, but got a number"
  `pop("a")`                            => "line 1: `pop` needs a list, but got a text"
  `join([], 1)`                         => "line 1: `join` needs a text, but got a number"
  `push([])`                            => "line 1: `push` takes 2 values, but got 1"
}

test "push, pop and remove change a list, and fields lists a thing's" {
  expect run(
    `var a = [] for n in 1 to 5 { push(a, "t{n % 2}") } say [remove(a, "t0"), remove(a, 9)] say a`
  ) == "[true, false]\n[t1, t1, t0, t1]"
  expect run("var a = [1] say [pop(a), pop(a), size(a)]") == "[1, nothing, 0]"
  expect run(`var a = { x: 1, y: 2 } a["z{1}"] = 3 a.x = nothing say fields(a)`) == "[y, z1]"
  expect play(`fn size(a) {}`) == "line 1: `size` is a built-in function"
}

test "a die shows each of its sides, and no others" {
  expect run(`var seen = [0, 0, 0] for n in 1 to 50 { seen[random(3)] = 1 } say seen`)
    == "[1, 1, 1]"
}
