// Plays random stories under every schedule and in the plain version, which all have to agree.
import /src/language/compiler { compile }
import /src/language/program { first_always_used }
import ./authors { with_every, write_game, write_game_with, write_tangle }
import ./fixtures { never_collecting, play, play_with }
import ./plain { play_plainly }

test "a generated story prints the same as the plain version, under every schedule" (seed: u32) {
  set_time_limit(120s)
  (source, commands) = write_game(seed)
  trace(source)
  expect compile(source) succeeds
  _ = play(source, commands)
}

test "a generated story with about 64 locals prints the same as the plain version" (seed: u32) {
  set_time_limit(120s)
  (source, commands) = write_game(seed)
  locals = List.filled_by(first_always_used - seed % 8, n => "var spare{n} = {n}").join(" ")
  lines =
    source.lines().map(line => if line.starts_with("on \"") { "{line} {locals}" } else { line })
  expect compile(lines.join("\n")) succeeds
  _ = play(lines.join("\n"), commands)
}

test "a generated story that allocates far more than most prints the same as the plain version" {
  set_time_limit(120s)
  (source, commands) = write_game(3_639_818_849)
  expect play_with(never_collecting, source, commands) == play_plainly(source, commands)
}

test "a generated story with undos prints the same as the plain version" (seed: u32) {
  set_time_limit(120s)
  (source, commands) = write_game_with(seed, ["/undo"])
  _ = play(source, commands)
}

test "a generated story with saves and restores prints the same as the plain version" (seed: u32) {
  set_time_limit(120s)
  (source, commands) =
    write_game_with(seed, ["/undo", "/save a", "/save b", "/restore a", "/restore b"])
  _ = play(source, "/save a\n{commands}")
}

test "a generated story that calls `every` prints the same as the plain version" (seed: u32) {
  set_time_limit(120s)
  (source, commands) = write_game_with(seed, ["/undo", "/undo", "/save a", "/restore a"])
  expect compile(with_every(source)) succeeds
  _ = play(with_every(source), "/save a\n{commands}")
}

test "a random tangle of lists and things prints the same however often collection runs" (
  seed: u32,
) {
  set_time_limit(120s)
  (source, commands) = write_tangle(seed)

  // `play` compares the schedules. The last dump has to finish, with no mistake.
  expect play(source, commands).ends_with("]")
}

const fragments: List<Text> = [
  "a",
  "b",
  "1",
  `"t"`,
  `"{`,
  `}"`,
  "nothing",
  "(",
  ")",
  "[",
  "]",
  "\{",
  "}",
  ".",
  ",",
  ":",
  "=",
  "+=",
  "+",
  "-",
  "==",
  "or",
  "not",
  "say",
  "var",
  "if",
  "else",
  "for",
  "in",
  "break",
  "return",
  "pass",
  "size(",
  "f(",
  "\n",
]

test "no jumble of tokens crashes the compiler or the machine" (picks: List<u8>) {
  jumble = picks.map(pick => fragments[pick % fragments.size]).join(" ")
  _ = play(
    "var a = [[1]] fn f(b) \{ return b } on \"go\" \{ {each("", "say", "a")} {jumble} }",
    "go",
  )
}
