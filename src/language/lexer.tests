fn spelled(source: Str) -> Text {
  tokenize(source).map(token => "{token.kind.name}({token.text})").join(" ")
}

test spelled {
  ""              => "end()"
  "a_1 += 20 # c" => "word(a_1) symbol(+=) number(20) end()"
  `"é\n\"\\\{}"`  => "text(é\n\"\\\{}) end()"
  "\"a\r\n   b\"" => "text(a\nb) end()"
  `"a{ {} }b"`    => `text(a) hole_start({) symbol({) symbol(}) hole_end(}) text(b) end()`
  `"{"x"}"`       => `text() hole_start({) text(x) hole_end(}) text() end()`
}

test "a token knows its line, and whether it's the first there" {
  places = tokenize("a b\n\n\"c\nd\" e\nf").map(token => (token.line, token.starts_line))
  expect places == [(1, true), (1, false), (3, true), (4, false), (5, true), (5, false)]
}

test "an unclosed text, a stray character and a bad escape are reported" {
  expect tokenize("\n\"a\nb") fails Mistake { line: 2, message: "this text has no closing quote" }
  expect tokenize("é") fails Mistake { line: 1, message: "`é` means nothing outside a text" }
  expect tokenize(each(`"\q"`, `"\`)) fails Mistake { line: 1, .. }
}

test "any source gives tokens or a mistake" (source: Text) {
  tokens = tokenize(source) catch _ { return }
  expect tokens.last()?.kind == :end
}
