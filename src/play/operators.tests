import ./fixtures { evaluate }

test evaluate {
  "1 + 2 * 3 - -4"                               => "11"
  "10 - 3 - 2"                                   => "5"
  "(1 + 2) * 3"                                  => "9"
  `"{-7 / 2} {-7 % 2}"`                          => "-4 1"
  `"{1 < 1} {1 <= 1} {2 > 1} {1 >= 2} {1 != 1}"` => "false true true false false"
  "not 1 == 2 and 0"                             => "0"
  "false and 1 / 0 or nothing"                   => "nothing"
  `[-7 / 2, -7 % 2, 7 % -2, 2 + 3 * 4, 0 or 5, nothing or "x", false and 1, not 0]` => "[-4, 1, -1, 14, 0, x, false, false]"
  "1 or 1 / 0"                                   => "1"
  `"brass " + "lantern" == "brass {"lantern"}"`  => "true"
  `"1" == 1`                                     => "false"
  "999999999999999999 + 1"                       => "line 1: the answer has more than 18 digits"
  "999999999999999999 * 999"                     => "line 1: the answer has more than 18 digits"
  "1000000000000000000"                          => "line 1: a number has at most 18 digits"
  "1 %\n0"                                       => "line 2: a number can't be divided by 0"
  `"a" < nothing`                                => "line 1: `<` can't take a text and nothing"
  "1\n+ 2"                                       => "line 2: expected a statement, but found `+`"
  `"{1 2}"`                                      => "line 1: expected `}`, but found `2`"
}

test "deep nesting is refused, and a long chain isn't" {
  expect evaluate(each("(", "-", "not ").repeat(1000)) == "line 1: this is nested too deeply"
  expect evaluate("1 + ".repeat(5000) + "1") == "5001"
}
