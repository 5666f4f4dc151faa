import ./fixtures { play }

const echo = `var turns = 0 on turn { turns += 1 } on "[all]" { say "{turns}: {all}" }`

test "a request with a missing, bad or extra word gets a hint, and isn't a turn" {
  line = each(
    "/undo 2",
    "/save",
    "/restore",
    "/save my.game",
    "/save up/down",
    "/restore a_b",
    "/save é",
    "/save {"a".repeat(41)}",
  )
  expect play(echo, "{line}\nx") == "Try /undo, /save NAME or /restore NAME.\n0: x"
}

test "a save's name has up to 40 letters, digits and hyphens" {
  name = each("-", "Az-09", "a".repeat(40))
  expect play(echo, " /SAVE, {name}!\nx\n/restore {name}\nx") == "Saved.\n0: x\nRestored.\n0: x"
}

expect play(echo, "undo\n/help\nsave /undo\n/saves a")
  == "0: undo\n1: /help\n2: save /undo\n3: /saves a"
