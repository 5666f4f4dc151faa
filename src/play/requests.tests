import ./fixtures { play }

const echo = `var turns = 0 on turn { turns += 1 } on "[all]" { say "{turns}: {all}" }`

test "a request with a missing, bad or extra word gets a hint, and isn't a turn" {
  line = each(
    "/undo 2",
    "/save",
    "/restore",
    "/save my.game",
    "/save up/down",
    "/restore a_b",
    "/save é",
    "/save {"a".repeat(41)}",
  )
  expect play(echo, "{line}\nx") == "Try /undo, /save NAME or /restore NAME.\n0: x"
}

test "a name has up to 40 letters, digits and hyphens" {
  name = each("-", "Az-09", "a".repeat(40))
  expect play(echo, " /SAVE, {name}!\nx\n/restore {name}\nx") == "Saved.\n0: x\nRestored.\n0: x"
}

expect play(echo, "undo\n/help\nsave /undo\n/saves a")
  == "0: undo\n1: /help\n2: save /undo\n3: /saves a"

test "a restore keeps the order of fields, and what's one and the same" {
  ring = `
    thing a { name: "ann" }
    var pair = []
    var same = nothing
    on "tie [key]" {
      var b = { name: "zoë", next: a }
      a.next = b
      a[key] = -999999999999999999
      pair = [b, b]
      same = pair
    }
    on "cut" { a.next = nothing pair = [] same = [] }
    on "look" {
      push(same, true)
      say "{pair} {pair[1] == pair[2]} {a.next.next == a} {fields(a)} {a["odd key"]}"
    }
    `
  look = "[zoë, zoë, true] true true [name, next, odd key] -999999999999999999"
  expect play(
    ring,
    "/save knot\ntie odd key\n/save knot\ncut\n/restore knot\nlook\n/restore knot\n/undo\nlook",
  ) == "Saved.\nSaved.\nRestored.\n{look}\nRestored.\nThere's nothing to undo.\n{look}"
}
