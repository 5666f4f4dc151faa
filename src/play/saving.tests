import ./fixtures { play }

test "a restore keeps the order of fields, and what's one and the same" {
  ring = `
    thing a { name: "ann" }
    var pair = []
    var same = nothing
    on "tie [key]" {
      var b = { name: "zoë", next: a }
      a.next = b
      a[key] = -999999999999999999
      pair = [b, b]
      same = pair
    }
    on "cut" { a.next = nothing pair = [] same = [] }
    on "look" {
      push(same, true)
      say "{pair} {pair[1] == pair[2]} {a.next.next == a} {fields(a)} {a["odd key"]}"
    }
    `
  look = "[zoë, zoë, true] true true [name, next, odd key] -999999999999999999"
  expect play(
    ring,
    "/save knot\ntie odd key\n/save knot\ncut\n/restore knot\nlook\n/restore knot\n/undo\nlook",
  ) == "Saved.\nSaved.\nRestored.\n{look}\nRestored.\nThere's nothing to undo.\n{look}"
}
