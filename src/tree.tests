fn hold_at(x: Across, wood: Wood) -> Hold { Hold { branch: 'a', number: 1, x, y: 300, wood } }

test "softer wood sags further" {
  sags = Wood.all.map(wood => sag(hold_at(200, wood), hold_at(200, wood), 6000))
  expect sags == [0, 0, 9, 36, 78]
}

test "a branch curves as far as the load, and runs straight from there" {
  side = each(-1, 1)
  loaded = hold_at(side * 100, :whippy)
  sags = [0, 50, 100, 200, 300].map(x => sag(hold_at(side * x, :whippy), loaded, 8000))
  expect sags == [0, 4, 13, 32, 52]
}

test "more weight never lifts a hold" (
  x: Across,
  loaded_x: Across,
  wood: Wood,
  a: Grams,
  b: Grams,
) {
  (hold, loaded) = (hold_at(x, wood), hold_at(loaded_x, wood))
  expect sag(hold, loaded, min(a, b)) <= sag(hold, loaded, max(a, b))
}

test "a hold is found by its name" {
  tree = Tree { holds: [hold_at(40, :stiff)] }
  expect tree.hold_named("a1") == hold_at(40, :stiff)
  expect tree.hold_named(each("a2", "b1", "a", "")) is none
}
