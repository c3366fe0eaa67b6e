fn grown(seed: u64) -> Tree {
  var rng = random.new(seed)
  grow(edit rng)
}

test "every hold has its own name, of one letter and one digit" (seed: u64) {
  names = grown(seed).holds.map(hold => hold.name())
  expect Set.of(names).size == names.size
  expect names.all(name => name.size == 2 and name[0].is_letter() and name[1].is_digit())
}

test "the top branch has room for all four claws" (seed: u64) {
  expect grown(seed).holds[..4].map(hold => hold.name()) == ["a1", "a2", "a3", "a4"]
}

test "every branch has holds 1 to 4, which run outward from the trunk" (seed: u64) {
  for holds in grown(seed).holds.chunks_by(hold => hold.branch) {
    if holds[0].wood == :root { continue }
    expect holds[..4].map(hold => hold.number) == [1, 2, 3, 4]
    expect holds.map(hold => hold.x * holds[0].x).is_sorted()
  }
}

test "only roots touch the ground, even with the whole sloth on one claw" (seed: u64) {
  holds = grown(seed).holds
  for hold in holds {
    if hold.wood == :root {
      expect hold.y == 0
    } else {
      expect holds.all(loaded => hold.y - sag(hold, loaded, weight) >= 30)
    }
  }
}
