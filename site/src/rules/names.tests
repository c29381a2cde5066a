import ./family { Couple }

test "a name is one of its house's roots, and an ending" {
  expect invent_name(Family(), :sky, 0) == "Aurara"
  expect invent_name(Family(), :sea, 13) == "Nereth"
}

test "no two deities share a name, even with the same roll every time" {
  var family = Family()
  for _ in 0..146 {
    family.add_child(Couple { first: 0, second: 1 }, :sky, invent_name(family, :sky, 0), 0)
  }

  expect Set.of(family.members.map(deity => copy deity.name)).size == 148
  expect family.members[147].name == "Aureth 2"
}
