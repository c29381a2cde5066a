import ./family { Couple }
import ./reign { Reign }
import ./world { World }

test "a name is one of its house's roots, and an ending" {
  expect invent_name(Family(), :sky, 0) == "Aurara"
  expect invent_name(Family(), :sea, 13) == "Nereth"
}

test "no two deities share a name, even with the same roll every time" {
  var family = Family()
  for _ in 0..146 {
    family.add_child(Couple { first: 0, second: 1 }, :sky, invent_name(family, :sky, 0), 0)
  }

  expect Set.of(family.members.map(deity => copy deity.name)).size == 148
  expect family.members[147].name == "Aureth 2"
}

// The House of the Sky has 144 names, so these rolls draw each of them.
test "the child of Earth and Night isn't named after a ruler who isn't in the tree" {
  reign = Reign("Zephis", World(Family()))
  for roll in 0..144 {
    expect invent_name(reign.world.family, :sky, u16(roll)) != "Zephis"
  }
}
