import ./family { Couple, Family }
import ./world { World }

test "a name is one of its house's roots, and an ending" {
  reign = Reign("Chaos", World(Family()))
  expect invent_name(reign, :sky, 0) == "Aurara"
  expect invent_name(reign, :sea, 13) == "Nereth"
}

test "no two deities share a name, even with the same roll every time" {
  var world = World(Family())
  for _ in 0..146 {
    name = invent_name(Reign("Chaos", world), :sky, 0)
    world.add_child(Couple { first: 0, second: 1 }, :sky, name)
  }

  expect Set.of(world.family.members.map(deity => copy deity.name)).size == 148
  expect world.family.members[147].name == "Aureth 2"
}

// The House of the Sky has 144 names, so these rolls draw each of them.
test "the child of Earth and Night isn't named after a ruler who isn't in the tree" {
  reign = Reign("Zephis", World(Family()))
  for roll in 0..144 { expect invent_name(reign, :sky, u16(roll)) != "Zephis" }
}
