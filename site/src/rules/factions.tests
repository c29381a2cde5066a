import ./family { Couple }
import ./samples { aurel, let_pass, nerea, night, rainy_world, thalis }

test "children join their house's faction after 90 seconds of neglect, and founders never do" {
  var world = rainy_world()
  let_pass(edit world, 89)
  expect House.all.all(house => rebels(world, house).is_empty())
  let_pass(edit world, 1)
  expect rebels(world, :sky) == [aurel] and rebels(world, :sea) == [thalis, nerea]
  expect rebels(world, :earth).is_empty() and rebels(world, :night).is_empty()
}

test "a child's patience starts at its birth" {
  var world = rainy_world()
  let_pass(edit world, 200)
  world.add_child(Couple { first: night, second: aurel }, :stars, "Vesper")
  let_pass(edit world, 7)
  expect neglect(world, 5) == 7
}

test "a faction's strength is its members' callings, domains and grudges" {
  var world = rainy_world()
  world.give(:rain, nerea)
  let_pass(edit world, 90 + 29)

  // Thalis has 3 for Sea. Nerea has 4 for Rain, and 8 for holding it. Each has a grudge of 2.
  expect faction_strength(world, :sea) == 19
}

test "a gift takes its might from the throne" {
  var world = rainy_world()
  expect throne_strength(world) == 30 + 4 + 6 + 8
  world.give(:rain, nerea)
  expect throne_strength(world) == 40
}

test "a gift wins back one rebel, whose domains leave the faction too" {
  var world = rainy_world()
  world.give(:rain, nerea)
  let_pass(edit world, 100)
  expect faction_domains(world, :sea) == [:rain]
  world.give(:sky, nerea)
  expect rebels(world, :sea) == [thalis] and faction_domains(world, :sea).is_empty()
  let_pass(edit world, 90)
  expect faction_domains(world, :sea) == [:sky, :rain] and faction_domains(world, :sky).is_empty()
}

test "a feast wins back one whole house, and wipes out its grudges" {
  var world = rainy_world()
  let_pass(edit world, 200)
  world.hold_feast(:sea)
  expect rebels(world, :sea).is_empty() and rebels(world, :sky) == [aurel]
  let_pass(edit world, 90)
  expect faction_strength(world, :sea) == 7
}

test "whoever holds the most domains leads, or else the strongest" {
  var world = rainy_world()
  expect leader(world, :sea) is none
  let_pass(edit world, 300)
  expect leader(world, :sea) == nerea
  world.give(:sky, thalis)
  let_pass(edit world, 90)
  expect leader(world, :sea) == thalis
}

test "of two rebels who are alike, the elder leads" {
  var world = rainy_world()
  world.add_child(Couple { first: aurel, second: thalis }, :rain, "Ondis")
  let_pass(edit world, 90)
  expect rebels(world, :sea) == [thalis, nerea, 5] and leader(world, :sea) == nerea
}
