import ./family { Couple }
import ./samples { nerea, rainy_world }

test "the void, Earth and Night each yield 1" { expect income(World(Family())) == 3 }

test "tribute is a domain's worth, times its bearers, times one more than its feeders" {
  world = rainy_world()
  expect feeders(world.family, :earth) == [:rain]
  expect tribute(world, :earth) == 1 * 3 * 2
  expect tribute(world, :night) == 1 * 2
  expect tribute(world, :sky) == 2 * 3
  expect tribute(world, :sea) == 4 * 2
  expect tribute(world, :rain) == 8
  expect tribute(world, :sun) == 0
  expect income(world) == 31
}

test "a domain that's been given away pays half" {
  var world = rainy_world()
  world.give(:rain, nerea)
  expect tribute(world, :rain) == 4 and income(world) == 27
}

test "every child raises the income" (marriages: [(u8, u8, u8); 12]) {
  var world = rainy_world()
  world.give(:sea, nerea)
  for (first, second, choice) in marriages {
    size = world.family.members.size
    couple = Couple { first: first % size, second: second % size }
    callings = world.family.callings(couple)
    if callings.is_empty() { continue }
    before = income(world)
    world.add_child(couple, callings[choice % callings.size], "Someone")
    expect income(world) > before
  }
}

test "marriages get dearer, but never cost more than can be hoarded" {
  var family = Family(), prices = List<Int>()
  for _ in 0..120 {
    prices.push(marriage_price(family))
    family.add_child(Couple { first: 0, second: 1 }, :sky, "Someone", 0)
  }

  expect prices[..4] == [10, 52, 152, 351]
  expect prices == prices.sorted() and prices.last() == most_force
}

test "each feast costs ten more seconds of income than the last" {
  var world = rainy_world()
  expect feast_price(world) == 310
  world.hold_feast(:sea)
  expect feast_price(world) == 620
}

test "the wait for a price is rounded up" {
  expect seconds_to_afford(rainy_world(), 100, 162) == 2
  expect seconds_to_afford(rainy_world(), 100, 163) == 3
  expect seconds_to_afford(rainy_world(), 100, 7) == 0
}
