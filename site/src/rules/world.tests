import ./samples { aurel, earth, nerea, rainy_world, thalis }

test "the ruler holds every domain but Earth and Night, until it's given away" {
  var world = rainy_world()
  expect world.throne_domains() == [:sky, :sea, :rain]
  world.give(:sea, nerea)
  expect world.throne_domains() == [:sky, :rain]
  expect world.held_by(nerea) == [:sea] and world.held_by(thalis).is_empty()
}

test "a domain can only go to a child who was born to it" {
  expect rainy_world().can_give(:rain, nerea)
  expect not rainy_world().can_give(:rain, aurel)
  expect not rainy_world().can_give(:rain, 99)
}

test "Earth and Night can't be given" {
  expect not rainy_world().can_give(:earth, earth)
  expect not rainy_world().can_give(:night, aurel)
}

test "a domain can't be given twice" {
  var world = rainy_world()
  world.give(:sea, nerea)
  expect not world.can_give(:sea, thalis) and not world.can_give(:sea, nerea)
}
