import ./economy { tribute }
import ./samples { aurel, nerea, rainy_world, reign_for, thalis }

fn after_revolt(take reign: Reign) -> Reign {
  while not reign.is_over() { reign.pass_second() }
  next_reign(reign) else panic("a reign that's over has a successor")
}

test "the winner's gifts are kept, and the loser's and the throne's are lost" {
  var reign = Reign("Chaos", rainy_world())
  expect reign.give(:sea, nerea) and reign.give(:sky, aurel)
  next = after_revolt(reign)
  expect next.ruler == "Nerea" and next.force == 10
  expect next.world.throne_domains() == [:sea]

  // Nerea was born to Rain and Sky too, but never held them.
  expect next.world.family.domains() == [:earth, :night, :sea]
  expect next.world.family.members.map(deity => deity.name) == ["Earth", "Night", "Nerea"]
}

test "a ruler who gave nothing leaves nothing" {
  next = after_revolt(Reign("Chaos", rainy_world()))
  expect next.ruler == "Nerea" and next.world == World(Family())
}

test "a child of the winning house who stayed loyal keeps nothing" {
  var reign = Reign("Chaos", rainy_world())
  expect reign.give(:rain, nerea) and reign.give(:sea, nerea)
  reign_for(edit reign, 150)
  expect reign.give(:sky, thalis)
  reign_for(edit reign, 70)
  reign.open_gates()
  expect reign.is_over() and after_revolt(reign).world.throne_domains() == [:sea, :rain]
}

test "a domain that was kept pays three times over" {
  var reign = Reign("Chaos", rainy_world())
  expect reign.give(:rain, nerea)
  expect tribute(after_revolt(reign).world, :rain) == 24
}
