import ./family { Couple, Family }
import ./samples { aurel, earth, let_pass, night, rainy_world, thalis }

// The Drowned Court's 7 + 38 outmatches the throne's 44 at 280 seconds, when Aurel has 6 + 19.
test "a gift to a house that won't win loses its own domain" {
  expect Outlook(Reign("Chaos", rainy_world())).warning(:sky, aurel)
    == Warning { lost: [:sky], victors: :sea, seconds: 310 }
}

// The Bright Host forms with 8 and the Drowned Court with 7, or 13 with Sea. They grow alike.
test "a gift that's kept still warns of another house's, which would have been" {
  var world = rainy_world()
  world.add_child(Couple { first: earth, second: night }, :sky, "Helion")
  world.give(:sky, aurel)
  expect Outlook(Reign("Chaos", world)).warning(:sea, thalis)
    == Warning { lost: [:sky], victors: :sea, seconds: 250 }
}

test "a gift begins a siege at once, even in a save that was at peace with a stronger faction" {
  var world = rainy_world()
  let_pass(edit world, 1000)
  expect Outlook(Reign("Chaos", world)).warning(:sky, aurel)
    == Warning { lost: [:sky], victors: :sea, seconds: 30 }
}

test "an only child is foreseen to win, however strong the throne" {
  var family = Family()
  family.add_founder("Nerea", Domain.all.filter(domain => not domain.is_primordial()))
  var world = World(family)
  world.add_child(Couple { first: earth, second: night }, :sky, "Aurel")
  expect Outlook(Reign("Nerea", world)).warning(:sky, 3) is none
}
