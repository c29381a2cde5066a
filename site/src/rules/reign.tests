import ./family { Family }
import ./samples { aurel, let_pass, nerea, rainy_world, reign_for, thalis }

// The throne has 48. The Drowned Court forms at 90 seconds with 7, and gains 2 every 10 seconds. So
// it goes from 47 to 49 at 300 seconds.
fn besieged_reign() -> Reign {
  var reign = Reign("Chaos", rainy_world())
  reign_for(edit reign, 300)
  reign
}

test "force gathers each second, and a marriage spends it" {
  var reign = Reign("Chaos", World(Family()))
  reign_for(edit reign, 2)
  expect reign.force == 16
  expect reign.marry(Couple { first: 0, second: 1 }, :sky, "Aurel") and reign.force == 6
  expect not reign.marry(Couple { first: 0, second: 2 }, :sea, "Thalis") and reign.force == 6
}

test "the hoard stops at its limit" {
  var reign = Reign("Chaos", rainy_world())
  reign.gather(most_force)
  reign.pass_second()
  expect reign.force == most_force
}

test "a faction that only equals the throne doesn't revolt" {
  var reign = Reign("Chaos", World(Family()))
  expect reign.marry(Couple { first: 0, second: 1 }, :sky, "Aurel")
  reign_for(edit reign, 419)
  expect faction_strength(reign.world, :sky) == 34 and throne_strength(reign.world) == 34
  expect reign.standing == :secure
  reign.pass_second()
  expect reign.standing == :besieged(:sky, 30)
}

test "a siege that goes unanswered for 30 seconds deposes the ruler" {
  var reign = besieged_reign()
  reign_for(edit reign, 29)
  expect reign.standing == :besieged(:sea, 1)
  reign.pass_second()
  expect reign.standing == :deposed(:sea)
}

test "a feast lifts a siege, but only if it's for the besiegers" {
  var reign = besieged_reign()
  reign_for(edit reign, 5)
  expect reign.feast(:sky) and reign.standing == :besieged(:sea, 25)
  expect reign.feast(:sea) and reign.standing == :secure
}

test "a faction that takes another's place at the gates starts from 30 seconds" {
  var world = rainy_world()
  let_pass(edit world, 1000)
  var reign = Reign("Chaos", world)
  reign_for(edit reign, 30)
  expect reign.standing == :besieged(:sea, 1)
  expect reign.feast(:sea) and reign.standing == :besieged(:sky, 30)
  reign.pass_second()
  expect reign.standing == :besieged(:sky, 29)
}

test "no feast is held for a house with no rebels" {
  var reign = besieged_reign()
  expect reign.feast(:sea) and not reign.feast(:sea) and not reign.feast(:earth)
}

test "a gift to a besieger can lift the siege" {
  var reign = besieged_reign()
  expect reign.give(:sea, thalis) and reign.standing == :secure
}

test "a gift to one house can leave the throne weak enough for another" {
  var reign = Reign("Chaos", rainy_world())
  reign_for(edit reign, 299)
  expect reign.standing == :secure
  expect reign.give(:sky, aurel) and reign.standing == :besieged(:sea, 30)
}

test "the gates open only to a faction that's besieging them" {
  var calm = Reign("Chaos", rainy_world()), besieged = besieged_reign()
  calm.open_gates()
  besieged.open_gates()
  expect calm.standing == :secure and besieged.standing == :deposed(:sea)
}

test "nothing more happens to a reign that's over" {
  var reign = besieged_reign()
  reign.open_gates()
  ended = copy reign
  reign_for(edit reign, 10)
  reign.gather(5)
  expect not reign.feast(:sea) and not reign.give(:rain, nerea)
  expect not reign.marry(Couple { first: 0, second: 1 }, :sky, "Late")
  expect reign == ended
}

test "a saved siege is loaded only if its faction is strong enough" {
  saved = json.encode(besieged_reign())
  expect json.try_decode<Reign>(saved) == besieged_reign()
  expect json.try_decode<Reign>(saved.replace(`["sea",30]`, `["sky",30]`)) is none
}
