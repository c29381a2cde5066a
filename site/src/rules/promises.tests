import ./samples {
  game_of_late_rain, nerea, play_until, rainy_world, reign_for, thalis, with_force,
}

test "a warning's promise is tried on both falls" {
  var reign = Reign("Chaos", rainy_world())
  reign_for(edit reign, 200)
  expect reign.give(:sea, nerea)
  reign_for(edit reign, 155)
  falls = warning_comes_true(reign, :rain, nerea)
  expect falls.warning == Warning { lost: [:sea, :rain], victors: :sea, seconds: 85 }
  expect falls.generous.world.now == 440 and falls.idle.world.now == 370
}

test "the banner's promise is tried on both answers" {
  var reign = Reign("Chaos", rainy_world())
  expect reign.give(:sea, thalis)
  reign_for(edit reign, 100)
  expect reign.give(:rain, nerea)
  reign_for(edit reign, 130)
  expect reign.give(:sky, nerea)
  reign_for(edit reign, 80)
  expect banner_comes_true(reign) == BothAnswers {
    promised: [:sky, :sea, :rain],
    cautioned: [:sky, :rain],
    fell_at: 340,
    by_waiting: [:sky, :sea, :rain],
    by_yielding: [:sea],
  }
}

test "the steward's promise is tried up to its feast, or the fall" {
  var game = game_of_late_rain(351)
  play_until(edit game, 433)
  decrees = game.decrees else panic("a house has been chosen")
  feast = stewardship_comes_true(with_force(game, 92).reign, decrees, 0)
  expect feast.stewardship == :feasts_in(6) and feast.later.world.now == 439
  fall = stewardship_comes_true(with_force(game, 91).reign, decrees, 0)
  expect fall.stewardship == :cannot_pay_in_time and fall.later.standing == :deposed(:sea)
}
