import ./samples { game_of_late_rain, play_until, with_force }

test "a trial waits for the steward's feast, or for the fall" {
  var game = game_of_late_rain(351)
  play_until(edit game, 433)
  decrees = game.decrees else panic("a house has been chosen")
  feast = try_the_decrees(with_force(game, 92).reign, decrees, 0)
  expect feast.stewardship == :feasts_in(6) and feast.later.world.now == 439
  fall = try_the_decrees(with_force(game, 91).reign, decrees, 0)
  expect fall.stewardship == :cannot_pay_in_time and fall.later.standing == :deposed(:sea)
}
