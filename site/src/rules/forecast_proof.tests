import ./samples { nerea, rainy_world, reign_for }

test "a trial plays out both falls" {
  var reign = Reign("Chaos", rainy_world())
  reign_for(edit reign, 200)
  expect reign.give(:sea, nerea)
  reign_for(edit reign, 155)
  trial = try_both_falls(reign, :rain, nerea)
  expect trial.warning == Warning { lost: [:sea, :rain], victors: :sea, seconds: 85 }
  expect trial.generous.world.now == 440 and trial.idle.world.now == 370
}
