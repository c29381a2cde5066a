import ./samples { nerea, rainy_world, reign_for, thalis }

test "a trial plays out both falls" {
  var reign = Reign("Chaos", rainy_world())
  reign_for(edit reign, 200)
  expect reign.give(:sea, nerea)
  reign_for(edit reign, 155)
  trial = try_both_falls(reign, :rain, nerea)
  expect trial.warning == Warning { lost: [:sea, :rain], victors: :sea, seconds: 85 }
  expect trial.generous.world.now == 440 and trial.idle.world.now == 370
}

test "a trial gives both answers to a siege" {
  var reign = Reign("Chaos", rainy_world())
  expect reign.give(:sea, thalis)
  reign_for(edit reign, 100)
  expect reign.give(:rain, nerea)
  reign_for(edit reign, 130)
  expect reign.give(:sky, nerea)
  reign_for(edit reign, 80)
  expect try_both_answers(reign) == SiegeTrial {
    promised: [:sky, :sea, :rain],
    cautioned: [:sky, :rain],
    fell_at: 340,
    by_waiting: [:sky, :sea, :rain],
    by_yielding: [:sea],
  }
}
