import json
import ./domains { Domain }
import ./economy { most_force }
import ./factions { faction_domains, faction_strength, throne_strength }
import ./family { Couple }
import ./game { Game }
import ./samples { aurel, decreed_game, earth, nerea, night, play_until, thalis, with_force }
import ./world { Gift, World }

// The calling and the second of birth of each child after the first three.
fn births(game: Game) -> List<(Domain, Int)> {
  game.reign.world.family.members[nerea + 1..].map(child => (child.calling(), child.born_at))
}

test "decrees are offered from the third birth, and none can be on before a house is chosen" {
  var game = with_force(Game(), most_force)
  for name in ["One", "Two", "Three"] {
    game.choose_house(:sea)
    expect not game.offers_decrees() and game.decrees is none
    expect game.reign.marry(Couple { first: earth, second: night }, :sky, name)
  }

  game.switch_decree(:matchmaker, true)
  expect game.offers_decrees() and game.decrees is none
  game.choose_house(:sea)
  expect game.decrees == Decrees { house: :sea }
}

test "the choices last through a change of house, a save and a succession" {
  var game = decreed_game(:sea, [:matchmaker, :almoner, :steward])
  game.switch_decree(:steward, false)
  game.choose_house(:night)
  play_until(edit game, 1000)
  game.begin_next_age()
  expect game.past.size == 1 and game.offers_decrees()
  expect game.decrees == Decrees { house: :night, in_force: Set.of([Decree.matchmaker, :almoner]) }
  expect json.try_decode<Game>(json.encode(game)) == game
}

test "the matchmaker follows its house's first omen, or else the first, once it can pay" {
  (house, first, second, calling) = each(
    (House.sea, earth, thalis, Domain.islands),
    (House.earth, earth, nerea, Domain.forest),
    (House.sky, night, aurel, Domain.stars),
  )
  var game = decreed_game(house, [:matchmaker])
  play_until(edit game, 12)
  expect births(game) == [(calling, 12)] and game.reign.force == 21
  expect game.reign.world.family.members[nerea + 1].parents == Couple { first, second }
}

test "the matchmaker sleeps with the gods, and then makes one marriage a second" {
  var game = decreed_game(:sea, [:matchmaker])
  game.clock = 0
  expect game.catch_up(3600, was_away: each(true, false)) == 27_900 and births(game).is_empty()

  // However many seconds are caught up at once, and by however many windows.
  for now in [3601, 3601, 3604, 3606, 3606, 3608] { _ = game.catch_up(now, was_away: false) }
  expect births(game) == [
    (:islands, 1), (:stars, 2), (:mountains, 3), (:rivers, 4), (:sun, 5), (:moon, 6), (:tides, 7),
  ]
}

test "the matchmaker makes the world whole, even from a lone founder, and then rests" {
  var family = Family()
  family.add_founder("Dageth", [:fire, :beasts])
  var reign = Reign("Dageth", World(family))
  reign.gather(most_force)
  decrees = Decrees { house: House.all[each(0..4)], in_force: Set.of([Decree.matchmaker]) }
  for _ in 0..80 { decrees.play_second(edit reign, 0) }
  expect reign.world.family.is_whole() and reign.world.family.child_count() <= 33
}

test "no match is made in a siege, even in the second that it begins" {
  var game = decreed_game(:sea, [])
  play_until(edit game, 299)
  game.switch_decree(:matchmaker, true)
  play_until(edit game, 400)
  expect births(game).is_empty() and game.reign.standing == :deposed(:sea)
}

test "the almoner gives each domain to the youngest heir of its house, in the court's order" {
  var game = decreed_game(:sea, [:almoner])
  play_until(edit game, 120)
  expect game.reign.world.gifts
    == [Domain.sky, :sea, :rain].map(domain => Gift { domain, holder: nerea, at: 1 })
  expect game.reign.standing == :secure
  play_until(edit game, 121)
  expect game.reign.standing == :besieged(:sea, 30)
  expect faction_strength(game.reign.world, :sea) == 31 and throne_strength(game.reign.world) == 30
  play_until(edit game, 200)
  expect game.reign.is_over() and game.reign.world.now == 151
  expect faction_domains(game.reign.world, :sea) == [:sky, :sea, :rain]
}

test "the almoner gives the matchmaker's child its domains in the second of its birth" {
  var game = decreed_game(:night, [:matchmaker, :almoner])
  play_until(edit game, 12)
  expect game.reign.world.gifts
    == [Domain.sky, :stars].map(domain => Gift { domain, holder: nerea + 1, at: 12 })
}

// Aurel has 41. Sky leaves the throne with 44 and Sea with 38, so Rain is never given.
test "the almoner stops at the gift that begins a siege, and gives nothing during it" {
  var game = decreed_game(:sea, [])
  play_until(edit game, 290)
  expect game.reign.feast(:sea)
  play_until(edit game, 479)
  game.switch_decree(:almoner, true)
  play_until(edit game, 480)
  expect game.reign.standing == :besieged(:sky, 30)
  play_until(edit game, 600)
  expect game.reign.world.gifts.map(gift => gift.domain) == [:sky, :sea]
}
