import json
import ./domains { Domain }
import ./economy { income, most_force }
import ./factions { faction_domains, faction_strength, throne_strength }
import ./family { Couple }
import ./game { Game }
import ./samples {
  aurel, earth, expect_fall, game_of_late_rain, nerea, night, penniless_game, play_until, thalis,
  with_decrees, with_force,
}
import ./world { Gift, World }

// The calling and the second of birth of each child after the first three.
fn births(game: Game) -> List<(Domain, Int)> {
  game.reign.world.family.members[nerea + 1..].map(child => (child.calling(), child.born_at))
}

test "decrees are offered from the third birth, and none can be on before a house is chosen" {
  var game = with_force(Game(), most_force)
  for name in ["One", "Two", "Three"] {
    game.choose_house(:sea)
    expect not game.offers_decrees() and game.decrees is none
    expect game.reign.marry(Couple { first: earth, second: night }, :sky, name)
  }

  game.switch_decree(:matchmaker, true)
  expect game.offers_decrees() and game.decrees is none
  game.choose_house(:sea)
  expect game.decrees == Decrees { house: :sea }
}

test "the choices last through a change of house, a save and a succession" {
  var game = with_decrees(penniless_game(), :sea, [:matchmaker, :almoner, :steward])
  game.switch_decree(:steward, false)
  game.choose_house(:night)
  play_until(edit game, 1000)
  game.begin_next_age()
  expect game.past.size == 1 and game.offers_decrees()
  expect game.decrees == Decrees { house: :night, in_force: Set.of([Decree.matchmaker, :almoner]) }
  expect json.try_decode<Game>(json.encode(game)) == game
}

test "the matchmaker follows its house's first omen, or else the first, once it can pay" {
  (house, first, second, calling) = each(
    (House.sea, earth, thalis, Domain.islands),
    (House.earth, earth, nerea, Domain.forest),
    (House.sky, night, aurel, Domain.stars),
  )
  var game = with_decrees(penniless_game(), house, [:matchmaker])
  play_until(edit game, 12)
  expect births(game) == [(calling, 12)] and game.reign.force == 21
  expect game.reign.world.family.members[nerea + 1].parents == Couple { first, second }
}

test "the matchmaker sleeps with the gods, and then makes one marriage a second" {
  var game = with_decrees(penniless_game(), :sea, [:matchmaker])
  game.clock = 0
  gathered = if each(true, false) { game.wake(3_600_000) } else { game.catch_up(3600) }
  expect gathered == 27_900 and births(game).is_empty()

  // However many seconds are caught up at once, and by however many windows.
  for now in [3601, 3601, 3604, 3606, 3606, 3608] { _ = game.catch_up(now) }
  expect births(game) == [
    (:islands, 1), (:stars, 2), (:mountains, 3), (:rivers, 4), (:sun, 5), (:moon, 6), (:tides, 7),
  ]
}

test "the matchmaker makes the world whole, even from a lone founder, and then rests" {
  var family = Family()
  family.add_founder("Dageth", [:fire, :beasts])
  var reign = Reign("Dageth", World(family))
  reign.gather(most_force)
  decrees = Decrees { house: House.all[each(0..4)], in_force: Set.of([Decree.matchmaker]) }
  for _ in 0..80 { decrees.govern_a_second(edit reign, 0) }
  expect reign.world.family.is_whole() and reign.world.family.child_count() <= 33
}

test "no match is made in a siege, even in the second that it begins" {
  var game = with_decrees(penniless_game(), :sea, [])
  play_until(edit game, 299)
  game.switch_decree(:matchmaker, true)
  play_until(edit game, 400)
  expect births(game).is_empty() and game.reign.standing == :deposed(:sea)
}

test "the almoner gives each domain to the youngest heir of its house, in the court's order" {
  var game = with_decrees(penniless_game(), :sea, [:almoner])
  play_until(edit game, 120)
  expect game.reign.world.gifts
    == [Domain.sky, :sea, :rain].map(domain => Gift { domain, holder: nerea, at: 1 })
  expect game.reign.standing == :secure
  play_until(edit game, 121)
  expect game.reign.standing == :besieged(:sea, 30)
  expect faction_strength(game.reign.world, :sea) == 31 and throne_strength(game.reign.world) == 30
  play_until(edit game, 200)
  expect game.reign.is_over() and game.reign.world.now == 151
  expect faction_domains(game.reign.world, :sea) == [:sky, :sea, :rain]
}

test "the almoner gives the matchmaker's child its domains in the second of its birth" {
  var game = with_decrees(penniless_game(), :night, [:matchmaker, :almoner])
  play_until(edit game, 12)
  expect game.reign.world.gifts
    == [Domain.sky, :stars].map(domain => Gift { domain, holder: nerea + 1, at: 12 })
}

// Aurel has 41. Sky leaves the throne with 44 and Sea with 38, so Rain is never given.
test "the almoner stops at the gift that begins a siege, and gives nothing during it" {
  var game = with_decrees(penniless_game(), :sea, [])
  play_until(edit game, 290)
  expect game.reign.feast(:sea)
  play_until(edit game, 479)
  game.switch_decree(:almoner, true)
  play_until(edit game, 480)
  expect game.reign.standing == :besieged(:sky, 30)
  play_until(edit game, 600)
  expect game.reign.world.gifts.map(gift => gift.domain) == [:sky, :sea]
}

fn feasts(game: Game) -> List<(House, Int)> {
  game.reign.world.feasts.map(feast => (feast.house, feast.at))
}

fn stewardship(game: Game) -> Stewardship {
  (game.decrees else panic("a house has been chosen")).stewardship(game.reign)
}

// Plays until this second, and returns what was spent in it.
fn spent_at(edit game: Game, second: Size) -> Int {
  play_until(edit game, second - 1)
  unspent = game.reign.force + income(game.reign.world)
  play_until(edit game, second)
  unspent - game.reign.force
}

test "the steward feasts another house with five seconds left, and leaves its own be" {
  var game = with_decrees(penniless_game(), :sky, [:steward])
  play_until(edit game, 300)
  expect game.reign.standing == :besieged(:sea, 30) and stewardship(game) == :feasts_in(25)
  expect spent_at(edit game, 325) == 310
  play_until(edit game, 560)
  expect game.reign.standing == :besieged(:sky, 30) and stewardship(game) == :stands_by
  expect_fall(edit game, :sky, 590, [])
  expect feasts(game) == [(:sea, 325)]
}

test "the steward feasts its own house if the fall would lose a domain of its children's" {
  var game = game_of_late_rain(351)
  expect spent_at(edit game, 435) == 230 and game.reign.standing == :besieged(:sky, 30)
  expect spent_at(edit game, 460) == 460
  play_until(edit game, 595)
  expect game.reign.standing == :besieged(:sea, 30)
  expect_fall(edit game, :sea, 625, [:sea, :rain])
  expect feasts(game) == [(:sea, 435), (:sky, 460)]
}

test "the steward counts on a child who rejoins in the very second of the fall" {
  var game = game_of_late_rain(350)
  expect_fall(edit game, :sea, 440, [:sea, :rain])
  expect feasts(game).is_empty()
}

test "the steward doesn't mind losing what another house's child holds" {
  var game = with_decrees(penniless_game(), :sea, [:steward])
  expect game.reign.give(:sky, aurel)
  expect_fall(edit game, :sea, 310, [])
  expect feasts(game).is_empty()
}

test "the steward feasts as soon as it can pay, but the last second's income is too late" {
  var game = game_of_late_rain(351)
  play_until(edit game, 433)
  var enough = with_force(game, 92), too_little = with_force(game, 91)
  expect stewardship(enough) == :feasts_in(6) and stewardship(too_little) == :cannot_pay_in_time
  play_until(edit enough, 439)
  expect feasts(enough) == [(:sea, 439)] and enough.reign.force == 0
  expect_fall(edit too_little, :sea, 440, [])
}

test "a steward that's switched on with one second left feasts before that second is played" {
  var game = with_decrees(penniless_game(), :sky, [])
  play_until(edit game, 329)
  game.switch_decree(:steward, true)
  expect game.reign.standing == :besieged(:sea, 1) and stewardship(game) == :feasts_in(1)
  var by_hand = copy game.reign
  expect by_hand.feast(:sea)
  by_hand.pass_second()
  play_until(edit game, 330)
  expect game.reign == by_hand and game.reign.standing == :secure
}

test "the matchmaker waits for the second after the steward's feast" {
  var game = with_decrees(penniless_game(), :sky, [:steward])
  play_until(edit game, 300)
  game.switch_decree(:matchmaker, true)
  play_until(edit game, 326)
  expect feasts(game) == [(:sea, 325)] and births(game) == [(:stars, 326)]
}

test "all three decrees run a reign to its end" {
  var game = with_decrees(penniless_game(), :sky, Decree.all)
  expect_fall(edit game, :sky, 305, [:sky, :sea, :stars, :rain, :sun, :clouds, :dawn, :rainbow])
  expect births(game)
    == [(:stars, 13), (:sun, 30), (:clouds, 58), (:dawn, 90), (:rainbow, 131), (:mountains, 198)]
  expect feasts(game) == [(:sky, 166), (:sea, 275)] and game.past.is_empty()
}
