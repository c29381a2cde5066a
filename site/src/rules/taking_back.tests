// Taking a gift back, in the reign of Chaos over Aurel, Thalis and Nerea.
import json
import ./decrees { Decree }
import ./domains { Domain }
import ./economy { income }
import ./factions { faction_strength, is_rebel, throne_strength }
import ./family { Couple, DeityId }
import ./game { Game }
import ./samples {
  aurel, earth, expect_fall, nerea, night, penniless_game, play_until, thalis, with_decrees,
}
import ./words { temper }

fn give_at(edit game: Game, second: Size, domain: Domain, id: DeityId) {
  play_until(edit game, second)
  expect game.reign.give(domain, id)
}

fn take_back_at(edit game: Game, second: Size, domain: Domain) {
  play_until(edit game, second)
  expect game.take_back(domain)
}

// The ruler's force, income and strength.
fn fortunes(game: Game) -> (Int, Int, Int) {
  (game.reign.force, income(game.reign.world), throne_strength(game.reign.world))
}

fn expect_refusal(game: Game, domain: Domain) {
  var tried = copy game
  expect not tried.take_back(domain) and tried == game
}

test "a domain comes back with its tribute and strength, and the child's patience is as it was" {
  var game = with_decrees(penniless_game(), :sea, [])
  give_at(edit game, 10, :rain, nerea)
  play_until(edit game, 20)
  expect fortunes(game) == (580, 27, 40)
  expect game.take_back(:rain) and fortunes(game) == (580, 31, 48)
  play_until(edit game, 89)
  expect not is_rebel(game.reign.world, nerea)
  play_until(edit game, 90)
  expect is_rebel(game.reign.world, nerea)
  expect_fall(edit game, :sea, 330, [])
}

test "a child's other gift still counts, whether it came earlier or later" {
  (taken, seconds, kept) = each((Domain.rain, 40, Domain.sea), (Domain.sea, 80, Domain.rain))
  var game = with_decrees(penniless_game(), :sea, [])
  give_at(edit game, 10, :sea, nerea)
  give_at(edit game, 50, :rain, nerea)
  take_back_at(edit game, 60, taken)
  expect temper(game.reign.world, nerea) == "Loyal for {seconds}s more"
  expect_fall(edit game, :sea, 280, [kept])
}

test "a child whom only that gift kept loyal rebels at once, with its whole grudge" {
  var game = with_decrees(penniless_game(), :sea, [])
  give_at(edit game, 100, :rain, nerea)
  play_until(edit game, 150)
  expect faction_strength(game.reign.world, :sea) == 9 and throne_strength(game.reign.world) == 40
  expect game.take_back(:rain) and is_rebel(game.reign.world, nerea)
  expect faction_strength(game.reign.world, :sea) == 19 and throne_strength(game.reign.world) == 48
}

test "its house's feast still counts" {
  var game = with_decrees(penniless_game(), :sea, [])
  give_at(edit game, 10, :rain, nerea)
  play_until(edit game, 120)
  purse = copy game.reign.force
  expect game.reign.feast(:sea) and game.reign.force == purse - 270
  take_back_at(edit game, 130, :rain)
  expect [nerea, thalis].all(id => temper(game.reign.world, id) == "Loyal for 80s more")
}

test "a domain can be given again, but not taken back again until the next age" {
  var game = with_decrees(penniless_game(), :sea, [])
  give_at(edit game, 10, :sky, aurel)
  take_back_at(edit game, 20, :sky)
  give_at(edit game, 30, :sky, nerea)
  expect_refusal(game, :sky)
  expect_refusal(json.decode<Game>(json.encode(game)), :sky)
  expect_fall(edit game, :sea, 310, [:sky])
  game.begin_next_age()
  expect game.reign.marry(Couple { first: earth, second: night }, :sky, "Helion")
  expect game.reign.give(:sky, 3) and game.take_back(:sky)
}

test "taking a gift back switches off just the almoner, which can be switched on again" {
  var game = with_decrees(penniless_game(), :sea, [:almoner, :steward])
  take_back_at(edit game, 5, :sky)
  expect Decree.all.filter(decree => game.has_decreed(decree)) == [:steward]
  play_until(edit game, 10)
  expect game.reign.world.throne_domains() == [:sky]
  game.switch_decree(:almoner, true)
  play_until(edit game, 11)
  expect game.reign.world.holder(:sky) == nerea

  // One that's refused leaves the almoner on.
  expect_refusal(game, :sky)
  expect_fall(edit game, :sea, 160, [:sky, :sea, :rain])
}

test "nothing is taken back that no child holds, or after the fall" {
  var game = with_decrees(penniless_game(), :sky, [:almoner])
  play_until(edit game, 1)
  for domain in [Domain.earth, :rain, :myth] { expect_refusal(game, domain) }
  expect_fall(edit game, :sea, 310, [])
  expect_refusal(game, :sky)
}

test "a siege is lifted if the throne is the stronger again, and otherwise keeps its countdown" {
  var game = with_decrees(penniless_game(), :sea, [])
  give_at(edit game, 10, :sky, aurel)
  play_until(edit game, 299)
  expect game.reign.standing == :besieged(:sea, 11)
  var late = copy game
  expect game.take_back(:sky) and game.reign.standing == :secure
  take_back_at(edit late, 300, :sky)
  expect late.reign.standing == :besieged(:sea, 10)
}

test "a grudge that comes back can begin a siege, with its full 30 seconds" {
  var game = with_decrees(penniless_game(), :sea, [])
  give_at(edit game, 290, :sky, nerea)
  play_until(edit game, 350)
  expect game.reign.standing == :secure
  expect game.take_back(:sky) and game.reign.standing == :besieged(:sea, 30)
}
