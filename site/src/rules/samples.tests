// The staged games that tests share. Most are of Chaos's reign over Aurel, Thalis and Nerea.
import ./decrees { Decree }
import ./domains { Domain, House }
import ./economy { Force, most_force }
import ./factions { faction_domains }
import ./family { Couple, DeityId, Family }
import ./game { Game }
import ./names { invent_name }
import ./reign { Reign, SavedReign }
import ./world { World }

pub const earth = 0
pub const night = 1
pub const aurel = 2   // Born to Sky, Earth and Night.
pub const thalis = 3  // Born to Sea, Earth and Sky.
pub const nerea = 4   // Born to Rain, Sky and Sea.

pub fn rainy_world() -> World {
  var world = World(Family())
  world.add_child(Couple { first: earth, second: night }, :sky, "Aurel")
  world.add_child(Couple { first: earth, second: aurel }, :sea, "Thalis")
  world.add_child(Couple { first: aurel, second: thalis }, :rain, "Nerea")
  world
}

pub fn let_pass(edit world: World, seconds: Int) {
  for _ in 0..seconds { world.pass_second() }
}

pub fn reign_for(edit reign: Reign, seconds: Int) {
  for _ in 0..seconds { reign.pass_second() }
}

// Watches the game until this second of the reign, or its fall. The clock is left unset, so that a
// page can go on from there.
pub fn play_until(edit game: Game, second: Size) {
  game.clock = game.reign.world.now
  for now in game.reign.world.now + 1..=second { _ = game.catch_up(now) }
  game.clock = none
}

pub fn expect_fall(edit game: Game, victors: House, second: Int, kept: [Domain]) {
  play_until(edit game, second + 100)
  expect game.reign.standing == :deposed(victors) and game.reign.world.now == second
  expect faction_domains(game.reign.world, victors) == kept
}

pub fn with_force(game: Game, force: Force) -> Game {
  saved = SavedReign { ..game.reign.stand_in(), force }
  Game { ..game, reign: Reign.from_stand_in(saved) else panic("any force can be saved") }
}

// Chooses this heir house, and switches these decrees on.
pub fn with_decrees(take game: Game, house: House, decrees: [Decree]) -> Game {
  game.choose_house(house)
  for decree in decrees { game.switch_decree(decree, true) }
  game
}

// Chaos has reigned over Aurel, Thalis and Nerea for this long, and earned 31 force a second.
pub fn rainy_game(seconds: Int) -> Game {
  var reign = Reign("Chaos", rainy_world())
  reign_for(edit reign, seconds)
  Game { reign }
}

// The same reign at second 0, with no force.
pub fn penniless_game() -> Game { with_force(rainy_game(0), 0) }

// That reign at the second `now`, after each of these gifts was made at its own second.
pub fn generous_game(gifts: [(Domain, DeityId, Int)], now: Int) -> Game {
  var reign = Reign("Chaos", rainy_world())
  for (domain, id, second) in gifts {
    reign_for(edit reign, second - reign.world.now)
    expect reign.give(domain, id)
  }

  reign_for(edit reign, now - reign.world.now)
  Game { reign }
}

// Nerea was given Sea at second 200, and has just been given Rain, so she may not rejoin her
// faction before it wins. The steward serves her house.
pub fn game_of_late_rain(rain_at: Size) -> Game {
  var game = with_decrees(penniless_game(), :sea, [:steward])
  for (domain, second) in [(Domain.sea, 200), (Domain.rain, rain_at)] {
    play_until(edit game, second)
    expect game.reign.give(domain, nerea)
  }

  game
}

// A whole world of 75 deities. Those born after the last omen are all of the House of the Sea.
pub fn crowded_game() -> Game {
  var reign = Game().reign
  while reign.world.family.members.size < 75 {
    family = copy reign.world.family
    (couple, calling) = if family.omens().first() is some(omen) {
      (omen.couple, omen.calling)
    } else {
      (Couple { first: 3, second: family.members.size - 32 }, Domain.sea)
    }

    reign.gather(most_force)
    expect reign.marry(couple, calling, invent_name(reign, calling.house, 0))
  }

  Game { reign }
}

// The Drowned Court is at the gates. The children who hold its gifts all rejoin it in two seconds.
pub fn game_with_all_at_risk() -> Game {
  var world = crowded_game().reign.world
  let_pass(edit world, 500)
  for id in world.family.children_of(:sea) {
    for domain in copy world.family.members[id].domains {
      if world.can_give(domain, id) { world.give(domain, id) }
    }
  }

  for house in [House.sky, :earth, :night] { world.hold_feast(house) }
  let_pass(edit world, 87)
  var reign = Reign("Chaos", world)
  reign.pass_second()
  Game { reign }
}
