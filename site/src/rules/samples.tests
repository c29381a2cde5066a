// A small world that the tests share.
import ./decrees { Decree }
import ./domains { Domain, House }
import ./economy { Force }
import ./family { Couple, Family }
import ./game { Game }
import ./reign { Reign, SavedReign }
import ./world { World }

pub const earth = 0
pub const night = 1
pub const aurel = 2   // Born to Sky, Earth and Night.
pub const thalis = 3  // Born to Sea, Earth and Sky.
pub const nerea = 4   // Born to Rain, Sky and Sea.

pub fn rainy_world() -> World {
  var world = World(Family())
  world.add_child(Couple { first: earth, second: night }, :sky, "Aurel")
  world.add_child(Couple { first: earth, second: aurel }, :sea, "Thalis")
  world.add_child(Couple { first: aurel, second: thalis }, :rain, "Nerea")
  world
}

pub fn let_pass(edit world: World, seconds: Int) {
  for _ in 0..seconds { world.pass_second() }
}

pub fn reign_for(edit reign: Reign, seconds: Int) {
  for _ in 0..seconds { reign.pass_second() }
}

// Chaos rules that world at second 0, with no force and an income of 31, and has just made these
// decrees.
pub fn decreed_game(house: House, decrees: [Decree]) -> Game {
  var game = with_force(Game { reign: Reign("Chaos", rainy_world()) }, 0)
  game.choose_house(house)
  for decree in decrees { game.switch_decree(decree, true) }
  game
}

pub fn with_force(game: Game, force: Force) -> Game {
  saved = SavedReign { ..game.reign.stand_in(), force }
  Game { ..game, reign: Reign.from_stand_in(saved) else panic("any force can be saved") }
}

// Watches the game until this second of the reign, or its fall. The clock is left unset, so that a
// page can go on from there.
pub fn play_until(edit game: Game, second: Size) {
  game.clock = game.reign.world.now
  for now in game.reign.world.now + 1..=second { _ = game.catch_up(now, was_away: false) }
  game.clock = none
}

// The steward serves the House of the Sea. Nerea was given Sea at second 200, and has just been
// given Rain.
pub fn stewarded_game(rain_at: Size) -> Game {
  var game = decreed_game(:sea, [:steward])
  for (domain, second) in [(Domain.sea, 200), (Domain.rain, rain_at)] {
    play_until(edit game, second)
    expect game.reign.give(domain, nerea)
  }

  game
}
