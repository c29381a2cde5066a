// Opens the page partway through a game.
import json
import test_tabs { BrowserTab, open_blank_tab }
import ./rules/domains { Domain, House }
import ./rules/economy { most_force }
import ./rules/family { Couple, DeityId }
import ./rules/game { Game }
import ./rules/names { invent_name }
import ./rules/reign { Reign }
import ./rules/samples { let_pass, rainy_world, reign_for }

pub fn open_game(game: Game) -> BrowserTab { open_save(json.encode(game)) }

pub fn open_save(text: Str) -> BrowserTab {
  tab = open_blank_tab()
  tab.store(:local, "children-of-chaos", text)
  tab.visit("/")
  tab
}

// Chaos has reigned over Aurel, Thalis and Nerea for this long, and earned 31 force a second.
pub fn rainy_game(seconds: Int) -> Game {
  var reign = Reign("Chaos", rainy_world())
  reign_for(edit reign, seconds)
  Game { reign }
}

// The same reign at the second `now`, after each of these gifts was made at its own second.
pub fn generous_game(gifts: [(Domain, DeityId, Int)], now: Int) -> Game {
  var reign = Reign("Chaos", rainy_world())
  for (domain, id, second) in gifts {
    reign_for(edit reign, second - reign.world.now)
    expect reign.give(domain, id)
  }

  reign_for(edit reign, now - reign.world.now)
  Game { reign }
}

// A whole world of 75 deities. Those born after the last omen are all of the House of the Sea.
pub fn crowded_game() -> Game {
  var reign = Game().reign
  while reign.world.family.members.size < 75 {
    family = copy reign.world.family
    (couple, calling) = if family.omens().first() is some(omen) {
      (omen.couple, omen.calling)
    } else {
      (Couple { first: 3, second: family.members.size - 32 }, Domain.sea)
    }

    reign.gather(most_force)
    expect reign.marry(couple, calling, invent_name(reign, calling.house, 0))
  }

  Game { reign }
}

// The Drowned Court is at the gates. The children who hold its gifts all rejoin it in two seconds.
pub fn game_with_all_at_risk() -> Game {
  var world = crowded_game().reign.world
  let_pass(edit world, 500)
  for id in world.family.children_of(:sea) {
    for domain in copy world.family.members[id].domains {
      if world.can_give(domain, id) { world.give(domain, id) }
    }
  }

  for house in [House.sky, :earth, :night] { world.hold_feast(house) }
  let_pass(edit world, 87)
  var reign = Reign("Chaos", world)
  reign.pass_second()
  Game { reign }
}

pub fn with_steward(take game: Game, house: House) -> Game {
  game.choose_house(house)
  game.switch_decree(:steward, true)
  game
}
