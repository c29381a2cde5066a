// Opens the page partway through a game.
import json
import test_tabs { BrowserTab, open_blank_tab }
import ./rules/game { Game }
import ./rules/reign { Reign }
import ./rules/samples { rainy_world, reign_for }

pub fn open_game(game: Game) -> BrowserTab { open_save(json.encode(game)) }

pub fn open_save(text: Str) -> BrowserTab {
  tab = open_blank_tab()
  tab.store(:local, "children-of-chaos", text)
  tab.visit("/")
  tab
}

// Chaos has reigned over Aurel, Thalis and Nerea for this long, and earned 31 force a second.
pub fn rainy_game(seconds: Int) -> Game {
  var reign = Reign("Chaos", rainy_world())
  reign_for(edit reign, seconds)
  Game { reign }
}
