// Opens the page partway through a game.
import json
import test_tabs { BrowserTab, open_blank_tab }
import ./rules/game { Game }

pub fn open_game(game: Game) -> BrowserTab { open_save(json.encode(game)) }

pub fn open_save(text: Str) -> BrowserTab {
  tab = open_blank_tab()
  tab.store(:local, "children-of-chaos", text)
  tab.visit("/")
  tab
}
