// Opens the page partway through a game, and reaches its save.
import json
import test_tabs { BrowserTab, open_blank_tab }
import ../rules/game { Game }
import ../rules/samples { rainy_game }

// The page's own constant isn't used, so that the tests fail if it changes and strands old saves.
pub const save_key = "children-of-chaos"
pub const set_aside_key = "{save_key}.unread"

// An open page takes this for another window's save.
pub fn store_game(tab: BrowserTab, game: Game) { tab.store(:local, save_key, json.encode(game)) }

pub fn stored_game(tab: BrowserTab) -> Game {
  json.decode<Game>(tab.stored(:local, save_key) else panic("the game is saved"))
}

pub fn open_save(text: Str) -> BrowserTab {
  tab = open_blank_tab()
  tab.store(:local, save_key, text)
  tab.visit("/")
  tab
}

pub fn open_game(game: Game) -> BrowserTab { open_save(json.encode(game)) }

pub fn open_sea_gifts(game: Game) -> BrowserTab {
  tab = open_game(game)
  tab.click("Gifts for the House of the Sea")
  tab
}

// Gives Rain and Sea to the House of the Sea and Sky to its rival, which leaves the ruler with 30.
// The Drowned Court forms at 90 seconds with 21, and reaches 31 at 140.
pub fn open_and_give_everything() -> BrowserTab {
  tab = open_game(rainy_game(0))
  for label in [
    "Gifts for the House of the Sea",
    "Give Rain to Nerea",
    "Give Sea to Thalis",
    "Done",
    "Gifts for the House of the Sky",
    "Give Sky to Aurel",
    "Done",
  ] {
    tab.click(label)
  }

  tab
}
