// The ways to be away from the game.
import test_tabs { BrowserTab, open_tab }

pub type Absence = hidden | closed | reading

pub fn go_away(tab: BrowserTab, absence: Absence) {
  match absence {
    :hidden => tab.hide()
    :closed => tab.close()
    :reading => tab.click("How to play")
  }
}

// A new tab takes the place of one that was closed.
pub fn come_back(edit tab: BrowserTab, absence: Absence) {
  match absence {
    :hidden => tab.show()
    :closed => tab = open_tab("/")
    :reading => tab.click("Wake the gods")
  }
}
