// Time away is time asleep.
import test_tabs { BrowserTab, css, open_tab, role, wait }
import ./rules/samples { with_force }
import ./staging { open_game, rainy_game }

with test_tabs

fn countdown(tab: BrowserTab) -> Text { tab.texts(role(:timer)).join(" ") }

// Back may load the page afresh, like this, or thaw it, which only slow/real_browser.mjs can try.
test "a visit to another page leaves the countdown as it was, and pays a quarter" {
  (second, away, force) = each((328, 2s, "15"), (310, 1s, "7"), (310, 2s, "15"), (310, 3s, "23"))
  open_game(with_force(rainy_game(second), 0)).close()
  wait(away)
  tab = open_tab("/")
  expect countdown(tab) == "You fall in {330 - second}s, keeping 0 domains."
  expect tab.texts(css("#force")) == [force]
}

test "a ruler who's away for most of the last second isn't deposed as they return" {
  open_game(rainy_game(329)).close()
  wait(900ms)
  tab = open_tab("/")
  wait(500ms)
  expect countdown(tab) == "You fall in 1s, keeping 0 domains."
}
