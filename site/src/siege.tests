// What the siege's banner promises, set against the fall that follows.
import test_tabs { BrowserTab, css, role, wait }
import ./rules/samples { nerea }
import ./staging { generous_game, open_game }

with test_tabs

fn countdown(tab: BrowserTab) -> Text { tab.texts(role(:timer)).join(" ") }

fn kept(tab: BrowserTab) -> List<Text> {
  expect tab.is_visible(css(".fall"))
  tab.texts(css("#kept li"))
}

// The Drowned Court has just laid siege. Nerea holds Sea and Rain, and rejoins it 90 seconds after
// she was given Rain.
fn open_siege(rain_at: Int) -> BrowserTab {
  open_game(generous_game([(:sea, nerea, 200), (:rain, nerea, rain_at)], 410))
}

test "the banner counts the gifts of a child who will rejoin before the fall" {
  tab = open_siege(335)
  expect countdown(tab) == "You fall in 30s, keeping 2 domains."
  wait(30s)
  expect kept(tab) == ["Sea", "Rain"]
}
