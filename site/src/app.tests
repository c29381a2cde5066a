// The page as a whole.
import test_tabs { css, open_tab, wait }
import ./helpers/readings { force }
import ./helpers/staging { open_game }
import ./rules/samples { rainy_game }

with test_tabs

test "force trickles in, and stirring the void adds to it" {
  tab = open_tab("/")
  expect tab.texts(css("#age")) == ["The First Age · You are Chaos"]
  expect tab.texts(css("#income")) == ["force · +3 a second"]
  wait(10s)
  expect force(tab) == "40"
  tab.click("Stir the void")
  tab.reload()
  expect force(tab) == "41"
}

test "starting over asks first, and leaves nothing behind" {
  tab = open_game(rainy_game(10))
  for label in ["Night + Sea", "How to play", "Start over", "Cancel", "Wake the gods"] {
    tab.click(label)
  }

  expect tab.count(css(".deity")) == 5
  for label in ["How to play", "Start over", "Erase it all"] { tab.click(label) }
  expect tab.count(css(".vacancy")) == 2
  tab.reload()
  expect tab.texts(css(".deity")) == ["Earth", "Night"] and force(tab) == "10"
}

test "it fits a phone, where a finger can choose a couple" {
  tab = open_game(rainy_game(200))
  tab.resize(360, 740)
  tab.tap("Aurel")
  tab.tap("Nerea")
  expect tab.texts(css(".suitor strong")) == ["Aurel", "Nerea"]
  for book in ["Court", "Story", "Domains 5/36"] {
    tab.click(book)
    expect not tab.overflows_horizontally(css("html"))
  }

  tribute = tab.bounding_box(css("th:last-child"))
  expect tribute.x + tribute.width <= 360.0
}

test "random use breaks nothing, in peace or under siege" {
  set_time_limit(120s)
  tab = open_game(rainy_game(each(60, 310)))
  tab.run_random_steps(60)
  expect tab.count(css("#force")) == 1
}
