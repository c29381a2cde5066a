import test_tabs { css, open_blank_tab, open_tab, wait }
import ./helpers/absences { Absence, come_back, go_away }
import ./helpers/readings { force }
import ./helpers/staging { open_game, save_key, set_aside_key }
import ./rules/samples { rainy_game }

with test_tabs

test "force trickles in, and stirring the void adds to it" {
  tab = open_tab("/")
  expect tab.texts(css("#age")) == ["The First Age · You are Chaos"]
  expect tab.texts(css("#income")) == ["force · +3 a second"]
  wait(10s)
  expect force(tab) == "40"
  tab.click("Stir the void")
  tab.reload()
  expect force(tab) == "41"
}

test "two tabs share one game, and don't earn twice" {
  one = open_tab("/")
  other = open_tab("/")
  wait(10s)
  one.click("Stir the void")
  other.click("Stir the void")
  expect force(one) == "42" and force(other) == "42"
}

test "a siege waits while the tab is hidden, and the sleeping gods pay a quarter" {
  tab = open_game(rainy_game(320))
  tab.hide()
  wait(400s)
  tab.show()
  wait(250ms)
  expect tab.is_visible("While the gods slept, you gathered 3,100 force.")
  expect tab.has_text(css(".siege"), "You fall in 10s")
}

test "nobody is deposed while reading how to play" {
  tab = open_game(rainy_game(320))
  tab.click("How to play")
  wait(40s)
  tab.click("Wake the gods")
  expect tab.is_visible("While the gods slept, you gathered 310 force.")
  expect tab.has_text(css(".siege"), "You fall in 10s")
}

test "a glance at how to play doesn't use up the last seconds of a siege" {
  tab = open_game(rainy_game(327))
  tab.click("How to play")
  wait(3s)
  tab.click("Wake the gods")
  expect tab.count(css(".fall")) == 0 and tab.has_text(css(".siege"), "You fall in 3s")
}

test "no absence, however short, moves a siege or a grudge, and then the game goes on" {
  absence = Absence.all[each(0..3)]
  seconds = each(1..6)
  var tab = open_game(rainy_game(308))
  wait(1s)
  court = tab.texts(css(".court, .siege"))
  go_away(tab, absence)
  wait(1s * seconds)
  come_back(edit tab, absence)
  wait(250ms)
  expect tab.texts(css(".court, .siege")) == court
  expect tab.is_visible("While the gods slept, you gathered {31 * seconds / 4} force.")
  wait(1s)
  expect tab.has_text(css(".siege"), "You fall in 20s")
}

test "starting over asks first, and leaves nothing behind" {
  tab = open_game(rainy_game(10))
  for label in ["Night + Sea", "How to play", "Start over", "Cancel", "Wake the gods"] {
    tab.click(label)
  }

  expect tab.count(css(".deity")) == 5
  for label in ["How to play", "Start over", "Erase it all"] { tab.click(label) }
  expect tab.count(css(".vacancy")) == 2
  tab.reload()
  expect tab.texts(css(".deity")) == ["Earth", "Night"] and force(tab) == "10"
}

test "a damaged save gives a new game, and is set aside" {
  tab = open_blank_tab()
  tab.store(:local, save_key, "rubble")
  tab.visit("/")
  wait(1s)
  expect tab.texts(css(".deity")) == ["Earth", "Night"]
  expect tab.stored(:local, set_aside_key) == "rubble"
}

test "it fits a phone, where a finger can choose a couple" {
  tab = open_game(rainy_game(200))
  tab.resize(360, 740)
  tab.tap("Aurel")
  tab.tap("Nerea")
  expect tab.texts(css(".suitor strong")) == ["Aurel", "Nerea"]
  for book in ["Court", "Story", "Domains 5/36"] {
    tab.click(book)
    expect not tab.overflows_horizontally(css("html"))
  }

  tribute = tab.bounding_box(css("th:last-child"))
  expect tribute.x + tribute.width <= 360.0
}

test "random use breaks nothing, in peace or under siege" {
  set_time_limit(120s)
  tab = open_game(rainy_game(each(60, 310)))
  tab.run_random_steps(60)
  expect tab.count(css("#force")) == 1
}
