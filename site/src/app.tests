// The page as a whole.
import test_tabs { css, open_tab, wait }
import ./helpers/readings { force }
import ./helpers/staging { open_game }
import ./rules/samples { rainy_game }

with test_tabs

test "force trickles in, and stirring the void adds to it" {
  tab = open_tab("/")
  expect tab.texts(css("#age")) == ["The First Age · You are Chaos"]
  expect tab.texts(css("#income")) == ["force · +3 a second"]
  wait(10s)
  expect force(tab) == "40"
  tab.click("Stir the void")
  tab.reload()
  expect force(tab) == "41"
}

test "a first reign goes as README.md shows" {
  set_time_limit(120s)
  tab = open_tab("/")
  expect force(tab) == "10" and tab.texts(css("#income")) == ["force · +3 a second"]
  for label in ["Earth + Night", "Marry them for 10"] { tab.click(label) }
  child = tab.texts(css(".deity"))[2]
  expect tab.is_visible("Earth and Night bore {child}, god of Sky.")
  expect tab.texts(css("#income, #throne .strength")) == ["force · +7 a second", "34"]

  // The times count from the gift, however long the reader takes to make it.
  wait(20s)
  for label in ["Gifts for the House of the Sky", "Give Sky to {child}", "Done"] {
    tab.click(label)
  }

  expect tab.texts(css("#throne .strength")) == ["30"]
  wait(90s)
  expect tab.texts(css("#faction-sky h2 span, #faction-sky .news"))
    == ["The Bright Host", "6", "1 rebel, 0 still loyal"]

  wait(250s)
  expect tab.is_visible("The Bright Host is at your gates")
  expect tab.has_text(css(".siege"), "Their 31 against your 30. You fall in 30s, keeping 1 domain.")
  wait(1s)
  tab.click("Open the gates")
  expect tab.texts(css(".fall h2, .fall h3, #kept li"))
    == ["{child} casts down Chaos", "What they held lives on", "Sky"]

  tab.click("Reign as {child}")
  expect tab.texts(css("#age, #income"))
    == ["The Second Age · You are {child}", "force · +9 a second"]
}

test "starting over asks first, and leaves nothing behind" {
  tab = open_game(rainy_game(10))
  for label in ["Night + Sea", "How to play", "Start over", "Cancel", "Wake the gods"] {
    tab.click(label)
  }

  expect tab.count(css(".deity")) == 5
  for label in ["How to play", "Start over", "Erase it all"] { tab.click(label) }
  expect tab.count(css(".vacancy")) == 2
  tab.reload()
  expect tab.texts(css(".deity")) == ["Earth", "Night"] and force(tab) == "10"
}

test "it fits a phone, where a finger can choose a couple" {
  tab = open_game(rainy_game(200))
  tab.resize(360, 740)
  tab.tap("Aurel")
  tab.tap("Nerea")
  expect tab.texts(css(".suitor strong")) == ["Aurel", "Nerea"]
  for book in ["Court", "Story", "Domains 5/36"] {
    tab.click(book)
    expect not tab.overflows_horizontally(css("html"))
  }

  tribute = tab.bounding_box(css("th:last-child"))
  expect tribute.x + tribute.width <= 360.0
}

test "random use breaks nothing, in peace or under siege" {
  set_time_limit(120s)
  tab = open_game(rainy_game(each(60, 310)))
  tab.run_random_steps(60)
  expect tab.count(css("#force")) == 1
}
