import test_tabs { css, wait }
import ./helpers/staging { open_game }
import ./rules/samples { generous_game, nerea, rainy_game }

with test_tabs

test "the domains' tributes and the void's trickle add up to the income" {
  tab = open_game(rainy_game(0))
  for label in ["Gifts for the House of the Sea", "Give Rain to Nerea", "Done", "Domains 5/36"] {
    tab.click(label)
  }

  expect tab.texts(css("td .named-sigil")) == ["Sea", "Earth", "Sky", "Rain", "Night"]
  expect tab.texts(css("td small")) == ["Fed by Rain ×2", "Feeds Earth"]
  expect tab.texts(css("td:nth-child(2)")) == ["You", "Nobody", "You", "Nerea", "Nobody"]
  expect tab.texts(css("td:nth-child(3)")) == ["2", "3", "3", "1", "2"]
  expect tab.texts(css("td:nth-child(4)")) == ["8", "6", "6", "4", "2"]
  expect tab.texts(css("#income")) == ["force · +27 a second"]
}

test "pressing the heading of the tributes puts the least first" {
  tab = open_game(generous_game([(:rain, nerea, 0)], 0))
  tab.click("Domains 5/36")
  expect tab.texts(css("td:nth-child(4)")) == ["8", "6", "6", "4", "2"]
  tab.click("Tribute")
  expect tab.texts(css("td:nth-child(4)")) == ["2", "4", "6", "6", "8"]
}

test "the story tells each deed, the latest first" {
  tab = open_game(rainy_game(100))
  tab.click("Feast the House of the Sky")
  wait(1s)
  for label in ["Gifts for the House of the Sea", "Give Sea to Nerea", "Done", "Story"] {
    tab.click(label)
  }

  expect tab.texts(css(".story span")) == [
    "You gave Sea to Nerea.",
    "You feasted the House of the Sky.",
    "Aurel and Thalis bore Nerea, god of Rain.",
    "Earth and Aurel bore Thalis, god of Sea.",
    "Earth and Night bore Aurel, god of Sky.",
    "Out of the void came Earth and Night, and Chaos reigned.",
  ]
}

test "a siege opens the court, and the story remembers the fall" {
  tab = open_game(rainy_game(299))
  tab.click("Story")
  wait(1s)
  expect tab.is_enabled("Feast the House of the Sea")
  wait(1s)
  for label in ["Open the gates", "Reign as Nerea", "Story"] { tab.click(label) }
  expect tab.texts(css(".story > *")) == [
    "The Second Age",
    "Out of the void came Earth and Night, and Nerea reigned.",
    "The First Age",
    "Chaos saw 5 domains, and fell to Nerea of the Drowned Court, who kept nothing.",
  ]
}
