import test_tabs { css, open_tab, wait }
import ./helpers/readings { force }
import ./helpers/staging { open_game }
import ./rules/economy { most_force }
import ./rules/family { Family }
import ./rules/game { Game }
import ./rules/reign { Reign }
import ./rules/samples { earth, night, rainy_game, with_force }
import ./rules/world { World }

with test_tabs

test "marrying Earth and Night brings Sky, which raises the income" {
  tab = open_tab("/")
  expect tab.texts(css(".promising")) == ["Earth", "Night"]
  tab.click("Earth")
  expect tab.is_disabled(css("#marry"))
  tab.click("Night")
  expect tab.texts(css(".callings button")) == ["Earth + Night = ?", "Earth", "Night"]
  tab.click("Marry them for 10")
  expect tab.attribute(css(".deity.house-sky"), "data-tip") == "Born to Sky, Earth and Night"
  expect force(tab) == "0"
  expect tab.texts(css("#income")) == ["force · +7 a second"]
  expect tab.texts(css(".omens button")) == ["Earth + Sky", "Night + Sky"]
}

test "a marriage can be paid for just when the button said that it could" {
  tab = open_game(rainy_game(0))
  tab.click("Night + Sky")
  expect tab.texts(css("#marry")) == ["Marry them for 351 in 11s"]
  wait(10s)
  expect tab.is_disabled(css("#marry"))
  wait(1s)
  expect tab.is_enabled("Marry them for 351")
}

test "a wait of a minute or more is told in minutes and seconds" {
  var world = World(Family())
  for name in ["Gorax", "Tegeth", "Urdis", "Dagoth"] {
    world.add_child(Couple { first: earth, second: night }, :earth, name)
  }

  tab = open_game(with_force(Game { reign: Reign("Chaos", world) }, 0))
  expect tab.texts(css("#income")) == ["force · +11 a second"]
  expect tab.texts(css("#marry")) == ["Marry them for 712 in 1m 5s"]
  wait(6s)
  expect tab.texts(css("#marry")) == ["Marry them for 712 in 59s"]
}

test "an omen picks a couple, and the child is the one that was promised" {
  tab = open_game(rainy_game(50))
  tab.click("Night + Sea")
  expect tab.texts(css(".suitor strong")) == ["Night", "Thalis"]
  tab.click(css(".callings button", text: "Sea"))
  expect tab.texts(css("#birthright"))
    == ["Their child will inherit Night and Sky, join the House of the Sea, and be the god of:"]
  tab.click(css("#marry"))
  expect tab.attribute(css(".deity:last-of-type"), "data-tip") == "Born to Sea, Night and Sky"
}

test "a double click pays for one marriage" {
  tab = open_game(rainy_game(50))
  tab.click("Night + Sea")
  tab.double_click(css("#marry"))
  expect tab.count(css(".deity")) == 6 and force(tab) == "1,209"
}

test "choosing a deity names its parents, and lights the partners who'd bring something new" {
  tab = open_game(rainy_game(0))
  tab.press_in("Earth", "enter")
  expect tab.texts(css("#parentage")) == ["Earth came out of the void."]
  expect tab.texts(css(".promising")) == ["Thalis", "Nerea"]
  tab.click("Release Earth")
  tab.click("Nerea")
  expect tab.texts(css("#parentage")) == ["Nerea is the child of Aurel and Thalis."]
  expect tab.count(css(".traced")) == 1 and tab.count(css(".traced:nth-of-type(3)")) == 1
}

test "nobody can marry themselves, and a third choice replaces the second" {
  tab = open_game(rainy_game(50))
  for name in ["Aurel", "Aurel", "Earth", "Night", "Nerea"] { tab.click(css(".deity", text: name)) }
  expect tab.texts(css(".suitor strong")) == ["Earth", "Nerea"]
}

// Dageth has kept both of the domains that make Mortals, and nobody else has either.
fn game_with_a_lone_founder() -> Game {
  var family = Family()
  family.add_founder("Dageth", [:fire, :beasts])
  var reign = Reign("Dageth", World(family))
  reign.gather(most_force)
  Game { reign }
}

test "the omens don't run out when one founder has both of a domain's sources" {
  set_time_limit(120s)
  tab = open_game(game_with_a_lone_founder())
  while tab.count(css(".omens button")) > 0 {
    tab.click(css(".omens button:last-child"))
    tab.click(css("#marry"))
  }

  expect tab.is_visible("There are no omens left. Every domain has been born.")
  expect tab.texts(css("[role=tab]"))[1] == "Domains 36/36"
}

test "an omen that takes two marriages says so, and arranges each" {
  tab = open_game(game_with_a_lone_founder())
  tab.click("Beasts + Fire needs an heir first")
  expect tab.texts(css(".suitor strong")) == ["Earth", "Dageth"]
  for label in ["Marry them for 10", "Beasts + Fire", "Marry them for 52"] { tab.click(label) }
  expect tab.has_text(css(".narrator"), "god of Mortals.")
}
