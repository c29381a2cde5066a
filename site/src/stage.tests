import test_tabs { css, open_tab, wait }
import ./helpers/staging { open_game }
import ./rules/economy { most_force }
import ./rules/game { Game }
import ./rules/samples { rainy_game }

with test_tabs

test "a new domain gets its verse, and a second child of it doesn't" {
  tab = open_tab("/")
  for label in ["Earth", "Night", "Marry them for 10"] { tab.click(label) }
  expect tab.has_text(css(".narrator em"), "the gap was Sky.")
  wait(8s)
  for label in ["Night", "Earth", "Marry them for 52"] { tab.click(label) }
  youngest = tab.texts(css(".deity"))[3]
  expect tab.texts(css(".narrator")) == ["Night and Earth bore {youngest}, god of Sky."]
}

test "the last domain makes the world whole, and the family steps aside" {
  var game = Game()
  game.reign.gather(most_force)
  for number in 0..33 {
    omen = game.reign.world.family.omens()[0]
    expect game.reign.marry(omen.couple, omen.calling, "Child {number}")
  }

  tab = open_game(game)
  tab.click("Song + Death")
  expect tab.count(css(".finale")) == 0
  tab.click(css("#marry"))
  expect tab.texts(css(".finale small")) == ["It took 1 age."]
  expect tab.count(css(".layer")) == 36 and tab.count(css(".deity")) == 0
  tab.click("Show the family")
  expect tab.count(css(".deity")) == 36
}

test "starting over shows Earth and Night, even if the family was hidden" {
  tab = open_game(rainy_game(10))
  for label in ["Behold the world", "How to play", "Start over", "Erase it all"] {
    tab.click(label)
  }

  expect tab.texts(css(".deity")) == ["Earth", "Night"]
}

test "starting over, in any window, leaves the stage and the altar as a newcomer finds them" {
  set_time_limit(120s)
  newcomer = open_tab("/", browser: "newcomer")
  tab = open_game(if each(true, false) { rainy_game(10) } else { Game() })
  wait(2s)
  tab.click(each("Zoom in", "Behold the world", "Earth"))
  eraser = if each(true, false) { tab } else { open_tab("/") }
  for label in ["How to play", "Start over", "Erase it all"] { eraser.click(label) }
  wait(1s)

  parts = css(".deity, .behold, .narrator, .altar")
  expect tab.texts(parts) == newcomer.texts(parts)
  expect tab.bounding_boxes(css(".figure")) == newcomer.bounding_boxes(css(".figure"))
}

test "the opening words last until the first marriage, which makes a stir worth more" {
  opening = [
    "Out of the void came Earth, Night, and a trickle of creative force.",
    "Choose Earth, then Night, and pay for their marriage.",
  ]
  tab = open_tab("/")
  expect opening.all(sentence => tab.is_visible(sentence))
  expect tab.attribute("Stir the void", "data-tip") == "Stir the void for 1 force"
  for label in ["Earth + Night", "Marry them for 10"] { tab.click(label) }
  expect not opening.any(sentence => tab.is_visible(sentence))
  expect tab.attribute("Stir the void", "data-tip") == "Stir the void for 2 force"
}
