// The fall, and the age that follows it.
import test_tabs { css, wait }
import ./helpers/staging { open_and_give_everything, open_game }
import ./rules/domains { Domain }
import ./rules/game { Game }
import ./rules/reign { Reign }
import ./rules/samples {
  aurel, generous_game, let_pass, nerea, play_until, rainy_game, rainy_world, thalis,
}
import ./rules/words { listed }

with test_tabs

test "the winning faction's leader reigns next, with just the domains that it held" {
  tab = open_and_give_everything()
  tab.click("Night + Sky")
  wait(170s)
  expect tab.is_visible("Nerea casts down Chaos")
  expect tab.texts(css("#kept li")) == ["Sea", "Rain"] and tab.texts(css("#lost li")) == ["Sky"]
  tab.click("Reign as Nerea")
  expect tab.texts(css("#age")) == ["The Second Age · You are Nerea"]
  expect tab.texts(css(".deity")) == ["Earth", "Night", "Thalis", "Nerea (you)"]
  expect tab.count(css(".vacancy")) == 2

  // The void and Night pay 1 each, Earth 2 as Rain feeds it, Sea 3 × 4, and Rain 3 × 8.
  expect tab.texts(css("#income")) == ["force · +40 a second"]
  expect tab.has_text(css(".narrator"), "You have kept 2 domains.")

  // Sky is gone from the world, but is no longer a mystery.
  tab.click("Earth + Night")
  expect tab.texts(css(".callings button"))[0] == "Sky anew"
}

test "the fall waits for an answer, through Escape, a reload and any length of time" {
  tab = open_game(rainy_game(300))
  wait(1s)
  tab.click("Open the gates")
  tab.press("escape")
  tab.press("escape")
  expect tab.is_visible("Nerea casts down Chaos")
  tab.reload()
  wait(60s)
  expect tab.texts(css(".odds")) == ["Their 49 against your 48."]
  expect tab.is_visible("They held nothing, since you gave them nothing.")
}

test "a ruler whose gift came too late isn't told that they gave nothing" {
  var world = rainy_world()
  let_pass(edit world, 500)
  tab = open_game(Game { reign: Reign("Chaos", world) })
  for label in ["Gifts for the House of the Sea", "Give Rain to Nerea", "Done"] { tab.click(label) }
  wait(30s)
  expect tab.is_visible("Thalis casts down Chaos")
  expect not tab.has_text(css(".fall"), "you gave them nothing")
}

test "nor is a ruler who took every gift back" {
  var game = generous_game([(:rain, nerea, 10)], 20)
  expect game.take_back(:rain)
  play_until(edit game, 330)
  tab = open_game(game)
  expect tab.is_visible("They held nothing.") and not tab.has_text(css(".fall"), "gave")
}

type Timing = withheld | early | late

// Thalis always brings the Drowned Court to the throne. Aurel is of another house, and a late gift
// leaves Nerea loyal.
test "the fall accounts for every gift, whoever got it and whenever" {
  is_sea_given = each(false, true)
  sky = Timing.all[each(0..3)]
  rain = Timing.all[each(0..3)]
  var world = rainy_world()
  if is_sea_given { world.give(:sea, thalis) }
  if sky == :early { world.give(:sky, aurel) }
  if rain == :early { world.give(:rain, nerea) }
  let_pass(edit world, 900)
  world.hold_feast(:sky)
  let_pass(edit world, 100)
  if sky == :late { world.give(:sky, aurel) }
  if rain == :late { world.give(:rain, nerea) }

  var kept = List<Text>(), lost = List<Domain>()
  if sky != :withheld { lost.push(:sky) }
  if is_sea_given { kept.push("Sea") }
  if rain == :early { kept.push("Rain") }
  if rain == :late { lost.push(:rain) }

  tab = open_game(Game { reign: Reign("Chaos", world) })
  wait(2s)
  tab.click("Open the gates")
  expect tab.texts(css("#kept li")) == kept
  expect tab.has_text(css(".fall"), "you gave them nothing") == world.gifts.is_empty()
  expect tab.has_text(css(".fall"), "You gave {listed(lost)} to") == not lost.is_empty()
}

test "the fall says who won, by how much, and what lives on" {
  tab = open_game(generous_game([(:rain, nerea, 0)], 249))
  expect tab.count(css(".fall")) == 0
  wait(1s)
  expect tab.texts(css(".fall > p, .fall h2, .fall h3, .fall li")) == [
    "The First Age ends",
    "Nerea casts down Chaos",
    "The Drowned Court has taken the throne. Their 47 against your 40.",
    "What they held lives on",
    "Rain",
    "Each will pay 3 times its tribute.",
    "The void takes back the rest",
    "Sky",
    "Sea",
  ]
}

test "the next age tells what was kept, where its ruler came from, and what that pays" {
  tab = open_game(generous_game([(:rain, nerea, 0)], 250))
  tab.click("Reign as Nerea")
  expect tab.texts(css("#income")) == ["force · +28 a second"]
  expect tab.texts(css(".narrator p > *")) == [
    "The void closed, and opened again.",
    "You have kept 1 domain. To keep one again, you must breed an heir to it.",
  ]
  tab.click(css(".deity", text: "Nerea (you)"))
  expect tab.texts(css("#parentage")) == ["Nerea was born in the age before this one."]
  tab.click("Domains 3/36")
  expect tab.texts(css("tr:has(.heirloom) :is(.named-sigil, .heirloom, td:last-child)"))
    == ["Rain", "Kept from the last age ×3", "24"]
}
