// The button that takes a gift back. What that does to the reign is in rules/taking_back.tests.
import json
import test_tabs { BrowserTab, css, open_tab, wait }
import ./helpers/screens { screens_for_gifts }
import ./helpers/staging { open_game, open_sea_gifts, save_key }
import ./rules/decrees { Decree }
import ./rules/game { Game }
import ./rules/samples { aurel, generous_game, nerea, penniless_game, play_until, with_decrees }

with test_tabs

const sea_gifts = "Gifts for the House of the Sea"
const give_rain = "Give Rain to Nerea"
const take_rain = "Take back Rain from Nerea"
const take_sky = "Take back Sky from Nerea"

fn announcement(tab: BrowserTab) -> Text { tab.texts(css(".gifts [role=status]")).join(" ") }

test "each held domain has one button, beside its holder" {
  tab = open_sea_gifts(generous_game([(:sky, aurel, 5), (:sea, nerea, 10)], 20))
  expect tab.count(css(".take-back")) == 1
  expect tab.attribute(css(".held + .take-back"), "aria-label") == "Take back Sea from Nerea"
  for label in ["Done", "Gifts for the House of the Sky", "Take back Sky from Aurel"] {
    tab.click(label)
  }

  expect tab.texts(css("#balance")) == ["You 42 · The Bright Host 0"]
}

test "a domain that's given again has a disabled button that says why, even after a reload" {
  tab = open_game(generous_game([(:sky, aurel, 10)], 20))
  for label in [
    "Gifts for the House of the Sky",
    "Take back Sky from Aurel",
    "Done",
    sea_gifts,
    "Give Sky to Nerea",
  ] {
    tab.click(label)
  }

  for _ in 0..2 {
    expect tab.is_disabled(take_sky)
    expect tab.texts(css(".take-back small")) == ["already taken back once"]
    expect tab.attribute(take_sky, "aria-description") == "already taken back once"
    tab.reload()
    tab.click(sea_gifts)
  }
}

test "a second window can't take it back again, even before it has heard of the first" {
  var game = generous_game([(:sky, nerea, 10)], 20)
  tab = open_sea_gifts(game)
  other = open_tab("/")
  other.click(sea_gifts)
  if each(true, false) {
    for label in [take_sky, "Give Sky to Nerea"] { other.click(label) }
  } else {
    expect game.take_back(:sky) and game.reign.give(:sky, nerea)
    tab.store(:local, save_key, json.encode(game), is_heard: false)
    tab.click(take_sky)
  }

  wait(1s)
  for window in [tab, other] {
    expect window.is_disabled(take_sky) and window.texts(css(".held .named-sigil")) == ["Sky"]
  }
}

// The almoner gave Nerea Sky, Sea and Rain at second 1.
fn alms_game(decrees: [Decree]) -> Game {
  var game = with_decrees(penniless_game(), :sea, decrees)
  play_until(edit game, 5)
  game
}

test "the almoner is switched off, and gives nothing until it's switched on again" {
  tab = open_sea_gifts(alms_game([:almoner, :steward]))
  tab.click(take_sky)
  wait(5s)
  expect tab.is_enabled("Give Sky to Nerea")
  expect tab.texts(css("#in-force")) == ["House of the Sea: Steward on"]
  for target in ["Done", css(".decrees summary"), "Almoner", sea_gifts] { tab.click(target) }
  wait(1s)
  expect tab.is_disabled(take_sky) and tab.is_enabled(take_rain)
}

test "a double click on an offer only gives, and one on its button only takes back" {
  set_time_limit(120s)
  (width, height) = each((390, 844), (1280, 800))
  tab = open_sea_gifts(generous_game([], 10))
  tab.resize(width, height)
  tab.double_click(give_rain)
  expect tab.texts(css(".held .named-sigil")) == ["Rain"] and tab.is_enabled(take_rain)
  tab.double_click(take_rain)
  expect tab.count(css(".offer.held")) == 0 and tab.is_enabled(give_rain)
}

// A phone moves a tap that just misses a button onto it.
test "a double tap gives nothing away, even at the edge that's nearest the offer" {
  tab = open_sea_gifts(generous_game([(:rain, nerea, 10)], 20))
  tab.resize(390, 844)
  row = css(".prospect:has([aria-label='{give_rain}'])")
  edge = tab.bounding_box(take_rain).x - tab.bounding_box(row).x
  for _ in 0..2 {
    tab.finger_down(row, edge + 1.0, 20.0)
    tab.finger_up()
  }

  expect tab.count(css(".offer.held")) == 0 and tab.is_enabled(give_rain)
}

test "it works by keyboard, tells a screen reader, and gives nothing at a second press" {
  key = each("enter", "space")
  tab = open_sea_gifts(generous_game([(:rain, nerea, 10)], 20))
  tab.focus("Give Sky to Thalis")
  tab.press("tab")
  expect tab.is_focused(take_rain) and announcement(tab) == ""
  for _ in 0..2 { tab.press(key) }
  expect announcement(tab) == "You took Rain back from Nerea."
    and tab.count(css(".offer.held")) == 0
  tab.press("tab")
  expect tab.is_focused(give_rain)
  for label in ["Done", sea_gifts] { tab.click(label) }
  expect announcement(tab) == ""
}

test "it fits a phone, and moves no button as the last decree goes off and warnings come back" {
  set_time_limit(120s)
  (width, height) = screens_for_gifts[each(0..4)]
  var game = with_decrees(penniless_game(), :sky, [:almoner])
  expect game.reign.give(:rain, nerea) and game.take_back(:rain) and game.reign.give(:rain, nerea)
  expect game.reign.give(:sky, nerea) and game.reign.give(:sea, nerea)
  game.switch_decree(:almoner, true)
  tab = open_sea_gifts(game)
  tab.resize(width, height)
  expect not tab.overflows_horizontally(css(".gifts, .gifts ul, .take-back"))
  holders = tab.bounding_boxes(css(".offer.held"))
  for i, button in tab.bounding_boxes(css(".take-back")) {
    expect button.y == holders[i].y and button.x > holders[i].x + holders[i].width
  }

  tab.focus(take_sky)
  others = css(".gifts button:not([aria-label='{take_sky}'])")
  places = tab.bounding_boxes(others)
  tab.tap(take_sky)
  expect tab.texts(css("#in-force")) == ["House of the Sky: all off"]
  expect tab.bounding_boxes(others) == places
}

test "how to play mentions it" {
  tab = open_tab("/")
  tab.click("How to play")
  expect tab.has_text(css(".guide"), "take back each domain once in a reign")
}
