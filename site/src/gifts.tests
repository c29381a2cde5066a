// The gifts: their offers, each offer's warning, and the foot. "Take back" is in taking_back.tests.
import test_tabs { BoundingBox, BrowserTab, becomes_true, css, open_blank_tab, wait }
import ./helpers/screens { screens_for_gifts }
import ./helpers/staging { open_game, open_sea_gifts, save_key, store_game }
import ./rules/decrees { Decree }
import ./rules/domains { House }
import ./rules/family { Couple }
import ./rules/game { Game }
import ./rules/model { Twins }
import ./rules/reign { Reign }
import ./rules/samples {
  aurel, crowded_game, earth, generous_game, let_pass, nerea, night, penniless_game, rainy_game,
  rainy_world, with_decrees, with_force,
}
import ./rules/words { listed }

with test_tabs

// The words that describe an offer, which have to be both in sight and told to a screen reader.
fn warning_on(tab: BrowserTab, offer: Str) -> Text? {
  id = try tab.attribute(offer, "aria-describedby")
  tab.texts(css("#{id}")).join(" ")
}

fn loses(domains: Str, faction: Str, seconds: Int) -> Text {
  "Loses {domains} if you do nothing more: you'd fall to the {faction} in {seconds.with_noun("second", "seconds")} of play."
}

// Returns the domains that are kept.
fn await_fall(tab: BrowserTab, faction: Str, seconds: Int) -> List<Text> {
  wait(1s * (seconds - 1))
  expect tab.count(css(".fall")) == 0
  wait(1s)
  expect tab.has_text(css(".fall"), "The {faction} has taken the throne.")
  tab.texts(css("#kept li"))
}

test "a gift that would lose everything says so, and can be made all the same" {
  tab = open_sea_gifts(generous_game([(:sea, nerea, 200)], 355))
  expect tab.is_visible("The Drowned Court strikes in 15s")
  expect warning_on(tab, "Give Rain to Nerea") == loses("Sea and Rain", "Drowned Court", 85)
  tab.click("Give Rain to Nerea")
  expect warning_on(tab, "Give Rain to Nerea") is none
  expect await_fall(tab, "Drowned Court", 85).is_empty()
}

test "a child who rejoins in the very second of the fall keeps her gifts" {
  tab = open_sea_gifts(generous_game([(:sea, nerea, 200)], 350))
  expect warning_on(tab, "Give Rain to Nerea") is none
  tab.click("Give Rain to Nerea")
  expect await_fall(tab, "Drowned Court", 90) == ["Sea", "Rain"]
}

test "a warning comes while the gifts are open, in the second that it turns true" {
  tab = open_sea_gifts(generous_game([(:sea, nerea, 200)], 350))
  wait(1s)
  expect warning_on(tab, "Give Rain to Nerea") == loses("Sea and Rain", "Drowned Court", 89)
}

test "a gift that lets another faction win names it" {
  tab = open_sea_gifts(generous_game([(:sea, nerea, 200)], 355))
  expect warning_on(tab, "Give Sky to Thalis") == loses("Sky and Sea", "Bright Host", 135)
  expect warning_on(tab, "Give Sky to Nerea") is none
  tab.click("Give Sky to Thalis")
  expect await_fall(tab, "Bright Host", 135).is_empty()
}

test "at the start, only a gift to the house that won't win has a warning" {
  tab = open_game(rainy_game(0))
  tab.click("Gifts for the House of the Sea")
  expect tab.count(css(".offer")) == 5 and tab.count(css(".gift-warning span")) == 0
  for label in ["Done", "Gifts for the House of the Sky"] { tab.click(label) }
  expect warning_on(tab, "Give Sky to Aurel") == loses("Sky", "Drowned Court", 310)
}

test "a gift that lifts a siege for long enough has no warning" {
  tab = open_sea_gifts(generous_game([(:sea, nerea, 0)], 240))
  expect tab.is_visible("The Drowned Court strikes in 30s")
  expect warning_on(tab, "Give Rain to Nerea") is none
  tab.click("Give Rain to Nerea")
  expect tab.count(css(".siege")) == 0
  expect await_fall(tab, "Drowned Court", 120) == ["Sea", "Rain"]
}

test "an offer of a domain that another child holds names that child, of whichever house" {
  tab = open_game(generous_game([(:sea, nerea, 200), (:sky, aurel, 250)], 250))
  tab.click("Gifts for the House of the Sea")
  for (offer, words) in [
    ("Give Sea to Thalis", "held by Nerea"),
    ("Give Sky to Thalis", "held by Aurel"),
    ("Give Sky to Nerea", "held by Aurel"),
    ("Give Sea to Nerea", "holds it"),
  ] {
    expect tab.texts(css("[aria-label='{offer}'] small")) == [words]
    expect tab.attribute(offer, "aria-description") == words
  }

  expect tab.attribute("Give Rain to Nerea", "aria-description") is none
}

test "a long name fits the offers that it's on, and moves no button" {
  var world = rainy_world()
  world.add_child(Couple { first: earth, second: night }, :sky, "Brannessa 2")
  tab = open_game(Game { reign: Reign("Chaos", world) })
  tab.resize(390, 844)
  tab.click("Gifts for the House of the Sky")
  buttons = css(".gifts button:not([aria-label='Take back Sky from Brannessa 2'])")
  places = tab.bounding_boxes(buttons)
  tab.click("Give Sky to Brannessa 2")
  expect tab.texts(css(".offer small")) == ["held by Brannessa 2", "holds it"]
  expect not tab.overflows_horizontally(css(".offer"))
  expect tab.bounding_boxes(buttons) == places
}

test "looking at the gifts changes nothing in the game" {
  looking = open_game(rainy_game(295))
  elsewhere = open_blank_tab(browser: "elsewhere")
  store_game(elsewhere, rainy_game(295))
  elsewhere.visit("/")
  looking.click("Gifts for the House of the Sky")
  wait(20s)
  expect looking.count(css(".gift-warning span")) == 1
  expect looking.stored(:local, save_key) == elsewhere.stored(:local, save_key)
}

fn expect_true_warnings(tab: BrowserTab, twins: Twins, house: House) {
  family = twins.game.reign.world.family
  var shown = List<Text>()
  for id in family.children_of(house) {
    child = family.members[id]
    for domain in child.domains.filter(domain => not domain.is_primordial()) {
      expected = twins.model.warning(domain, child.name)
        .map(((lost, victors, seconds)) => loses(listed(lost), victors.faction, seconds))
      expect warning_on(tab, "Give {domain.label} to {child.name}") == expected
      if expected is some(text) { shown.push(text) }
    }
  }

  expect tab.texts(css(".gift-warning span")) == shown
}

test "each offer warns of just what it would lose, as seconds pass and gifts are made" {
  set_time_limit(120s)
  house = House.all[each(0..4)]
  var twins = Twins()
  for _ in 0..12 { twins.follow_omen(0) }
  family = copy twins.game.reign.world.family
  for id in family.children_of(:sea) { twins.endow(id) }
  for _ in 0..each(20, 100) { twins.pass_second() }
  tab = open_game(twins.game)
  tab.click("Gifts for the {house.label}")
  for id in family.children_of(house) {
    expect_true_warnings(tab, twins, house)
    wait(1s)
    twins.pass_second()
    expect_true_warnings(tab, twins, house)
    child = family.members[id]
    for domain in child.domains.filter(domain => twins.game.reign.world.can_give(domain, id)) {
      tab.click("Give {domain.label} to {child.name}")
    }

    twins.endow(id)
  }

  expect_true_warnings(tab, twins, house)
}

test "no button moves as warnings come and go, even with the siege" {
  set_time_limit(120s)
  (width, height) = screens_for_gifts[each(0..4)]
  tab = open_sea_gifts(generous_game([(:sea, nerea, 200)], 339))
  tab.resize(width, height)
  tab.focus("Give Rain to Nerea")
  buttons = css(".gifts button:not([aria-label='Take back Rain from Nerea'])")
  places = tab.bounding_boxes(buttons)
  expect warning_on(tab, "Give Rain to Nerea") is none and tab.count(css(".siege-news")) == 0
  wait(16s)
  expect warning_on(tab, "Give Rain to Nerea") is not none and tab.count(css(".siege-news")) == 1
  expect tab.bounding_boxes(buttons) == places
  tab.press("enter")
  expect warning_on(tab, "Give Rain to Nerea") is none and tab.count(css(".siege-news")) == 0
  expect tab.bounding_boxes(buttons) == places
}

// The Drowned Court has been given all but Myth and Cities, and will form in one second. Giving
// either away would let the Bright Host reach the gates first.
fn game_on_a_knife_edge() -> Game {
  var world = crowded_game().reign.world
  let_pass(edit world, 25)
  for house in [House.sea, :earth, :night] { world.hold_feast(house) }
  for id in world.family.children_of(:sea) {
    for domain in copy world.family.members[id].domains {
      if domain is not :myth | :cities and world.can_give(domain, id) { world.give(domain, id) }
    }
  }

  let_pass(edit world, 89)
  Game { reign: Reign("Chaos", world) }
}

test "a warning of 33 domains fits its offer in a family of 75, and moves no button" {
  set_time_limit(120s)
  (width, height) = screens_for_gifts[each(0..4)]
  tab = open_game(game_on_a_knife_edge())
  tab.resize(width, height)
  tab.click("Gifts for the House of the Sea")
  expect tab.texts(css(".gift-warning span")).any(text => text.split(',').list().size == 32)
  expect not tab.overflows_horizontally(css(".gifts, .gifts ul"))
  offers = tab.bounding_boxes(css(".prospect:has(.gift-warning)"))
  for i, warning in tab.bounding_boxes(css(".gift-warning span")) {
    expect offers[i].y <= warning.y and warning.y + warning.height <= offers[i].y + offers[i].height
  }

  places = tab.bounding_boxes(css(".gifts button"))
  wait(1s)
  expect tab.texts(css(".gift-warning span")).all(text => text.split(',').list().size < 32)
  expect tab.bounding_boxes(css(".gifts button")) == places
}

test "while any decree is on, a warning is the same, and supposes that they do nothing either" {
  decrees = [Decree.matchmaker, :almoner, :steward].filter(_ => each(false, true))
  tab = open_game(with_decrees(penniless_game(), :sky, decrees))
  tab.click("Gifts for the House of the Sky")
  expect warning_on(tab, "Give Sky to Aurel")
    == if decrees.is_empty() {
      loses("Sky", "Drowned Court", 310)
    } else {
      "Loses Sky if you do nothing more, and your decrees do nothing more either: you'd fall to the Drowned Court in 310 seconds of play."
    }
}

test "the longer warning fits its offer, and the matchmaker's child moves no button" {
  set_time_limit(120s)
  (width, height) = screens_for_gifts[each(0..4)]
  tab = open_game(with_decrees(penniless_game(), :sky, [:matchmaker]))
  tab.resize(width, height)
  wait(12s)
  tab.click("Gifts for the House of the Sky")
  (offer, warning) =
    (tab.bounding_box(css(".prospect")), tab.bounding_box(css(".gift-warning span")))
  expect warning.y + warning.height <= offer.y + offer.height
  buttons = css("[aria-label='Give Sky to Aurel'], .gifts footer button")
  places = tab.bounding_boxes(buttons)
  expect becomes_true(30s, () => tab.count(css(".gifts li")) == 2)
  expect tab.bounding_boxes(buttons) == places
}

// What the foot of the gifts says of a siege.
fn foot(tab: BrowserTab) -> Text { tab.texts(css(".siege-news")).join(" ") }

test "the foot foretells the steward's feast, or else the strike" {
  (second, force, is_on, words) = each(
    (315, 5000, true, "The steward will feast the Drowned Court in 10s"),
    (315, 5000, false, "The Drowned Court strikes in 15s"),
    (322, 0, true, "The Drowned Court strikes in 8s"),
  )
  var game = with_decrees(with_force(rainy_game(second), force), :sky, [:steward])
  game.switch_decree(:steward, is_on)
  tab = open_game(game)
  tab.click("Gifts for the House of the Sky")
  expect foot(tab) == words
}

// With 5,000 force the steward waits for its time, with 0 it saves up until there's a second left,
// and a second later than that it's too late. It leaves its own house be.
test "whatever the foot foretells happens, in the second that it names" {
  set_time_limit(120s)
  (second, force) = each((318, 5000), (319, 0), (320, 0), (329, 310))
  house = each(House.sky, House.sea)
  tab = open_game(with_decrees(with_force(rainy_game(second), force), house, [:steward]))
  tab.click("Gifts for the House of the Sky")
  var forecasts = List<Text>()
  while tab.count(css(".siege")) == 1 {
    expect foot(tab).contains("steward") == tab.has_text(css(".siege"), "The steward will feast")
    forecasts.push(foot(tab))
    wait(1s)
  }

  event = if tab.count(css(".fall")) == 1 {
    "The Drowned Court strikes"
  } else {
    "The steward will feast the Drowned Court"
  }

  expect forecasts.reversed() == List.filled_by(forecasts.size, i => "{event} in {i + 1}s")
}

// The foot's layout changes between 704 and 705 pixels of width.
test "either sentence fits the foot, and no button moves as one replaces the other" {
  set_time_limit(120s)
  (width, height) = each((320, 568), (360, 360), (412, 780), (704, 400), (705, 400), (1280, 800))
  tab = open_game(rainy_game(315))
  tab.resize(width, height)
  tab.click("Gifts for the House of the Sky")
  var places = List<List<BoundingBox>>()
  for (house, word) in [(House.sea, "strikes"), (House.sky, "steward")] {
    game = with_decrees(rainy_game(315), house, [:steward])
    store_game(tab, game)
    expect foot(tab).contains(word)
    places.push(tab.bounding_boxes(css(".gifts button")))
    (words, footer) = (tab.bounding_box(css(".siege-news")), tab.bounding_box(css(".gifts footer")))
    expect words.y + words.height <= footer.y + footer.height + 0.5
    expect not tab.bounding_boxes(css("#balance, .gifts button")).any(it => it.overlaps(words))
  }

  expect places[0] == places[1]
}

test "a ruler who's busy with gifts is told of the siege, and the gifts close when they fall" {
  tab = open_game(rainy_game(325))
  tab.click("Gifts for the House of the Sky")
  expect tab.is_visible("The Drowned Court strikes in 5s")
  wait(5s)
  tab.click("Reign as Nerea")
  tab.click("Earth + Night")
  tab.click("Marry them for 10")
  expect tab.count(css("dialog")) == 0
}
