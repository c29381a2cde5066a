import test_tabs { BrowserTab, css, wait }
import ./rules/game { Game }
import ./rules/reign { Reign }
import ./rules/samples { nerea, rainy_world, reign_for }
import ./staging { open_game }

with test_tabs

// The words that describe an offer, which have to be both in sight and told to a screen reader.
fn warning_on(tab: BrowserTab, offer: Str) -> Text? {
  id = try tab.attribute(offer, "aria-describedby")
  tab.texts(css("#{id}")).join(" ")
}

fn loses(domains: Str, faction: Str, seconds: Int) -> Text {
  "Loses {domains} if you do nothing more: you'd fall to the {faction} in {seconds.with_noun("second", "seconds")} of play."
}

// Nerea was given Sea at one second, and the gifts for her house are opened at another.
fn open_sea_gifts(given_at: Int, now: Int) -> BrowserTab {
  var reign = Reign("Chaos", rainy_world())
  reign_for(edit reign, given_at)
  expect reign.give(:sea, nerea)
  reign_for(edit reign, now - given_at)
  tab = open_game(Game { reign })
  tab.click("Gifts for the House of the Sea")
  tab
}

// Returns the domains that are kept.
fn await_fall(tab: BrowserTab, faction: Str, seconds: Int) -> List<Text> {
  wait(1s * (seconds - 1))
  expect tab.count(css(".fall")) == 0
  wait(1s)
  expect tab.has_text(css(".fall"), "The {faction} has taken the throne.")
  tab.texts(css("#kept li"))
}

test "a gift that would lose everything says so, and can be made all the same" {
  tab = open_sea_gifts(200, 355)
  expect tab.is_visible("The Drowned Court strikes in 15s")
  expect warning_on(tab, "Give Rain to Nerea") == loses("Sea and Rain", "Drowned Court", 85)
  tab.click("Give Rain to Nerea")
  expect warning_on(tab, "Give Rain to Nerea") is none
  expect await_fall(tab, "Drowned Court", 85).is_empty()
}
