// What the foot of the gifts says of a siege.
import test_tabs { BrowserTab, css }
import ./rules/samples { with_force }
import ./staging { open_game, rainy_game, with_steward }

with test_tabs

const sky_gifts = "Gifts for the House of the Sky"

fn foot(tab: BrowserTab) -> Text { tab.texts(css(".peril")).join(" ") }

test "the foot foretells the steward's feast, or else the strike" {
  (second, force, is_on, words) = each(
    (315, 5000, true, "The steward will feast the Drowned Court in 10s"),
    (315, 5000, false, "The Drowned Court strikes in 15s"),
    (322, 0, true, "The Drowned Court strikes in 8s"),
  )
  var game = with_steward(with_force(rainy_game(second), force), :sky)
  game.switch_decree(:steward, is_on)
  tab = open_game(game)
  tab.click(sky_gifts)
  expect foot(tab) == words
}
