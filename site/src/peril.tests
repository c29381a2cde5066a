// What the foot of the gifts says of a siege.
import test_tabs { BoundingBox, BrowserTab, css, wait }
import ./helpers/staging { open_game, store_game }
import ./rules/domains { House }
import ./rules/samples { rainy_game, with_decrees, with_force }

with test_tabs

const sky_gifts = "Gifts for the House of the Sky"

fn foot(tab: BrowserTab) -> Text { tab.texts(css(".peril")).join(" ") }

test "the foot foretells the steward's feast, or else the strike" {
  (second, force, is_on, words) = each(
    (315, 5000, true, "The steward will feast the Drowned Court in 10s"),
    (315, 5000, false, "The Drowned Court strikes in 15s"),
    (322, 0, true, "The Drowned Court strikes in 8s"),
  )
  var game = with_decrees(with_force(rainy_game(second), force), :sky, [:steward])
  game.switch_decree(:steward, is_on)
  tab = open_game(game)
  tab.click(sky_gifts)
  expect foot(tab) == words
}

// With 5,000 force the steward waits for its time, with 0 it saves up until there's a second left,
// and a second later than that it's too late. It leaves its own house be.
test "whatever the foot foretells happens, in the second that it names" {
  set_time_limit(120s)
  (second, force) = each((318, 5000), (319, 0), (320, 0), (329, 310))
  house = each(House.sky, House.sea)
  tab = open_game(with_decrees(with_force(rainy_game(second), force), house, [:steward]))
  tab.click(sky_gifts)
  var forecasts = List<Text>()
  while tab.count(css(".siege")) == 1 {
    expect foot(tab).contains("steward") == tab.has_text(css(".siege"), "The steward will feast")
    forecasts.push(foot(tab))
    wait(1s)
  }

  event = if tab.count(css(".fall")) == 1 {
    "The Drowned Court strikes"
  } else {
    "The steward will feast the Drowned Court"
  }

  expect forecasts.reversed() == List.filled_by(forecasts.size, i => "{event} in {i + 1}s")
}

// The foot's layout changes between 704 and 705 pixels of width.
test "either sentence fits the foot, and no button moves as one replaces the other" {
  set_time_limit(120s)
  (width, height) = each((320, 568), (360, 360), (412, 780), (704, 400), (705, 400), (1280, 800))
  tab = open_game(rainy_game(315))
  tab.resize(width, height)
  tab.click(sky_gifts)
  var places = List<List<BoundingBox>>()
  for (house, word) in [(House.sea, "strikes"), (House.sky, "steward")] {
    game = with_decrees(rainy_game(315), house, [:steward])
    store_game(tab, game)
    expect foot(tab).contains(word)
    places.push(tab.bounding_boxes(css(".gifts button")))
    (words, footer) = (tab.bounding_box(css(".peril")), tab.bounding_box(css(".gifts footer")))
    expect words.y + words.height <= footer.y + footer.height + 0.5
    expect not tab.bounding_boxes(css("#balance, .gifts button")).any(it => it.overlaps(words))
  }

  expect places[0] == places[1]
}
