// Where the siege's banner is on the screen.
import test_tabs { BrowserTab, css }
import ./staging { open_game, rainy_game }

with test_tabs

const screens = [
  (915, 412), (932, 430), (911, 433), (1024, 500), (844, 390), (360, 360), (1280, 800),
]

fn expect_in_sight(tab: BrowserTab, selector: Str, width: Int, height: Int) {
  for box in tab.bounding_boxes(css(selector)) {
    expect box.x >= 0.0 and box.x + box.width <= F64(width)
    expect box.y >= 0.0 and box.y + box.height <= F64(height) + 0.5
  }
}

test "the banner is in sight at the top and the bottom of the page, and the gifts can be reached" {
  set_time_limit(120s)
  tab = open_game(rainy_game(302))
  for (width, height) in screens {
    tab.resize(width, height)
    expect_in_sight(tab, ".siege p, .siege button", width, height)
    tab.scroll_by(css(".tidings"), 0.0, 5000.0)
    expect_in_sight(tab, ".siege p, .siege button", width, height)
    for label in ["Gifts for the House of the Sea", "Done"] { tab.click(label) }
    tab.scroll_by(css(".tidings"), 0.0, -5000.0)
  }
}
