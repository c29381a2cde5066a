// Where the siege's banner is on the screen.
import test_tabs { BrowserTab, css, wait }
import ./helpers/screens { low_screens }
import ./helpers/staging { open_game }
import ./rules/samples { game_with_all_at_risk, rainy_game, with_decrees, with_force }

with test_tabs

fn expect_in_sight(tab: BrowserTab, selector: Str, width: Int, height: Int) {
  for box in tab.bounding_boxes(css(selector)) {
    expect box.x >= 0.0 and box.x + box.width <= F64(width)
    expect box.y >= 0.0 and box.y + box.height <= F64(height) + 0.5
  }
}

test "the banner is in sight at the top and the bottom of the page, and the gifts can be reached" {
  set_time_limit(120s)
  tab = open_game(rainy_game(302))
  for (width, height) in low_screens {
    tab.resize(width, height)
    expect_in_sight(tab, ".siege p, .siege button", width, height)
    tab.scroll_by(css(".tidings"), 0.0, 5000.0)
    expect_in_sight(tab, ".siege p, .siege button", width, height)
    for label in ["Gifts for the House of the Sea", "Done"] { tab.click(label) }
    tab.scroll_by(css(".tidings"), 0.0, -5000.0)
  }
}

// The layout changes between 896 and 897 pixels of width, and stops shrinking at 544 of height.
test "on any screen, the whole of any banner stays in sight, and all else can be scrolled clear" {
  set_time_limit(120s)
  is_longest = each(false, true)
  width = each(360, 896, 897, 1600)
  tab = open_game(
    if is_longest {
      with_decrees(with_force(game_with_all_at_risk(), 0), :sky, [:steward])
    } else {
      rainy_game(302)
    }
  )
  expect tab.count(css("#gates-caution, .shortfall")) == if is_longest { 2 } else { 0 }
  for height in [360, 543, 545, 900] {
    tab.resize(width, height)
    for distance in [-5000.0, 60.0, 5000.0] {
      tab.scroll_by(css(".tidings"), 0.0, distance)
      expect_in_sight(tab, ".siege, .siege p, .siege button", width, height)
    }

    banner = tab.bounding_box(css(".siege"))
    for part in tab.bounding_boxes(css(".scene, .narrator, .panel")) {
      expect not part.overlaps(banner)
    }
  }
}

test "the greeting after an absence doesn't cover the longest banner on the lowest screen" {
  set_time_limit(120s)
  tab = open_game(with_decrees(with_force(game_with_all_at_risk(), 0), :sky, [:steward]))
  tab.click("How to play")
  wait(1s)
  tab.click("Wake the gods")
  wait(500ms)
  for width in [360, 897] {
    tab.resize(width, 360)
    expect not tab.bounding_box(css(".toast")).overlaps(tab.bounding_box(css(".siege")))
  }
}
