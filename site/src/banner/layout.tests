// Where the banner is on the screen, and that its words fit and move nothing.
import test_tabs { BrowserTab, css, wait }
import ../helpers/readings { caution, is_steward_short, would_lose }
import ../helpers/screens { low_screens, screens_for_the_banner }
import ../helpers/staging { open_game, store_game }
import ../rules/domains { Domain }
import ../rules/economy { most_force }
import ../rules/family { Couple }
import ../rules/game { Game }
import ../rules/reign { Reign }
import ../rules/samples {
  earth, game_with_all_at_risk, let_pass, night, rainy_game, rainy_world, with_decrees, with_force,
}
import ../rules/words { listed }

with test_tabs

fn expect_in_sight(tab: BrowserTab, selector: Str, width: Int, height: Int) {
  for box in tab.bounding_boxes(css(selector)) {
    expect box.x >= 0.0 and box.x + box.width <= F64(width)
    expect box.y >= 0.0 and box.y + box.height <= F64(height) + 0.5
  }
}

fn expect_clear_of_the_banner(tab: BrowserTab, selector: Str) {
  banner = tab.bounding_box(css(".siege"))
  expect not tab.bounding_boxes(css(selector)).any(part => part.overlaps(banner))
}

test "the banner is in sight at the top and the bottom of the page, and the gifts can be reached" {
  set_time_limit(120s)
  tab = open_game(rainy_game(302))
  for (width, height) in low_screens {
    tab.resize(width, height)
    expect_in_sight(tab, ".siege p, .siege button", width, height)
    tab.scroll_by(css(".tidings"), 0.0, 5000.0)
    expect_in_sight(tab, ".siege p, .siege button", width, height)
    for label in ["Gifts for the House of the Sea", "Done"] { tab.click(label) }
    tab.scroll_by(css(".tidings"), 0.0, -5000.0)
  }
}

// The layout changes between 896 and 897 pixels of width, and stops shrinking at 544 of height.
test "on any screen, the whole of any banner stays in sight, and all else can be scrolled clear" {
  set_time_limit(120s)
  is_longest = each(false, true)
  width = each(360, 896, 897, 1600)
  tab = open_game(
    if is_longest {
      with_decrees(with_force(game_with_all_at_risk(), 0), :sky, [:steward])
    } else {
      rainy_game(302)
    }
  )
  expect tab.count(css("#gates-caution, .shortfall")) == if is_longest { 2 } else { 0 }
  for height in [360, 543, 545, 900] {
    tab.resize(width, height)
    for distance in [-5000.0, 60.0, 5000.0] {
      tab.scroll_by(css(".tidings"), 0.0, distance)
      expect_in_sight(tab, ".siege, .siege p, .siege button", width, height)
    }

    expect_clear_of_the_banner(tab, ".scene, .narrator, .panel")
  }
}

test "the greeting after an absence doesn't cover the longest banner on the lowest screen" {
  set_time_limit(120s)
  tab = open_game(with_decrees(with_force(game_with_all_at_risk(), 0), :sky, [:steward]))
  tab.click("How to play")
  wait(1s)
  tab.click("Wake the gods")
  wait(500ms)
  for width in [360, 897] {
    tab.resize(width, 360)
    expect not tab.bounding_box(css(".toast")).overlaps(tab.bounding_box(css(".siege")))
  }
}

test "a caution of all 34 domains fits the screen, covers no button, and moves none as it goes" {
  set_time_limit(120s)
  (width, height) = screens_for_the_banner[each(0..4)]
  tab = open_game(game_with_all_at_risk())
  tab.resize(width, height)
  expect caution(tab) == would_lose(listed(Domain.all.filter(domain => not domain.is_primordial())))
  words = tab.bounding_box(css("#gates-caution"))
  expect 0.0 <= words.x and words.x + words.width <= F64(width)
  expect 0.0 <= words.y and words.y + words.height <= F64(height)
  expect not tab.overflows_horizontally(css(".siege, #gates-caution"))

  tab.scroll_by(css("#gates-caution"), 0.0, 5000.0)
  expect_clear_of_the_banner(tab, ".scene button, .court li")

  places = tab.bounding_boxes(css(".siege button"))
  wait(2s)
  expect caution(tab) is none and tab.bounding_boxes(css(".siege button")) == places
}

// After a feast, the Bright Host takes the place of the Drowned Court, and Helion will rejoin it in
// time.
test "no button moves as a caution comes with another faction" {
  set_time_limit(120s)
  (width, height) = screens_for_the_banner[each(0..4)]
  var world = rainy_world()
  world.add_child(Couple { first: earth, second: night }, :sky, "Helion")
  let_pass(edit world, 1000)
  world.give(:sky, world.family.members.size - 1)
  let_pass(edit world, 70)
  var reign = Reign("Chaos", world)
  reign.gather(most_force)
  reign.pass_second()
  tab = open_game(Game { reign })
  tab.resize(width, height)
  expect caution(tab) is none
  places = tab.bounding_boxes(css(".siege button"))
  wait(1s)
  tab.click(css(".siege button:first-child"))
  expect caution(tab) == would_lose("Sky") and tab.bounding_boxes(css(".siege button")) == places
}

test "the steward's words fit the screen, cover no button, and move none" {
  set_time_limit(120s)
  (width, height) = screens_for_the_banner[each(0..4)]
  game = game_with_all_at_risk()
  tab = open_game(game)
  tab.resize(width, height)
  places = tab.bounding_boxes(css(".siege button"))
  for purse in [most_force, 0] {
    // The fourth feast costs 40 seconds of income, which can't be saved up in a siege.
    stewarded = with_decrees(with_force(game, purse), :sky, [:steward])
    store_game(tab, stewarded)
    expect is_steward_short(tab) == (purse == 0) and (caution(tab) is none) == (purse > 0)
    expect tab.bounding_boxes(css(".siege button")) == places
    tab.scroll_by(css(".tidings"), 0.0, 5000.0)
    banner = tab.bounding_box(css(".siege"))
    expect banner.y >= 0.0 and not tab.overflows_horizontally(css(".siege"))
    expect_clear_of_the_banner(tab, ".scene button, .court li")
  }
}
