import test_tabs { BrowserTab, css, open_blank_tab, wait }
import ./helpers/staging { open_game, store_game }
import ./rules/economy { most_force }
import ./rules/family { Couple }
import ./rules/game { Game }
import ./rules/layout { lay_out }
import ./rules/names { invent_name }
import ./rules/samples { crowded_game, generous_game, nerea, rainy_game, reign_for }

with test_tabs

test "the tree shows everyone, with a line to each child from both of its parents" {
  tab = open_game(rainy_game(0))
  expect tab.texts(css(".deity")) == ["Earth", "Night", "Aurel", "Thalis", "Nerea"]
  expect tab.count(css(".descent")) == 3

  // Earth and Night stand at -96 and 96 in the top row, and Aurel is in the middle of the next.
  expect tab.attribute(css(".descent.house-sky"), "d")
    == "M-96 84C-96 105 0 91 0 112M96 84C96 105 0 91 0 112"
}

test "choosing a deity brings out the lines to its parents and its children, and fades the rest" {
  tab = open_game(rainy_game(0))
  expect tab.count(css(".traced, .faded")) == 0
  tab.click("Thalis")

  // Thalis, at (-40, 216), is the child of Earth and Aurel. The line from there to Nerea, at
  // (40, 300), is brought out, and the one from her other parent isn't.
  expect tab.attribute(css(".traced:not(.to-child)"), "d")
    == "M-96 84C-96 144 -40 136 -40 196M0 168C0 189 -40 175 -40 196"
  expect tab.attribute(css(".to-child"), "d") == "M-40 252C-40 273 40 259 40 280"
  expect tab.count(css(".faded")) == 2
  tab.click("Earth")
  expect tab.count(css(".to-child")) == 3 and tab.count(css(".traced")) == 4
  for name in ["Release Earth", "Release Thalis"] { tab.click(name) }
  expect tab.count(css(".traced, .faded")) == 0
}

test "faces show neglect" {
  tab = open_game(rainy_game(59))
  expect tab.count(css(".deity .content")) == 3
  wait(1s)
  expect tab.count(css(".deity .restless")) == 3
  wait(30s)
  expect tab.count(css(".deity .rebellious")) == 3 and tab.count(css(".deity .serene")) == 2
}

test "just the besiegers stand out, for as long as their siege lasts" {
  tab = open_game(rainy_game(299))
  expect tab.count(css(".blaze")) == 0
  wait(1s)
  expect tab.texts(css(".deity:has(.blaze)")) == ["Thalis", "Nerea"]
  expect tab.texts(css("[aria-description='At your gates']")) == ["Thalis", "Nerea"]
  wait(1s)
  tab.click("Feast them for 310")
  expect tab.count(css(".blaze")) == 0
}

test "a loyal child of the besiegers' house doesn't stand out" {
  tab = open_game(generous_game([(:sea, nerea, 200), (:rain, nerea, 351)], 410))
  expect tab.texts(css(".deity:has(.blaze)")) == ["Thalis"]
}

test "thirty rebels have many expressions, and none is common" {
  var game = dynasty(30)
  reign_for(edit game.reign, 90)
  tab = open_game(game)
  expressions = game.reign.world.family.members[2..].map(
    child => tab.attribute(css("[aria-label='{child.name}'] .rebellious .features"), "d")
  )
  expect expressions.all(one => expressions.count(other => other == one) <= 4)
}

fn game_of_omens(children: Int) -> Game {
  var game = Game()
  game.reign.gather(most_force)
  for number in 1..=children {
    omen = game.reign.world.family.omens().last() else panic("the world isn't whole yet")
    expect game.reign.marry(omen.couple, omen.calling, "Child {number}")
  }

  game
}

test "on a phone, a finger can choose each deity in the bottom row" {
  set_time_limit(120s)
  tab = open_game(game_of_omens(25))
  tab.resize(360, 640)
  for name in tab.texts(css(".deity")) {
    tab.tap(css(".deity", text: name))
    expect tab.texts(css(".suitor strong")).last() == name
  }
}

test "no button covers a deity, whatever the size of the family or the screen" {
  set_time_limit(120s)
  tab = open_blank_tab()
  if each(false, true) { tab.add_touch_screen() }
  store_game(tab, game_of_omens(each(8, 25, 33)))
  tab.visit("/")
  for (width, height) in [(320, 568), (390, 844), (740, 340), (1000, 600), (1280, 800)] {
    tab.resize(width, height)
    buttons = tab.bounding_boxes(css(".stage button"))
    for deity in tab.bounding_boxes(css(".figure")) {
      expect not buttons.any(button => button.overlaps(deity))
    }
  }
}

// Checks that the names which show can be read, and returns how many there are. A line of text is
// about a tenth higher than its size.
fn legible_names(tab: BrowserTab) -> Int {
  wait(1s)
  names = tab.bounding_boxes(css(".family text")).filter(name => name.height > 0.0)
  for i, name in names {
    expect name.height >= 10.5 and not names[..i].any(other => other.overlaps(name))
  }

  names.size
}

// Each child is the parent of the next, so the tree is as deep as it can be.
fn dynasty(children: Int) -> Game {
  var game = Game()
  for elder in 1..=children {
    game.reign.gather(most_force)
    calling = game.reign.world.family.members[elder].calling()
    name = invent_name(game.reign, :earth, u16(elder * 31))
    expect game.reign.marry(Couple { first: 0, second: elder }, calling, name)
  }

  game
}

test "names that don't fit a phone show only for the chosen, until it's zoomed in" {
  set_time_limit(120s)
  game = match each(0..3) {
    0 => game_of_omens(28)
    1 => crowded_game()
    else => dynasty(60)
  }

  members = game.reign.world.family.members
  tab = open_game(game)
  tab.resize(390, 844)
  if game.reign.world.family.is_whole() { tab.click("Show the family") }
  expect legible_names(tab) == 0
  for count, deity in members[members.size - 2..] {
    tab.press_in(deity.name, "enter")
    expect legible_names(tab) == count + 1
  }

  expect tab.texts(css(".callout")).sorted() == tab.texts(css(".suitor strong")).sorted()
  while tab.is_enabled("Zoom in") {
    tab.click("Zoom in")
    shown = legible_names(tab)
    expect shown == 2 or shown == members.size
  }

  expect legible_names(tab) == members.size
}

test "two chosen neighbors at the edge of a phone keep their names apart, and on the screen" {
  set_time_limit(120s)
  game = crowded_game()
  family = game.reign.world.family
  spots = lay_out(family).spots
  side = each(-1, 1)
  outermost = family.ids().sorted_by(id => (spots[id].x * side, spots[id].y))
  neighbor = outermost[1..].first_where(id => spots[id].y == spots[outermost[0]].y)
    else panic("the widest row has several deities")
  tab = open_game(game)
  tab.resize(320, 568)
  tab.click("Show the family")
  for id in [outermost[0], neighbor] { tab.press_in(family.members[id].name, "enter") }
  expect legible_names(tab) == 2
  for name in tab.bounding_boxes(css(".callout text")) {
    expect name.x >= -1.0 and name.x + name.width <= 321.0
  }
}

test "names that fit are all shown, and grow to be read" {
  set_time_limit(120s)
  (children, width, height) = each((3, 320, 568), (10, 390, 844), (28, 1000, 600), (28, 1280, 800))
  tab = open_game(game_of_omens(children))
  tab.resize(width, height)
  tab.press_in("Earth", "enter")
  expect legible_names(tab) == children + 2
}
