// Which presses the banner's two buttons take.
import test_tabs { BrowserTab, css, wait }
import ../helpers/readings { force }
import ../helpers/staging { open_game }
import ../rules/game { Game }
import ../rules/reign { Reign }
import ../rules/samples {
  generous_game, let_pass, nerea, rainy_game, rainy_world, with_decrees, with_force,
}

with test_tabs

const feast = ".answers button:first-child"
const gates = ".answers button:last-child"

fn is_at_the_gates(tab: BrowserTab, faction: Str) -> Bool {
  tab.texts(css(".siege strong")) == ["The {faction} is at your gates"]
}

type Means = mouse | finger | enter | space

fn press(tab: BrowserTab, button: Str, means: Means) {
  match means {
    :mouse => tab.click(css(button))
    :finger => tab.tap(css(button))
    :enter | :space => tab.press_in(css(button), means.name)
  }
}

test "a tap that's meant for the altar as a siege begins doesn't open the gates" {
  tab = open_game(rainy_game(299))
  tab.resize(412, 780)
  tab.click("Night + Sky")
  marry = tab.bounding_box(css("#marry"))
  wait(1100ms)
  tab.finger_down(css(".game"), marry.x + marry.width - 20.0, marry.y + marry.height / 2.0)
  tab.finger_up()
  expect tab.count(css(".fall")) == 0 and tab.is_focused(css(gates))
  expect is_at_the_gates(tab, "Drowned Court") and force(tab) == "9,310"

  wait(1900ms)
  tab.tap("Open the gates")
  expect tab.is_visible("They held nothing, since you gave them nothing.")
}

test "in a run of presses, the first that can pay holds the feast" {
  set_time_limit(120s)
  means = each(Means.mouse, Means.finger)
  tab = open_game(with_force(rainy_game(322), 200))
  loop {
    wait(333ms)
    can_pay = force(tab) == "324"
    press(tab, feast, means)
    if can_pay { break }
    expect is_at_the_gates(tab, "Drowned Court")
  }

  expect force(tab) == "14" and tab.count(css(".siege")) == 0
}

// At second 1,000 the Drowned Court has 189 and the Bright Host 93. The siege begins a second
// later.
fn game_of_two_threats() -> Game {
  var world = rainy_world()
  let_pass(edit world, 1000)
  with_force(Game { reign: Reign("Chaos", world) }, 5000)
}

test "a second press doesn't feast the faction that has only just taken the besiegers' place" {
  tab = open_game(game_of_two_threats())
  wait(3s)
  expect force(tab) == "5,093"
  if each(true, false) {
    tab.press_in("Feast them for 310", "enter")
    wait(200ms)
    tab.press("enter")
  } else {
    tab.double_click("Feast them for 310")
  }

  expect force(tab) == "4,783" and is_at_the_gates(tab, "Bright Host")
  wait(2s)
  tab.press("enter")
  expect force(tab) == "4,225" and tab.count(css(".siege")) == 0
}

test "a double click on the feast feasts only the faction that it named" {
  var world = rainy_world()
  let_pass(edit world, 1000)
  var reign = Reign("Chaos", world)
  reign.gather(5000)
  reign.pass_second()
  tab = open_game(Game { reign })
  wait(1s)
  tab.double_click("Feast them for 310")
  expect tab.is_visible("The Bright Host is at your gates")
  expect force(tab) == "4,762"
}

test "a siege that begins as a gift is taken back can be answered a second later" {
  tab = open_game(with_force(generous_game([(:sky, nerea, 290)], 350), 5000))
  expect tab.count(css(".siege")) == 0
  for label in ["Gifts for the House of the Sea", "Take back Sky from Nerea", "Done"] {
    tab.click(label)
  }

  expect tab.has_text(css(".siege"), "Their 59 against your 48. You fall in 30s")
  expect tab.is_disabled(css(feast)) and tab.is_disabled(css(gates))
  wait(1s)
  tab.click("Feast them for 310")
  expect tab.count(css(".siege, .fall")) == 0 and force(tab) == "4,721"
}

test "a siege isn't new after a reload, and can be answered at once" {
  tab = open_game(rainy_game(299))
  wait(29s)
  tab.reload()
  tab.click("Feast them for 310")
  expect tab.count(css(".siege, .fall")) == 0
}

type Onset = a_second_passes | a_gift | a_feast | the_stewards_feast | a_reload

// Returns just as a siege has begun or changed hands. A move is made late in its second, so the
// countdown turns long before the siege is a second old.
fn open_new_siege(onset: Onset) -> BrowserTab {
  var game = if onset == :a_gift { rainy_game(290) } else { game_of_two_threats() }
  if onset == :the_stewards_feast { game = with_decrees(game, :earth, [:steward]) }
  tab = open_game(game)
  match onset {
    :a_second_passes => wait(1s)
    :a_gift => {
      wait(900ms)
      for label in ["Gifts for the House of the Sky", "Give Sky to Aurel", "Done"] {
        tab.click(label)
      }
    }
    :a_feast => {
      wait(1900ms)
      tab.click("Feast the House of the Sea")
    }
    :the_stewards_feast => wait(26s)
    :a_reload => {
      wait(1s)
      tab.reload()
    }
  }

  expect tab.has_text(css(".siege"), "You fall in 30s") or tab.has_text(css(".siege"), "in 25s")
  tab
}

// What either button would change.
fn outcome(tab: BrowserTab) -> List<Text> { tab.texts(css(".siege strong, .answers, .fall h2")) }

test "however a siege begins, each button waits for one second, and then takes any press" {
  set_time_limit(120s)
  tab = open_new_siege(Onset.all[each(0..5)])
  button = each(feast, gates)
  means = Means.all[each(0..4)]
  before = outcome(tab)
  for pause in [0ms, 450ms, 500ms] {
    wait(pause)
    expect tab.is_disabled(css(feast)) and tab.is_disabled(css(gates))
    press(tab, button, means)
    expect outcome(tab) == before and tab.is_focused(css(button))
  }

  wait(50ms)
  expect tab.is_enabled(css(feast)) and tab.is_enabled(css(gates))
  press(tab, button, means)
  expect outcome(tab) != before and tab.is_visible(css(".fall")) == (button == gates)
}

test "a press that began in a siege's first second does nothing, however long it's held" {
  set_time_limit(120s)
  tab = open_new_siege(:a_second_passes)
  button = each(feast, gates)
  before = outcome(tab)
  tab.hover(css(button))
  tab.pointer_down()
  wait(1200ms)
  tab.pointer_up()
  expect outcome(tab) == before
  press(tab, button, each(Means.mouse, Means.enter))
  expect outcome(tab) != before
}

test "neither button moves or loses the focus as a siege changes hands, even to a price too high" {
  set_time_limit(120s)
  (width, height) = each((412, 780), (1280, 800))
  tab = open_game(with_force(game_of_two_threats(), each(5000, 310)))
  tab.resize(width, height)
  wait(2s)
  places = tab.bounding_boxes(css(".answers button"))
  press(tab, feast, :enter)
  for _ in 0..2 {
    expect is_at_the_gates(tab, "Bright Host") and tab.is_focused(css(feast))
    expect tab.bounding_boxes(css(".answers button")) == places
    wait(1s)
  }
}

test "a double click that closes the gifts can hold the feast behind them, but costs no reign" {
  button = each(feast, gates)
  tab = open_game(rainy_game(310))
  place = tab.bounding_box(css(button))
  tab.click("Gifts for the House of the Sky")
  gifts = tab.bounding_box(css(".gifts"))
  tab.point_at(css(".gifts"), place.x - gifts.x + 20.0, place.y - gifts.y + 20.0)
  tab.double_click(css(".gifts"))
  expect tab.count(css(".gifts, .fall")) == 0 and tab.is_visible(css(".siege")) == (button == gates)
}
