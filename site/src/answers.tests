// Which presses the banner's two buttons take.
import test_tabs { BrowserTab, css, wait }
import ./rules/game { Game }
import ./rules/reign { Reign }
import ./rules/samples { let_pass, rainy_world, with_force }
import ./staging { open_game, rainy_game }

with test_tabs

const feast = ".answers button:first-child"
const gates = ".answers button:last-child"

fn force(tab: BrowserTab) -> Text { tab.texts(css("#force")).join(" ") }

fn is_at_the_gates(tab: BrowserTab, faction: Str) -> Bool {
  tab.texts(css(".siege strong")) == ["The {faction} is at your gates"]
}

type Means = mouse | finger | enter | space

// Unlike `click` and `tap`, this doesn't wait for the button to be enabled.
fn press(tab: BrowserTab, button: Str, means: Means) {
  match means {
    :mouse | :finger => {
      push(tab, button, means)
      release(tab, means)
    }
    :enter | :space => tab.press_in(css(button), means.name)
  }
}

fn push(tab: BrowserTab, button: Str, means: Means) {
  (place, banner) = (tab.bounding_box(css(button)), tab.bounding_box(css(".siege")))
  (x, y) = (place.x - banner.x + 20.0, place.y - banner.y + 10.0)
  if means == :finger {
    tab.finger_down(css(".siege"), x, y)
  } else {
    tab.point_at(css(".siege"), x, y)
    tab.pointer_down()
  }
}

fn release(tab: BrowserTab, means: Means) {
  if means == :finger { tab.finger_up() } else { tab.pointer_up() }
}

test "a tap that's meant for the altar as a siege begins doesn't open the gates" {
  tab = open_game(rainy_game(299))
  tab.resize(412, 780)
  tab.click("Night + Sky")
  marry = tab.bounding_box(css("#marry"))
  wait(1100ms)
  tab.finger_down(css(".game"), marry.x + marry.width - 20.0, marry.y + marry.height / 2.0)
  tab.finger_up()
  expect tab.count(css(".fall")) == 0 and tab.is_focused(css(gates))
  expect is_at_the_gates(tab, "Drowned Court") and force(tab) == "9,310"

  wait(1900ms)
  tab.tap("Open the gates")
  expect tab.is_visible("They held nothing, since you gave them nothing.")
}

test "in a run of presses, the first that can pay holds the feast" {
  means = each(Means.mouse, Means.finger)
  tab = open_game(with_force(rainy_game(322), 200))
  loop {
    wait(333ms)
    can_pay = force(tab) == "324"
    press(tab, feast, means)
    if can_pay { break }
    expect is_at_the_gates(tab, "Drowned Court")
  }

  expect force(tab) == "14" and tab.count(css(".siege")) == 0
}

// At second 1,000 the Drowned Court has 189 and the Bright Host 93. The siege begins a second
// later.
fn game_of_two_threats() -> Game {
  var world = rainy_world()
  let_pass(edit world, 1000)
  with_force(Game { reign: Reign("Chaos", world) }, 5000)
}

test "a second press doesn't feast the faction that has only just taken the besiegers' place" {
  tab = open_game(game_of_two_threats())
  wait(3s)
  expect force(tab) == "5,093"
  if each(true, false) {
    tab.press_in("Feast them for 310", "enter")
    wait(200ms)
    tab.press("enter")
  } else {
    tab.double_click("Feast them for 310")
  }

  expect force(tab) == "4,783" and is_at_the_gates(tab, "Bright Host")
  wait(2s)
  tab.press("enter")
  expect force(tab) == "4,225" and tab.count(css(".siege")) == 0
}

test "a siege isn't new after a reload, and can be answered at once" {
  tab = open_game(rainy_game(299))
  wait(29s)
  tab.reload()
  tab.click("Feast them for 310")
  expect tab.count(css(".siege, .fall")) == 0
}
