import test_tabs { BrowserTab, css, open_tab, role, wait }
import ./helpers/readings { force }
import ./helpers/staging { open_game }
import ./rules/samples { penniless_game, rainy_game, with_decrees }

with test_tabs

const switches = ["Matchmaker", "Almoner", "Steward"]
const no_house = "Choose an heir house"

fn in_force(tab: BrowserTab) -> Text { tab.texts(css("#in-force")).join(" ") }

fn open_decrees(tab: BrowserTab) { tab.click(css(".decrees summary")) }

test "a new game offers decrees at the third birth, and none can be on before a house is chosen" {
  tab = open_tab("/")
  for _ in 0..3 {
    wait(20s)
    expect tab.count(css(".decrees")) == 0
    for label in [css(".omens button:first-child"), css("#marry")] { tab.click(label) }
  }

  expect in_force(tab) == no_house
  open_decrees(tab)
  expect switches.all(name => tab.is_disabled(name) and not tab.is_checked(name))
  tab.click("House of the Sea")
  expect switches.all(name => tab.is_enabled(name) and not tab.is_checked(name))
  expect in_force(tab) == "House of the Sea: all off"
}

test "the choices are free, show while closed, and last through a reload until starting over" {
  tab = open_game(rainy_game(0))
  open_decrees(tab)
  for label in [
    "House of the Sea", "Steward", "Almoner", "Matchmaker", "Almoner", "House of Night",
  ] {
    tab.click(label)
  }

  tab.reload()
  expect in_force(tab) == "House of Night: Matchmaker, Steward on"
  expect force(tab) == "10"
  open_decrees(tab)
  expect switches.map(name => tab.is_checked(name)) == [true, false, true]
  expect tab.texts(css(".houses [aria-pressed=true]")) == ["House of Night"]
  for label in ["How to play", "Start over", "Erase it all"] { tab.click(label) }
  wait(5s)
  expect tab.count(css(".decrees")) == 0 and tab.count(css(".deity")) == 2
}

test "the decrees can be worked by keyboard, and each explains itself to a screen reader" {
  tab = open_game(rainy_game(0))
  tab.focus(css(".decrees summary"))
  for key in "enter tab tab space tab tab tab space tab tab space".words() { tab.press(key) }
  expect in_force(tab) == "House of the Sea: Matchmaker, Steward on"
  for (name, word) in [("Matchmaker", "omen"), ("Almoner", "youngest"), ("Steward", "Feasts")] {
    id = tab.attribute(role(:switch, name), "aria-describedby") else panic("it has a description")
    expect tab.has_text(css("#{id}"), word)
  }
}

test "a finger can work them on a phone, where no control moves as they're switched" {
  width = each(320, 390)
  tab = open_game(rainy_game(0))
  tab.resize(width, 844)
  tab.tap(css(".decrees summary"))
  tab.scroll_by(css(".decrees summary"), 0.0, 400.0)
  controls = css(".decrees button, .decrees input")
  places = tab.bounding_boxes(controls)
  for label in ["House of the Sea", "Matchmaker", "Almoner", "Steward"] { tab.tap(label) }
  expect in_force(tab) == "House of the Sea: Matchmaker, Almoner, Steward on"
  expect tab.bounding_boxes(controls) == places and not tab.overflows_horizontally(css("html"))
}

test "a couple and its calling stay chosen while the matchmaker marries others" {
  tab = open_game(with_decrees(penniless_game(), :sea, [:matchmaker]))
  tab.click("Night + Sea")
  wait(12s)
  expect tab.has_text(css(".narrator"), "god of Islands.") and force(tab) == "21"
  expect tab.texts(css(".suitor strong")) == ["Night", "Thalis"]
  expect tab.texts(css(".callings [aria-pressed=true]")) == ["Night + Sea = ?"]
}

test "without the matchmaker, a marriage in another window still lets the couple go" {
  tab = open_game(rainy_game(50))
  other = open_tab("/")
  for window in [tab, other] { window.click("Night + Sea") }
  other.click(css("#marry"))
  expect tab.count(css(".vacancy")) == 2
}

test "after an hour's sleep the matchmaker makes up nothing, and marries once a second" {
  tab = open_game(with_decrees(penniless_game(), :sea, [:matchmaker]))
  tab.hide()
  wait(1h)
  tab.show()
  wait(250ms)
  expect force(tab) == "27,900" and tab.count(css(".deity")) == 5
  for i, calling in ["Islands", "Stars", "Mountains", "Rivers", "Sun", "Moon", "Tides"] {
    wait(1s)
    expect tab.has_text(css(".narrator"), "god of {calling}.") and tab.count(css(".deity")) == 6 + i
  }

  wait(1s)
  expect tab.count(css(".deity")) == 12
}

test "a reign runs itself, in one window or two, and its fall waits for an answer" {
  set_time_limit(480s)
  tab = open_game(with_decrees(penniless_game(), :sky, [:matchmaker, :almoner, :steward]))
  if each(false, true) { _ = open_tab("/") }
  wait(304s)
  tab.click("Story")
  deeds = tab.texts(css(".story span")).reversed()
  expect deeds.filter_map(deed => deed.cut_text("god of ").1)[3..].join(" ")
    == "Stars. Sun. Clouds. Dawn. Rainbow. Mountains."
  expect deeds.filter(deed => deed.starts_with("You feasted"))
    == ["You feasted the House of the Sky.", "You feasted the House of the Sea."]
  expect deeds.count(deed => deed.starts_with("You gave")) == 8 and tab.count(css(".fall")) == 0
  wait(1s)
  expect tab.texts(css("#kept li")).join(" ") == "Sky Sea Stars Rain Sun Clouds Dawn Rainbow"
  wait(60s)
  tab.click(css(".fall button"))
  expect tab.has_text(css("#age"), "The Second Age")
  expect in_force(tab) == "House of the Sky: Matchmaker, Almoner, Steward on"
}

test "how to play explains the decrees, which sleep while it's read" {
  tab = open_game(with_decrees(penniless_game(), :sea, [:matchmaker, :almoner]))
  tab.click("How to play")
  expect tab.has_text(css(".guide"), "choose an heir house")
  wait(100s)
  tab.click("Wake the gods")
  expect force(tab) == "775"
  expect tab.count(css(".deity")) == 5 and tab.count(css(".held")) == 0
}
