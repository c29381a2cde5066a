// Which saves the page loads, and which it sets aside.
import json
import test_tabs { BrowserTab, css, open_blank_tab, open_tab, wait }
import ./helpers/readings { force }
import ./helpers/staging { open_save, save_key, set_aside_key }
import ./rules/game { Game }
import ./rules/samples { rainy_game }

with test_tabs

// The first release wrote this, so it has to go on loading whatever is checked in future.
const played = `{"reign":{"ruler":"Nerea","world":{"family":{"members":[`
  + `{"name":"Earth","domains":["earth"],"born_at":0},`
  + `{"name":"Night","domains":["night"],"born_at":0},`
  + `{"name":"Nerea","domains":["rain"],"born_at":0},`
  + `{"name":"Gorax","domains":["forest","earth","rain"],`
  + `"parents":{"first":0,"second":2},"born_at":5},`
  + `{"name":"Helion","domains":["sky","forest","night"],`
  + `"parents":{"first":3,"second":1},"born_at":10}],"founder_count":3},`
  + `"gifts":[{"domain":"forest","holder":3,"at":20},{"domain":"rain","holder":3,"at":30}],`
  + `"feasts":[{"house":"sky","at":110},{"house":"sky","at":210}],"now":250},`
  + `"force":14968,"standing":{"besieged":["earth",20]}},`
  + `"past":[{"ruler":"Chaos","victors":"sea","usurper":"Nerea",`
  + `"domains":["earth","night","sky","sea","rain"],"kept":["rain"]}]}`

test "a game that the first release saved goes on from where it was" {
  tab = open_save(played)
  wait(1s)
  expect tab.texts(css(".deity")) == ["Earth", "Night", "Nerea (you)", "Gorax", "Helion"]
  expect tab.texts(css("#faction-sky .news")) == ["Forms in 49s"]
  expect tab.has_text(css(".siege"), "You fall in 19s, keeping 2 domains.")
  expect tab.stored(:local, set_aside_key) is none
}

// This was saved as the second age began, by a release that had no decrees.
const before_decrees = `{"reign":{"ruler":"Nerea","world":{"family":{"members":[`
  + `{"name":"Earth","domains":["earth"],"born_at":0},`
  + `{"name":"Night","domains":["night"],"born_at":0},`
  + `{"name":"Nerea","domains":["rain"],"born_at":0}],"founder_count":3},`
  + `"gifts":[],"feasts":[],"now":0},"force":10,"standing":"secure"},`
  + `"past":[{"ruler":"Chaos","victors":"sea","usurper":"Nerea",`
  + `"domains":["earth","night","sky","sea","rain"],"kept":["rain"]}]}`

test "an old save in its second age offers the decrees all off, and plays on as it did" {
  tab = open_save(before_decrees)
  wait(10s)
  tab.click(css(".decrees summary"))
  expect tab.texts(css("#in-force")) == ["Choose an heir house"]
  expect not ["Matchmaker", "Almoner", "Steward"].any(name => tab.is_checked(name))
  expect force(tab) == "290" and tab.count(css(".deity")) == 3
}

// This was saved by a release that had no "Take back". Nerea was given Rain at second 10, and it's
// second 20.
const before_taking_back = `{"reign":{"ruler":"Chaos","world":{"family":{"members":[`
  + `{"name":"Earth","domains":["earth"],"born_at":0},`
  + `{"name":"Night","domains":["night"],"born_at":0},`
  + `{"name":"Aurel","domains":["sky","earth","night"],`
  + `"parents":{"first":0,"second":1},"born_at":0},`
  + `{"name":"Thalis","domains":["sea","earth","sky"],`
  + `"parents":{"first":0,"second":2},"born_at":0},`
  + `{"name":"Nerea","domains":["rain","sky","sea"],`
  + `"parents":{"first":2,"second":3},"born_at":0}],"founder_count":2},`
  + `"gifts":[{"domain":"rain","holder":4,"at":10}],"feasts":[],"now":20},`
  + `"force":580,"standing":"secure"},"past":[]}`

// The ruler's force, income and strength.
fn shown_fortunes(tab: BrowserTab) -> List<Text> {
  tab.texts(css("#force, #income, #throne .strength"))
}

test "a gift in an old save can be taken back, and the story has both deeds" {
  tab = open_save(before_taking_back)
  expect shown_fortunes(tab) == ["580", "force · +27 a second", "40"]
  tab.click("Gifts for the House of the Sea")
  expect tab.texts(css(".who small")) == ["Loyal for 70s more", "Loyal for 80s more"]
  tab.click("Take back Rain from Nerea")
  expect shown_fortunes(tab) == ["580", "force · +31 a second", "48"]
  expect tab.texts(css(".who small")) == ["Loyal for 70s more", "Loyal for 70s more"]
  expect tab.is_enabled("Give Rain to Nerea") and tab.count(css(".take-back")) == 0
  for label in ["Done", "Story"] { tab.click(label) }
  expect tab.texts(css(".story span"))[..2]
    == ["You took Rain back from Nerea.", "You gave Rain to Nerea."]
}

fn shows_notice(tab: BrowserTab) -> Bool {
  tab.is_visible(
    "Your saved game couldn't be read. It has been set aside, not erased, and a new game has begun."
  )
}

test "a damaged save gets a notice, which stays through play until it's dismissed" {
  save = each(`{broken`, "rubble")
  tab = open_save(save)
  for pause in [1s, 59s] {
    expect shows_notice(tab) and tab.texts(css(".deity")) == ["Earth", "Night"]
    expect tab.stored(:local, set_aside_key) == save
    wait(pause)
  }

  for label in ["Earth", "Night", "Marry them for 10"] { tab.click(label) }
  deities = tab.texts(css(".deity"))
  expect shows_notice(tab) and deities.size == 3
  tab.click("Dismiss the notice")
  wait(2s)
  expect not shows_notice(tab)
  tab.reload()
  wait(2s)
  expect not shows_notice(tab) and tab.texts(css(".deity")) == deities
  expect tab.stored(:local, set_aside_key) == save
}

type Sequel = plays_on | stirs | hides | reads | starts_over | reloads

test "the notice shows just when a save is set aside, however the page comes upon it" {
  set_time_limit(120s)
  save = each(played, "rubble", "")
  sequel = Sequel.all[each(0..6)]
  tab = open_tab("/")
  wait(1s)
  expect not shows_notice(tab)
  if sequel is :reads | :starts_over { tab.click("How to play") }
  if sequel == :hides { tab.hide() }
  tab.store(:local, save_key, save, is_heard: each(true, false))
  match sequel {
    :plays_on => {}
    :stirs => tab.click("Stir the void")
    :hides => tab.show()
    :reads => tab.click("Wake the gods")
    :starts_over => for label in ["Start over", "Erase it all"] { tab.click(label) }
    :reloads => tab.reload()
  }

  wait(2s)
  is_set_aside = tab.stored(:local, set_aside_key) == save
  expect is_set_aside == (save != played) and shows_notice(tab) == is_set_aside

  // Even one that was never dismissed doesn't come back.
  tab.reload()
  wait(2s)
  expect not shows_notice(tab)
}

test "a second damaged save gets its own notice, and doesn't erase the first" {
  tab = open_save("rubble")
  tab.click("Dismiss the notice")
  tab.store(:local, save_key, "dust")
  wait(1s)
  expect shows_notice(tab)
  expect tab.stored(:local, set_aside_key) == "rubble"
  expect tab.stored(:local, "{set_aside_key}.2") == "dust"
}

test "the notice stays dismissed while there's no room to move the save" {
  tab = open_blank_tab()
  tab.store(:local, save_key, "rubble")
  tab.set_storage_full(true)
  tab.visit("/")
  tab.click("Dismiss the notice")
  wait(3s)
  expect not shows_notice(tab) and tab.stored(:local, save_key) == "rubble"
  expect force(tab) == "19"
  tab.set_storage_full(false)
  wait(2s)
  expect not shows_notice(tab) and tab.stored(:local, set_aside_key) == "rubble"
}

test "of two windows, the one that sets a save aside says so" {
  one = open_tab("/")
  other = open_tab("/")
  one.store(:local, save_key, "rubble")
  wait(2s)
  expect shows_notice(one) != shows_notice(other)
}

test "the notice covers no control, on a phone or a desktop" {
  tab = open_save("rubble")
  for (width, height) in [(320, 568), (390, 844), (1280, 800)] {
    tab.resize(width, height)
    notice = tab.bounding_box(css(".notice"))
    expect notice.y >= 0.0 and not tab.overflows_horizontally(css("html"))
    for control in tab.bounding_boxes(css(".scene button, .deity, .panel button")) {
      expect not control.overlaps(notice)
    }
  }
}

fn expect_set_aside(save: Str) {
  tab = open_save(save)
  wait(1s)
  expect tab.texts(css("#age")) == ["The First Age · You are Chaos"]
  expect tab.texts(css(".deity")) == ["Earth", "Night"]
  expect tab.stored(:local, set_aside_key) == save and shows_notice(tab)
}

const saved_earth = `{"name":"Earth","domains":["earth"]}`
const saved_night = `{"name":"Night","domains":["night"]}`

// A save whose family has only these founders.
fn founded_by(founders: [Str]) -> Text {
  `{"reign":{"ruler":"Nerea","force":10,"standing":"secure","world":{"family":{"members":[`
    + founders.join(",")
    + `],"founder_count":`
    + "{founders.size}"
    + `}}}}`
}

test "a save needs nobody but Earth and Night" {
  tab = open_save(founded_by([saved_earth, saved_night]))
  expect tab.texts(css("#age")) == ["The First Age · You are Nerea"]
}

test "a save that doesn't begin with Earth and Night is set aside" {
  expect_set_aside(
    each(
      founded_by([]),
      founded_by([saved_earth]),
      founded_by([saved_night, saved_earth]),
      founded_by([saved_earth, `{"name":"Night","domains":["sky"]}`]),
      founded_by([`{"name":"Earth","domains":["earth","myth"]}`, saved_night]),
      founded_by([`{"name":"Gorax","domains":["earth"]}`, saved_night]),
    )
  )
}

test "a save with a parent who's younger than its child is set aside" {
  aurel = `"parents":{"first":0,"second":1},"born_at":`
  expect_set_aside(json.encode(rainy_game(0)).replace("{aurel}0", "{aurel}500"))
}

test "a save whose dates couldn't have happened is set aside" {
  (real, damaged) = each(
    (`["rain"],"born_at":0`, `["rain"],"born_at":1`),  // A founder arrives late.
    (`"born_at":5`, `"born_at":11`),                   // A parent is born after its child.
    (`"born_at":10`, `"born_at":251`),                 // A birth is yet to come.
    (`"at":20}`, `"at":4}`),                           // A gift is made before its holder is born.
    (`"at":20}`, `"at":31}`),                          // The gifts are out of order.
    (`"at":30}`, `"at":251}`),                         // A gift is yet to come.
    (`"at":110}`, `"at":211}`),                        // The feasts are out of order.
    (`"at":210}`, `"at":251}`),                        // A feast is yet to come.
  )
  expect_set_aside(played.replace(real, damaged))
}

test "a save with grudges two billion years old can still be drawn" {
  tab = open_save(played.replace(`"now":250`, `"now":70000000000000000`))
  wait(1s)
  expect tab.attribute(css("#faction-earth .fill"), "style")?.contains("100") == true
}

test "a save that names someone who isn't there, or has a gift that can't be given, is set aside" {
  (real, damaged) = each(
    (`"founder_count":3`, `"founder_count":99`),
    (`"first":3`, `"first":99`),
    (`"holder":3,"at":30`, `"holder":99,"at":30`),
    (`"domain":"rain"`, `"domain":"forest"`),  // It's given twice.
    (`"domain":"rain"`, `"domain":"myth"`),    // Its holder wasn't born to it.
  )
  expect_set_aside(played.replace(real, damaged))
}

test "a save whose child already has the ruler's name keeps it" {
  tab = open_save(played.replace("Helion", "Nerea"))
  wait(1s)
  expect tab.texts(css(".deity")) == ["Earth", "Night", "Nerea (you)", "Gorax", "Nerea"]
}

// The same game, if Helion had been given Sky and Forest, and both had been taken back.
const retracted = played.replace(
  `"feasts":`,
  `"retractions":[`
    + `{"gift":{"domain":"sky","holder":4,"at":11},"at":13,"place":0,"gifts_made":2},`
    + `{"gift":{"domain":"forest","holder":4,"at":12},"at":14,"place":0,"gifts_made":2}],"feasts":`,
)

test "a save whose gifts couldn't have been taken back as it says is set aside" {
  expect json.try_decode<Game>(retracted) is not none
  (real, damaged) = each(
    (`"domain":"sky"`, `"domain":"forest"`),        // It's taken back twice.
    (`"domain":"sky"`, `"domain":"myth"`),          // Its holder wasn't born to it.
    (`"holder":4,"at":11`, `"holder":99,"at":11`),  // Its holder isn't there.
    (`"at":11}`, `"at":9}`),                        // It's given before its holder is born.
    (`"at":13,`, `"at":10,`),                       // It's taken back before it's given.
    (`"at":13,`, `"at":15,`),                       // They're out of order.
    (`"at":14,`, `"at":21,`),                       // It's given again before it's taken back.
    (`"at":14,"place":0`, `"at":14,"place":3`),     // It has no place among the gifts.
    (`"gifts_made":2}]`, `"gifts_made":5}]`),       // It follows a gift that was never made.
  )
  expect_set_aside(retracted.replace(real, damaged))
}
