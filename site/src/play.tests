// Which saves the page loads, and which it sets aside.
import json
import test_tabs { BrowserTab, css, wait }
import ./staging { open_save, rainy_game }

with test_tabs

// The first release wrote this, so it has to go on loading whatever is checked in future.
const played = `{"reign":{"ruler":"Nerea","world":{"family":{"members":[`
  + `{"name":"Earth","domains":["earth"],"born_at":0},`
  + `{"name":"Night","domains":["night"],"born_at":0},`
  + `{"name":"Nerea","domains":["rain"],"born_at":0},`
  + `{"name":"Gorax","domains":["forest","earth","rain"],`
  + `"parents":{"first":0,"second":2},"born_at":5},`
  + `{"name":"Helion","domains":["sky","forest","night"],`
  + `"parents":{"first":3,"second":1},"born_at":10}],"founder_count":3},`
  + `"gifts":[{"domain":"forest","holder":3,"at":20},{"domain":"rain","holder":3,"at":30}],`
  + `"feasts":[{"house":"sky","at":110},{"house":"sky","at":210}],"now":250},`
  + `"force":14968,"standing":{"besieged":["earth",20]}},`
  + `"past":[{"ruler":"Chaos","victors":"sea","usurper":"Nerea",`
  + `"domains":["earth","night","sky","sea","rain"],"kept":["rain"]}]}`

test "a game that the first release saved goes on from where it was" {
  tab = open_save(played)
  wait(1s)
  expect tab.texts(css(".deity")) == ["Earth", "Night", "Nerea (you)", "Gorax", "Helion"]
  expect tab.texts(css("#faction-sky .news")) == ["Forms in 49s"]
  expect tab.has_text(css(".siege"), "You fall in 19s, keeping 2 domains.")
  expect tab.stored(:local, "children-of-chaos.unread") is none
}

fn has_notice(tab: BrowserTab) -> Bool {
  tab.is_visible(
    "Your saved game couldn't be read. It has been set aside, not erased, and a new game has begun."
  )
}

test "a damaged save gets a notice, which stays through play until it's dismissed" {
  tab = open_save(`{broken`)
  expect has_notice(tab) and tab.texts(css(".deity")) == ["Earth", "Night"]
  expect tab.stored(:local, "children-of-chaos.unread") == `{broken`
  wait(60s)
  for label in ["Earth", "Night", "Marry them for 10"] { tab.click(label) }
  deities = tab.texts(css(".deity"))
  expect has_notice(tab) and deities.size == 3
  tab.click("Dismiss the notice")
  wait(2s)
  expect not has_notice(tab)
  tab.reload()
  wait(2s)
  expect not has_notice(tab) and tab.texts(css(".deity")) == deities
  expect tab.stored(:local, "children-of-chaos.unread") == `{broken`
}

fn expect_set_aside(save: Str) {
  tab = open_save(save)
  wait(1s)
  expect tab.texts(css("#age")) == ["The First Age · You are Chaos"]
  expect tab.texts(css(".deity")) == ["Earth", "Night"]
  expect tab.stored(:local, "children-of-chaos.unread") == save
}

const earth = `{"name":"Earth","domains":["earth"]}`
const night = `{"name":"Night","domains":["night"]}`

// A save whose family has only these founders.
fn founded_by(founders: [Str]) -> Text {
  `{"reign":{"ruler":"Nerea","force":10,"standing":"secure","world":{"family":{"members":[`
    + founders.join(",")
    + `],"founder_count":`
    + "{founders.size}"
    + `}}}}`
}

test "a save needs nobody but Earth and Night" {
  tab = open_save(founded_by([earth, night]))
  expect tab.texts(css("#age")) == ["The First Age · You are Nerea"]
}

test "a save that doesn't begin with Earth and Night is set aside" {
  expect_set_aside(
    each(
      founded_by([]),
      founded_by([earth]),
      founded_by([night, earth]),
      founded_by([earth, `{"name":"Night","domains":["sky"]}`]),
      founded_by([`{"name":"Earth","domains":["earth","myth"]}`, night]),
      founded_by([`{"name":"Gorax","domains":["earth"]}`, night]),
    )
  )
}

test "a save with a parent who's younger than its child is set aside" {
  aurel = `"parents":{"first":0,"second":1},"born_at":`
  expect_set_aside(json.encode(rainy_game(0)).replace("{aurel}0", "{aurel}500"))
}

test "a save whose dates couldn't have happened is set aside" {
  (real, damaged) = each(
    (`["rain"],"born_at":0`, `["rain"],"born_at":1`),  // A founder arrives late.
    (`"born_at":5`, `"born_at":11`),                   // A parent is born after its child.
    (`"born_at":10`, `"born_at":251`),                 // A birth is yet to come.
    (`"at":20}`, `"at":4}`),                           // A gift is made before its holder is born.
    (`"at":20}`, `"at":31}`),                          // The gifts are out of order.
    (`"at":30}`, `"at":251}`),                         // A gift is yet to come.
    (`"at":110}`, `"at":211}`),                        // The feasts are out of order.
    (`"at":210}`, `"at":251}`),                        // A feast is yet to come.
  )
  expect_set_aside(played.replace(real, damaged))
}

test "a save with grudges two billion years old can still be drawn" {
  tab = open_save(played.replace(`"now":250`, `"now":70000000000000000`))
  wait(1s)
  expect tab.attribute(css("#faction-earth .fill"), "style")?.contains("100") == true
}

test "a save that names someone who isn't there, or has a gift that can't be given, is set aside" {
  (real, damaged) = each(
    (`"founder_count":3`, `"founder_count":99`),
    (`"first":3`, `"first":99`),
    (`"holder":3,"at":30`, `"holder":99,"at":30`),
    (`"domain":"rain"`, `"domain":"forest"`),  // It's given twice.
    (`"domain":"rain"`, `"domain":"myth"`),    // Its holder wasn't born to it.
  )
  expect_set_aside(played.replace(real, damaged))
}

test "a save whose child already has the ruler's name keeps it" {
  tab = open_save(played.replace("Helion", "Nerea"))
  wait(1s)
  expect tab.texts(css(".deity")) == ["Earth", "Night", "Nerea (you)", "Gorax", "Nerea"]
}
