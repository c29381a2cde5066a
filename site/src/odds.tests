// A revolt has to follow from displayed strengths, which no claim can reach. So these tests read
// them off the page, and set them against both the siege that it shows and the plain model.
import test_tabs { BrowserTab, css, role, wait }
import ./helpers/staging { open_and_give_everything, open_game }
import ./rules/domains { House }
import ./rules/family { Couple }
import ./rules/model { Model, Twins }

with test_tabs

test "the gates are besieged exactly while a faction's displayed strength exceeds the ruler's" {
  tab = open_and_give_everything()
  wait(120s)
  for second in 121..=169 {
    wait(1s)
    shown = tab.texts(css(".strength")).filter_map(text => text.to_int())
    is_outmatched = shown[1..].any(strength => strength > shown[0])
    expect tab.is_visible(css(".siege")) == is_outmatched and is_outmatched == (second >= 140)
  }

  expect tab.texts(css("#faction-sky .named-sigil")) == ["Sky"]
  expect tab.texts(css("#faction-sea .named-sigil")) == ["Sea", "Rain"]
  expect tab.texts(css(".odds")) == ["Their 35 against your 30."]
  expect tab.has_text(role(:timer), "You fall in 1s, keeping 2 domains.")
}

fn displayed(tab: BrowserTab, side: Str) -> Int {
  tab.texts(css("#{side} .strength")).join(" ").to_int() else panic("a side shows one strength")
}

fn expect_fair_odds(tab: BrowserTab, plain: Model) {
  throne = displayed(tab, "throne")
  expect throne == plain.throne()
  strengths = House.all.map(house => displayed(tab, "faction-{house.name}"))
  expect strengths == House.all.map(house => plain.strength(house))
  expect (tab.count(css(".siege, .fall")) == 1) == strengths.any(strength => strength > throne)

  house = plain.besiegers else return
  theirs = strengths[Int(house)]
  expect theirs > throne
  expect tab.texts(css(".challenger h2 span")) == ["The {house.faction}", "{theirs}"]
  expect tab.texts(css(".odds")) == ["Their {theirs} against your {throne}."]
  expect tab.is_visible(css(".fall")) == plain.has_fallen()
  if plain.has_fallen() { return }
  expect tab.is_visible("The {house.faction} is at your gates")
  kept = plain.kept_by_waiting().size
  expect tab.has_text(role(:timer), "You fall in {plain.seconds_left}s, keeping {kept} domain")
}

fn watch(tab: BrowserTab, edit plain: Model, seconds: Int) {
  for _ in 0..seconds {
    wait(1s)
    plain.pass_second()
    expect_fair_odds(tab, plain)
  }
}

fn breed_every_house(edit twins: Twins) {
  for _ in 0..10 {
    twins.follow_omen(0)
    for _ in 0..3 { twins.pass_second() }
  }

  // The youngest of each house then has a child who follows its calling.
  for house in House.all {
    members = copy twins.game.reign.world.family.members
    id = members.find_last_where(deity => deity.house() == house) else panic("no house is empty")
    twins.marry(Couple { first: id, second: if id == 0 { 1 } else { 0 } }, members[id].calling())
  }
}

// Endows one house and feasts its rivals, until two seconds before it lays siege.
fn favor(edit twins: Twins, house: House) {
  breed_every_house(edit twins)
  for id in twins.game.reign.world.family.children_of(house) { twins.endow(id) }
  loop {
    var soon = copy twins.model
    for _ in 0..2 { soon.pass_second() }
    if soon.besiegers == house { return }
    if soon.besiegers is some(rival) { twins.feast(rival) } else { twins.pass_second() }
  }
}

test "any faction, in any age, revolts just when its displayed strength exceeds the ruler's" {
  set_time_limit(120s)
  house = House.all[each(0..4)]
  var twins = Twins()
  for age in 0..each(0, 1, 2) {
    favor(edit twins, House.all[(Int(house) + age + 1) % 4])
    for _ in 0..2 { twins.pass_second() }
    twins.yield_the_throne()
  }

  favor(edit twins, house)
  tab = open_game(twins.game)
  var plain = copy twins.model
  watch(tab, edit plain, 1)
  expect not tab.is_visible(css(".siege"))
  watch(tab, edit plain, 31)

  next = plain.next_age()
  expect not next.held.is_empty()
  expect tab.texts(css("#kept li")) == next.held.map(domain => "{domain.label}")
  tab.click("Reign as {next.ruler}")
  expect tab.texts(css(".ruler")) == ["{next.ruler} (you)"]
  expect_fair_odds(tab, next)
}

test "each faction that takes another's place shows its own odds, and a full countdown" {
  var twins = Twins()
  breed_every_house(edit twins)
  twins.store_up_grudges(1000)
  tab = open_game(twins.game)
  var plain = copy twins.model
  for _ in House.all {
    house = plain.besiegers else panic("every faction outmatches the throne")
    expect tab.has_text(role(:timer), "You fall in 30s")
    watch(tab, edit plain, 3)
    tab.click("Feast the {house.label}")
    expect plain.feast(house)
    expect_fair_odds(tab, plain)
  }

  expect not tab.is_visible(css(".siege"))
}
