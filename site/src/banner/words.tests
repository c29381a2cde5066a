// What the banner says, set against the feast or the fall that follows.
import random
import test_tabs { BrowserTab, css, wait }
import ../helpers/readings { caution, countdown, force, is_steward_short, would_lose }
import ../helpers/staging { open_game, stored_game }
import ../rules/domains { Domain }
import ../rules/economy { Force, most_force }
import ../rules/game { Game }
import ../rules/model { Twins }
import ../rules/reign { Reign }
import ../rules/samples {
  aurel, game_of_late_rain, generous_game, let_pass, nerea, penniless_game, play_until, reign_for,
  thalis, with_decrees, with_force,
}
import ../rules/words { listed }

with test_tabs

fn kept(tab: BrowserTab) -> List<Text> {
  expect tab.is_visible(css(".fall"))
  tab.texts(css("#kept li"))
}

// The Drowned Court has just laid siege. Nerea holds Sea and Rain, and rejoins it 90 seconds after
// she was given Rain.
fn open_siege(rain_at: Int) -> BrowserTab {
  open_game(generous_game([(:sea, nerea, 200), (:rain, nerea, rain_at)], 410))
}

test "the banner counts the gifts of a child who will rejoin before the fall" {
  tab = open_siege(335)
  expect countdown(tab) == "You fall in 30s, keeping 2 domains."
  wait(30s)
  expect kept(tab) == ["Sea", "Rain"]
}

test "the caution lasts until that child rejoins, and then the court lists her gifts" {
  tab = open_siege(335)
  expect caution(tab) == would_lose("Sea and Rain") and tab.count(css(".holdings")) == 0
  wait(14s)
  expect caution(tab) == would_lose("Sea and Rain") and tab.count(css(".holdings")) == 0
  wait(1s)
  expect caution(tab) is none and countdown(tab) == "You fall in 15s, keeping 2 domains."
  expect tab.texts(css("#faction-sea .holdings > *")) == ["Holds now", "Sea", "Rain"]
}

test "one click opens the gates, and keeps just what the besiegers hold by then" {
  is_patient = each(false, true)
  tab = open_siege(335)
  wait(if is_patient { 15s } else { 1s })
  tab.click("Open the gates")
  expect kept(tab).join(" ") == if is_patient { "Sea Rain" } else { "" }
}

test "a gift that keeps her loyal past the fall ends both the promise and the caution" {
  tab = open_siege(335)
  wait(2s)
  for label in ["Gifts for the House of the Sea", "Give Sky to Nerea", "Done"] { tab.click(label) }
  expect countdown(tab) == "You fall in 28s, keeping 0 domains." and caution(tab) is none
}

test "a child who rejoins in the second of the fall counts, and one a second later doesn't" {
  is_in_time = each(true, false)
  tab = open_siege(if is_in_time { 350 } else { 351 })
  for seconds in reverse 1..=30 {
    if is_in_time {
      expect countdown(tab) == "You fall in {seconds}s, keeping 2 domains."
      expect caution(tab) == would_lose("Sea and Rain")
    } else {
      expect countdown(tab) == "You fall in {seconds}s, keeping 0 domains." and caution(tab) is none
    }

    wait(1s)
  }

  expect kept(tab).join(" ") == if is_in_time { "Sea Rain" } else { "" }
}

test "the caution leaves out what the besiegers already hold" {
  tab = open_game(generous_game([(:sea, thalis, 0), (:rain, nerea, 100), (:sky, nerea, 230)], 310))
  expect countdown(tab) == "You fall in 30s, keeping 3 domains."
  expect caution(tab) == would_lose("Sky and Rain")
  if each(true, false) {
    wait(1s)
    tab.click("Open the gates")
    expect kept(tab) == ["Sea"]
  } else {
    wait(30s)
    expect kept(tab) == ["Sky", "Sea", "Rain"]
  }
}

test "a child who rejoins another faction before the fall counts for nothing" {
  tab = open_game(generous_game([(:sea, nerea, 200), (:sky, aurel, 250)], 320))
  for seconds in reverse 1..=30 {
    expect countdown(tab) == "You fall in {seconds}s, keeping 1 domain." and caution(tab) is none
    expect tab.is_visible(css("#faction-sky .holdings")) == (seconds <= 10)
    wait(1s)
  }

  expect kept(tab) == ["Sea"]
}

// Every faction outmatches the throne. All but the eldest child of each house had gifts between 50
// and 99 seconds ago, so some are back, some will be before the fall, and some won't.
fn game_of_late_gifts(timings: [Int]) -> Game {
  var twins = Twins()
  for _ in timings { twins.follow_omen(0) }
  var world = copy twins.game.reign.world
  family = copy world.family
  let_pass(edit world, 2000)
  for second in 0..99 {
    world.pass_second()
    for i, timing in timings {
      id = family.founder_count + i
      child = family.members[id]
      if timing != second or family.children_of(child.house())[0] == id { continue }
      for domain in child.domains {
        if world.can_give(domain, id) { world.give(domain, id) }
      }
    }
  }

  var reign = Reign("Chaos", world)
  reign.gather(most_force)
  reign.pass_second()
  Game { reign }
}

fn inheritance(take game: Game) -> List<Domain> {
  expect game.reign.is_over()
  game.begin_next_age()
  game.reign.world.throne_domains()
}

// Gives both answers to copies of the saved game, to see what the banner should say.
fn expect_true_banner(tab: BrowserTab) {
  var patient = stored_game(tab), hasty = copy patient
  :besieged(_, seconds) = patient.reign.standing else panic("a faction is at the gates")
  reign_for(edit patient.reign, seconds)
  by_waiting = inheritance(patient)
  expect countdown(tab)
    == "You fall in {seconds}s, keeping {by_waiting.size.with_noun("domain", "domains")}."

  hasty.reign.open_gates()
  by_yielding = inheritance(hasty)
  expect by_yielding.all(domain => by_waiting.has(domain))
  lost = by_waiting.filter(domain => not by_yielding.has(domain))
  expect caution(tab) == if lost.is_empty() { none } else { would_lose(listed(lost)) }
}

type Deed = marry | give(offer: Int) | feast

fn do_deed(tab: BrowserTab, deed: Deed) {
  reign = stored_game(tab).reign
  house = reign.standing.challenger() else panic("a faction is at the gates")
  match deed {
    :marry => {
      tab.click(css(".omens button:first-of-type"))
      tab.click(css("#marry"))
    }
    :give(choice) => {
      world = reign.world
      offers = world.family.children_of(house).flat_map(
        id => Domain.all
          .filter(domain => world.can_give(domain, id))
          .map(domain => "Give {domain.label} to {world.family.members[id].name}")
      )
      if offers.is_empty() { return }
      tab.click("Gifts for the {house.label}")
      tab.click(offers[choice % offers.size])
      tab.click("Done")
    }
    :feast => tab.click("Feast the {house.label}")
  }
}

// Each siege takes seconds to watch, so just sixteen are drawn.
test "the banner says what waiting and yielding would keep, as seconds pass and after any deed" {
  set_time_limit(120s)
  var draws = random.new(each(0..16))
  var deeds: List<Deed> = [:marry, :give(draws.below(36)), :feast]
  draws.shuffle(edit deeds)
  tab = open_game(game_of_late_gifts(List.filled_by(12, _ => draws.below(50))))
  for deed in deeds {
    expect_true_banner(tab)
    wait(3s)
    expect_true_banner(tab)
    do_deed(tab, deed)
  }

  while not tab.is_visible(css(".fall")) {
    expect_true_banner(tab)
    wait(1s)
  }
}

fn will_feast(seconds: Int, kept: Str) -> Text {
  "The steward will feast them in {seconds}s. Opening the gates now would keep {kept}."
}

fn switch_steward(tab: BrowserTab) {
  for target in [css(".decrees summary"), "Steward", css(".decrees summary")] { tab.click(target) }
}

test "the banner counts down to the steward's feast, and to the fall as soon as it's switched off" {
  var game = with_decrees(penniless_game(), :sky, [:steward])
  play_until(edit game, 300)
  tab = open_game(game)
  expect countdown(tab) == will_feast(25, "0 domains")
  switch_steward(tab)
  expect countdown(tab) == "You fall in 30s, keeping 0 domains." and not is_steward_short(tab)
  switch_steward(tab)
  for seconds in reverse 1..=25 {
    expect countdown(tab) == will_feast(seconds, "0 domains") and not is_steward_short(tab)
    wait(1s)
  }

  expect tab.count(css(".siege")) == 0 and force(tab) == "9,765"
  wait(235s)
  expect tab.is_visible("The Bright Host is at your gates")
  expect countdown(tab) == "You fall in 30s, keeping 0 domains." and not is_steward_short(tab)
}

test "the steward's banner has no caution, and counts just what opening the gates would keep" {
  game = generous_game([(:sea, thalis, 0), (:rain, nerea, 100), (:sky, nerea, 230)], 310)
  tab = open_game(with_decrees(game, :sky, [:steward]))
  expect countdown(tab) == will_feast(25, "1 domain") and caution(tab) is none
  wait(10s)
  expect countdown(tab) == will_feast(15, "3 domains")
  tab.click("Open the gates")
  expect kept(tab) == ["Sky", "Sea", "Rain"]
}

fn open_poor_siege(purse: Force) -> BrowserTab {
  var game = game_of_late_rain(351)
  play_until(edit game, 433)
  open_game(with_force(game, purse))
}

test "a steward that has to save up feasts in the second that the banner names" {
  tab = open_poor_siege(92)
  for seconds in reverse 1..=6 {
    expect countdown(tab) == will_feast(seconds, "0 domains") and not is_steward_short(tab)
    wait(1s)
  }

  expect tab.is_visible("The Bright Host is at your gates") and force(tab) == "0"
}

test "the banner says when the steward can't pay in time, until a last stir of the void pays" {
  tab = open_poor_siege(91)
  for seconds in reverse 1..=7 {
    expect countdown(tab) == "You fall in {seconds}s, keeping 0 domains." and is_steward_short(tab)
    if seconds > 1 { wait(1s) }
  }

  is_stirred = each(false, true)
  if is_stirred {
    tab.click("Stir the void")
    expect countdown(tab) == will_feast(1, "0 domains") and not is_steward_short(tab)
  }

  wait(1s)
  expect tab.is_visible(css(".fall")) == not is_stirred
}
