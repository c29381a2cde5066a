// What the siege's banner promises, set against the fall that follows.
import json
import random
import test_tabs { BrowserTab, css, role, wait }
import ./rules/domains { Domain }
import ./rules/economy { most_force }
import ./rules/game { Game }
import ./rules/model { Twins }
import ./rules/reign { Reign }
import ./rules/samples { let_pass, nerea, reign_for }
import ./staging { generous_game, open_game }

with test_tabs

fn countdown(tab: BrowserTab) -> Text { tab.texts(role(:timer)).join(" ") }

fn kept(tab: BrowserTab) -> List<Text> {
  expect tab.is_visible(css(".fall"))
  tab.texts(css("#kept li"))
}

// The Drowned Court has just laid siege. Nerea holds Sea and Rain, and rejoins it 90 seconds after
// she was given Rain.
fn open_siege(rain_at: Int) -> BrowserTab {
  open_game(generous_game([(:sea, nerea, 200), (:rain, nerea, rain_at)], 410))
}

test "the banner counts the gifts of a child who will rejoin before the fall" {
  tab = open_siege(335)
  expect countdown(tab) == "You fall in 30s, keeping 2 domains."
  wait(30s)
  expect kept(tab) == ["Sea", "Rain"]
}

// Every faction outmatches the throne. All but the eldest child of each house had gifts between 50
// and 99 seconds ago, so some are back, some will be before the fall, and some won't.
fn game_of_late_gifts(timings: [Int]) -> Game {
  var twins = Twins()
  for _ in timings { twins.follow_omen(0) }
  var world = copy twins.game.reign.world
  family = copy world.family
  let_pass(edit world, 2000)
  for second in 0..99 {
    world.pass_second()
    for i, timing in timings {
      id = family.founder_count + i
      child = family.members[id]
      if timing != second or family.children_of(child.house())[0] == id { continue }
      for domain in child.domains {
        if world.can_give(domain, id) { world.give(domain, id) }
      }
    }
  }

  var reign = Reign("Chaos", world)
  reign.gather(most_force)
  reign.pass_second()
  Game { reign }
}

fn saved_game(tab: BrowserTab) -> Game {
  json.decode<Game>(tab.stored(:local, "children-of-chaos") else panic("the game is saved"))
}

fn inheritance(take game: Game) -> List<Domain> {
  expect game.reign.is_over()
  game.begin_next_age()
  game.reign.world.throne_domains()
}

// Plays out a copy of the saved game, to see what the banner should say.
fn expect_true_banner(tab: BrowserTab) {
  var patient = saved_game(tab)
  :besieged(_, seconds) = patient.reign.standing else panic("a faction is at the gates")
  reign_for(edit patient.reign, seconds)
  by_waiting = inheritance(patient)
  expect countdown(tab)
    == "You fall in {seconds}s, keeping {by_waiting.size.with_noun("domain", "domains")}."
}

type Deed = marry | give(offer: Int) | feast

fn do_deed(tab: BrowserTab, deed: Deed) {
  reign = saved_game(tab).reign
  house = reign.standing.challenger() else panic("a faction is at the gates")
  match deed {
    :marry => {
      tab.click(css(".omens button:first-of-type"))
      tab.click(css("#marry"))
    }
    :give(choice) => {
      world = reign.world
      offers = world.family.children_of(house).flat_map(
        id => Domain.all
          .filter(domain => world.can_give(domain, id))
          .map(domain => "Give {domain.label} to {world.family.members[id].name}")
      )
      if offers.is_empty() { return }
      tab.click("Gifts for the {house.label}")
      tab.click(offers[choice % offers.size])
      tab.click("Done")
    }
    :feast => tab.click("Feast the {house.label}")
  }
}

// Each siege takes seconds to watch, so just sixteen are drawn.
test "the banner says what doing nothing more would keep, as seconds pass and after any deed" {
  set_time_limit(120s)
  var draws = random.new(each(0..16))
  var deeds: List<Deed> = [:marry, :give(draws.below(36)), :feast]
  draws.shuffle(edit deeds)
  tab = open_game(game_of_late_gifts(List.filled_by(12, _ => draws.below(50))))
  for deed in deeds {
    expect_true_banner(tab)
    wait(3s)
    expect_true_banner(tab)
    do_deed(tab, deed)
  }

  while not tab.is_visible(css(".fall")) {
    expect_true_banner(tab)
    wait(1s)
  }
}
