// Time away is time asleep.
import random
import test_tabs { BrowserTab, css, open_tab, wait }
import ./helpers/absences { Absence, come_back, go_away }
import ./helpers/readings { countdown, force }
import ./helpers/staging { open_game }
import ./rules/samples { rainy_game, with_force }

with test_tabs

test "a siege waits while the tab is hidden, and the sleeping gods pay a quarter" {
  tab = open_game(rainy_game(320))
  tab.hide()
  wait(400s)
  tab.show()
  wait(250ms)
  expect tab.is_visible("While the gods slept, you gathered 3,100 force.")
  expect tab.has_text(css(".siege"), "You fall in 10s")
}

test "nobody is deposed while reading how to play" {
  tab = open_game(rainy_game(320))
  tab.click("How to play")
  wait(40s)
  tab.click("Wake the gods")
  expect tab.is_visible("While the gods slept, you gathered 310 force.")
  expect tab.has_text(css(".siege"), "You fall in 10s")
}

test "a glance at how to play doesn't use up the last seconds of a siege" {
  tab = open_game(rainy_game(327))
  tab.click("How to play")
  wait(3s)
  tab.click("Wake the gods")
  expect tab.count(css(".fall")) == 0 and tab.has_text(css(".siege"), "You fall in 3s")
}

test "no absence, however short, moves a siege or a grudge, and then the game goes on" {
  absence = Absence.all[each(0..3)]
  seconds = each(1..6)
  var tab = open_game(rainy_game(308))
  wait(1s)
  court = tab.texts(css(".court, .siege"))
  go_away(tab, absence)
  wait(1s * seconds)
  come_back(edit tab, absence)
  wait(250ms)
  expect tab.texts(css(".court, .siege")) == court
  expect tab.is_visible("While the gods slept, you gathered {31 * seconds / 4} force.")
  wait(1s)
  expect tab.has_text(css(".siege"), "You fall in 20s")
}

// Back may load the page afresh, like this, or thaw it, which only slow/real_browser.mjs can try.
test "a visit to another page leaves the countdown as it was, and pays a quarter" {
  (second, away, pay) = each((328, 2s, "15"), (310, 1s, "7"), (310, 2s, "15"), (310, 3s, "23"))
  open_game(with_force(rainy_game(second), 0)).close()
  wait(away)
  tab = open_tab("/")
  expect countdown(tab) == "You fall in {330 - second}s, keeping 0 domains."
  expect force(tab) == pay
}

test "a ruler who's away for most of the last second isn't deposed as they return" {
  open_game(rainy_game(329)).close()
  wait(900ms)
  tab = open_tab("/")
  wait(500ms)
  expect countdown(tab) == "You fall in 1s, keeping 0 domains."
}

fn seconds_played(tab: BrowserTab) -> Int {
  (_, words) = countdown(tab).cut_text("You fall in ")
  30 - (words?.cut('s').0.to_int() else panic("the banner counts down"))
}

// Each siege takes seconds to watch, so just twelve are drawn. Half of the absences are very short.
test "just the seconds that were watched are played, whenever and however briefly you're away" {
  set_time_limit(120s)
  var draws = random.new(each(0..12))
  var tab = open_game(rainy_game(300))
  for _ in 0..8 {
    stay = draws.below(3500)
    absence = Absence.all[draws.below(3)]
    away = draws.below([250, 3500][draws.below(2)])
    before = seconds_played(tab)
    wait(1ms * stay)
    played = seconds_played(tab)
    expect played - before == stay / 1000

    go_away(tab, absence)
    wait(1ms * away)
    come_back(edit tab, absence)
    expect seconds_played(tab) == played
  }
}
