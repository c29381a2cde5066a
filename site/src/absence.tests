// Time away is time asleep.
import test_tabs { BrowserTab, css, open_tab, role, wait }
import ./rules/samples { with_force }
import ./staging { open_game, rainy_game }

with test_tabs

fn countdown(tab: BrowserTab) -> Text { tab.texts(role(:timer)).join(" ") }

// Back may load the page afresh, like this, or thaw it, which only slow/real_browser.mjs can try.
test "a visit to another page leaves the countdown as it was, and pays a quarter" {
  (second, away, force) = each((328, 2s, "15"), (310, 1s, "7"), (310, 2s, "15"), (310, 3s, "23"))
  open_game(with_force(rainy_game(second), 0)).close()
  wait(away)
  tab = open_tab("/")
  expect countdown(tab) == "You fall in {330 - second}s, keeping 0 domains."
  expect tab.texts(css("#force")) == [force]
}

test "a ruler who's away for most of the last second isn't deposed as they return" {
  open_game(rainy_game(329)).close()
  wait(900ms)
  tab = open_tab("/")
  wait(500ms)
  expect countdown(tab) == "You fall in 1s, keeping 0 domains."
}

type Absence = hidden | closed | reading
type Milliseconds = Int where 0 <= it <= 3500
data Visit { stay: Milliseconds, absence: Absence, away: Milliseconds }

fn seconds_played(tab: BrowserTab) -> Int {
  (_, words) = countdown(tab).cut_text("You fall in ")
  30 - (words?.cut('s').0.to_int() else panic("the banner counts down"))
}

test "just the seconds that were watched are played, whenever and however briefly you're away" (
  visits: [Visit; 4],
) {
  set_time_limit(120s)
  var tab = open_game(rainy_game(300))
  for visit in visits {
    before = seconds_played(tab)
    wait(1ms * visit.stay)
    played = seconds_played(tab)
    expect played - before == visit.stay / 1000

    match visit.absence {
      :hidden => tab.hide()
      :closed => tab.close()
      :reading => tab.click("How to play")
    }

    wait(1ms * visit.away)
    match visit.absence {
      :hidden => tab.show()
      :closed => tab = open_tab("/")
      :reading => tab.click("Wake the gods")
    }

    expect seconds_played(tab) == played
  }
}
