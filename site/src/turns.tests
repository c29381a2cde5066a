// Several windows on one game. A page test's windows hear of each other's saves at once, so their
// races are in slow/real_browser.mjs.
import json
import test_tabs { css, open_tab, wait }
import ./helpers/absences { Absence, go_away }
import ./helpers/readings { force }
import ./helpers/staging { open_game, save_key, stored_game }
import ./rules/samples { rainy_game, with_force }

with test_tabs

test "two windows share one game, and don't earn twice" {
  one = open_tab("/")
  other = open_tab("/")
  wait(10s)
  one.click("Stir the void")
  other.click("Stir the void")
  expect force(one) == "42" and force(other) == "42"
}

test "a gift and its taking back stay made in both windows, and each stir and second counts once" {
  set_time_limit(120s)
  first = open_game(with_force(rainy_game(10), 0))
  windows = [first, open_tab("/")]
  playing = windows[each(0, 1)]
  for (move, held) in [("Give Rain to Nerea", 1), ("Take back Rain from Nerea", 0)] {
    for window in windows { window.click("Gifts for the House of the Sea") }
    wait(1s)
    playing.click(move)
    wait(5s)
    for window in windows {
      expect window.count(css(".offer.held")) == held
      window.reload()
      window.click("Gifts for the House of the Sea")
      expect window.count(css(".offer.held")) == held
      window.click("Done")
    }
  }

  var total = force(first).to_int() else panic("it's under a thousand")
  for window in [windows[0], windows[1], windows[1], windows[0]] {
    window.click("Stir the void")
    wait(1s)
    total += 7 + 31
    expect windows.all(it => force(it) == "{total}")
  }
}

test "when one of three windows stops, the others play on, take moves and miss no second" {
  set_time_limit(120s)
  first = open_game(with_force(rainy_game(10), 0))
  wait(500ms)
  others = [open_tab("/"), open_tab("/")]
  if each(false, true) { others[1].click("Stir the void") } else { first.click("Stir the void") }
  wait(1s)
  go_away(first, Absence.all[each(0..3)])
  for window in others.reversed() { window.click("Stir the void") }
  wait(2s)
  expect others.all(it => force(it) == "{3 * 7 + 3 * 31}" and it.count(css(".toast")) == 0)
}

test "a feast at the last moment is held from whichever window it's pressed in" {
  windows = [open_game(rainy_game(329)), open_tab("/")]
  wait(900ms)
  windows[each(0, 1)].click("Feast them for 310")
  wait(1s)
  expect windows.all(it => it.count(css(".siege, .fall")) == 0)
}

// The game never saves a space at the end, so that's lost if anything saves the game again.
test "passing the turn on saves its sign, and nothing else" {
  first = open_game(rainy_game(10))
  other = open_tab("/")
  marked = json.encode(stored_game(first)) + " "
  first.store(:local, save_key, marked)
  go_away(first, Absence.all[each(0..3)])
  wait(500ms)
  expect other.stored(:local, save_key) == marked
  expect other.stored_keys(:local).sorted() == [save_key, "{save_key}.turn"]

  // The turn has come, so the next second is saved.
  wait(1s)
  expect stored_game(other).reign.world.now == 11
}

test "both windows still take moves after the browser's storage is cleared" {
  windows = [open_game(rainy_game(10)), open_tab("/")]
  for key in windows[0].stored_keys(:local) { windows[0].store(:local, key, none) }
  for window in windows.reversed() { window.click("Stir the void") }
  expect windows.all(it => force(it) == "12")
}
