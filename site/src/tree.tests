import test_tabs { css, wait }
import ./staging { open_game, rainy_game }

with test_tabs

test "the tree shows everyone, with a line to each child from both of its parents" {
  tab = open_game(rainy_game(0))
  expect tab.texts(css(".deity")) == ["Earth", "Night", "Aurel", "Thalis", "Nerea"]
  expect tab.count(css(".descent")) == 3

  // Earth and Night stand at -96 and 96 in the top row, and Aurel is in the middle of the next.
  expect tab.attribute(css(".descent.house-sky"), "d")
    == "M-96 84C-96 105 0 91 0 112M96 84C96 105 0 91 0 112"
}

test "faces show neglect" {
  tab = open_game(rainy_game(59))
  expect tab.count(css(".deity .content")) == 3
  wait(1s)
  expect tab.count(css(".deity .restless")) == 3
  wait(30s)
  expect tab.count(css(".deity .rebellious")) == 3 and tab.count(css(".deity .serene")) == 2
}
