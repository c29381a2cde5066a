import test_tabs { css, open_tab, wait }

with test_tabs

test "force trickles in, and stirring the void adds to it" {
  tab = open_tab("/")
  expect tab.texts(css("#age")) == ["The First Age · You are Chaos"]
  expect tab.texts(css("#income")) == ["force · +3 a second"]
  wait(10s)
  expect tab.texts(css("#force")) == ["40"]
  tab.click("Stir the void")
  tab.reload()
  expect tab.texts(css("#force")) == ["41"]
}

test "two tabs share one game, and don't earn twice" {
  one = open_tab("/")
  other = open_tab("/")
  wait(10s)
  one.click("Stir the void")
  other.click("Stir the void")
  expect one.texts(css("#force")) == ["42"] and other.texts(css("#force")) == ["42"]
}
