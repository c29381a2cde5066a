import test_tabs { css, open_tab }

test "the landscape gains a layer when its domain is born" with test_tabs {
  tab = open_tab("/")
  expect tab.count(css(".layer")) == 2 and tab.count(css("[data-domain=sky]")) == 0
  tab.click("Earth + Night")
  tab.click("Marry them for 10")
  expect tab.count(css(".layer")) == 3 and tab.count(css("[data-domain=sky]")) == 1
  expect tab.name_of(css(".landscape")) == "A landscape of Earth, Night and Sky"
}
