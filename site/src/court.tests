import test_tabs { css, open_tab, wait }
import ./helpers/readings { force }
import ./helpers/staging { open_game }
import ./rules/samples { crowded_game, rainy_game }

with test_tabs

test "the court counts down to each faction, and then shows it growing" {
  tab = open_game(rainy_game(80))
  expect tab.texts(css(".strength")) == ["48", "0", "0", "0", "0"]
  expect tab.texts(css(".news"))[1..3]
    == ["Forms in 10s", "The House of Earth has no children yet."]
  expect tab.is_disabled("Feast the House of the Sea")
  wait(30s)
  expect tab.texts(css(".strength")) == ["48", "4", "11", "0", "0"]
  expect tab.texts(css("#faction-sea .news")) == ["2 rebels, 0 still loyal"]

  // A full bar is 57, which is a fifth more than the ruler has.
  expect tab.attribute(css("#faction-sea .fill"), "style")?.contains("19.2%") == true
  expect tab.attribute(css("#faction-sea .mark"), "style")?.contains("84.2%") == true
}

test "a feast costs what it says, once, and breaks up one faction" {
  tab = open_game(rainy_game(110))
  expect force(tab) == "3,420"
  expect tab.texts(css(".feast")) == ["Feast 310", "Feast 310"]
  tab.double_click("Feast the House of the Sea")
  expect force(tab) == "3,110"
  expect tab.texts(css(".strength")) == ["48", "4", "0", "0", "0"]
}

test "a feast at the last moment saves the throne" {
  tab = open_game(rainy_game(329))
  expect tab.is_visible("The Drowned Court is at your gates")
  tab.click("Feast the House of the Sea")
  wait(5s)
  expect tab.count(css(".siege, .fall")) == 0
}

test "a gift costs strength and tribute, buys 90 seconds, and then arms the faction" {
  tab = open_game(rainy_game(110))
  tab.click("Gifts for the House of the Sea")
  expect tab.texts(css(".who small")) == ["A rebel, of strength 5", "A rebel, of strength 6"]
  tab.double_click("Give Sea to Nerea")
  expect tab.texts(css(".who small")) == ["A rebel, of strength 5", "Loyal for 90s more"]
  expect tab.texts(css(".offer small"))
    == ["held by Nerea", "give · 4 strength", "give · 8 strength", "give · 4 strength", "holds it"]
  expect tab.texts(css("#balance")) == ["You 42 · The Drowned Court 5"]
  expect tab.is_disabled("Give Sea to Thalis")
  tab.click("Done")
  expect tab.texts(css("#income")) == ["force · +27 a second"]
  expect tab.count(css("[aria-label=Nerea] .held")) == 1 and tab.count(css(".held")) == 1
  expect tab.count(css(".holdings")) == 0
  wait(90s)
  expect tab.texts(css("#faction-sea .holdings > *")) == ["Holds now", "Sea"]
  expect tab.texts(css("#faction-sea .strength")) == ["24"]
}

test "the counsel turns to gifts with the first rebel, and to feasts with the first gift" {
  tab = open_game(rainy_game(89))
  expect tab.has_text(css("#counsel"), "Bring all 36 domains")
  wait(1s)
  expect tab.has_text(css("#counsel"), "give it gifts")
  for label in ["Gifts for the House of the Sky", "Give Sky to Aurel", "Done"] { tab.click(label) }
  expect tab.has_text(css("#counsel"), "feast its rivals")
}

test "the counsel names a decree that would help, once there are any" {
  expect not open_tab("/", browser: "newcomer").has_text(css("#counsel"), "ecree")
  tab = open_game(rainy_game(89))
  expect tab.has_text(css("#counsel"), "Under Decrees, the matchmaker can help.")
  wait(1s)
  expect tab.has_text(css("#counsel"), "Under Decrees, the almoner can help.")
  tab.click(css(".decrees summary"))
  for label in ["House of the Sea", "Almoner"] { tab.click(label) }
  expect tab.has_text(css("#counsel"), "By your decree, the almoner is helping.")
  wait(1s)
  expect tab.has_text(css("#counsel"), "Under Decrees, the steward can help.")
}

test "once the world is whole, the counsel is just to reign on" {
  tab = open_game(crowded_game())
  expect tab.texts(css("#counsel"))
    == ["There's nothing left to make. Reign for as long as they let you."]
}
