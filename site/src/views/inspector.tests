import test_tabs { css }
import ../testing/driving { click_map, open_with, saved_spots }
import ../testing/plans { at, rising_plan, small_plan }
import ../testing/reading { listed_tags, selected_title }

with test_tabs

test "a cocoa tree shows its shade this year, and charts every year against its target" {
  tab = open_with(small_plan())
  click_map(tab, at(50, 50))
  expect selected_title(tab) == ["Cocoa C1"]
  expect tab.texts(css(".inspector p")) == ["On target: 35%, from 56% before removals"]

  // Years 1, 7 and 10 have 54%, 43% and 20%, which are drawn down from 100.
  expect tab.attribute(css(`.inspector .in_range[cx="7"]`), "cy") == "46"
  expect tab.attribute(css(`.inspector .too_much[cx="91"]`), "cy") == "57"
  expect tab.attribute(css(`.inspector .in_range[cx="133"]`), "cy") == "80"
  expect tab.count(css(`.inspector rect[y="60"][height="20"]`)) == 15

  click_map(tab, at(230, 150))
  expect tab.texts(css(".inspector :is(h3, p)")) == ["Cocoa C4", "Too little shade: 0%"]
}

test "a shade tree says why it stays, and when it goes" {
  tab = open_with(small_plan())
  click_map(tab, at(60, 50))
  expect tab.has_text(css(".inspector"), "no cocoa under it has too much")
  tab.type("Year", "8")
  expect tab.has_text(css(".inspector"), "too little shade without it")
  tab.click("See its removal in year 10")
  expect tab.has_text(css(".inspector"), "It goes this year.")
  tab.type("Year", "11")
  expect tab.has_text(css(".inspector"), "It has gone") and tab.count(css("#map .stump")) == 2
  click_map(tab, at(50, 90))
  expect tab.has_text(css(".inspector"), "It's a timber tree")
}

test "a tree that's held back only for a later year names the first such year" {
  var plan = rising_plan()
  tab = open_with(plan)
  tab.type("Year", "1")
  click_map(tab, at(40, 50))
  expect tab.texts(css(".inspector :is(h3, p, .link)")) == [
    "Banana B1",
    "It stays this year, since it's needed in year 3. Without it, some cocoa would have too little shade then.",
    "See its removal in year 6",
  ]
  tab.type("Year", "3")
  expect tab.has_text(css(".inspector"), "no cocoa under it has too much")

  // Now it's needed this year as well.
  plan.targets.seedling.minimum = 35
  other = open_with(plan)
  other.type("Year", "1")
  click_map(other, at(40, 50))
  expect other.has_text(css(".inspector"), "too little shade without it")
}

test "the grower turns down a proposed removal, and then erases the tree" {
  tab = open_with(small_plan())
  tab.click("B1")
  expect tab.has_text(css(".inspector"), "4 m east, 5 m south")
  tab.click("Keep this tree")
  expect listed_tags(tab) == ["B2"] and tab.has_text(css(".inspector"), "marked to keep")
  tab.click("Erase this plant")
  tab.click("Erase anyway")
  expect saved_spots(tab, :banana) == [at(60, 50), at(210, 50)]
  expect tab.count(css(".inspector")) == 0
}
