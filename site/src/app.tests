import test_tabs { css, open_tab, wait }

with test_tabs

test "the slider spreads the crowns" {
  tab = open_tab("/")

  // A mahogany takes 12 years to reach 15 m, and its outline is drawn 10 m wide.
  tab.type("Year", "4")
  expect tab.count(css(`.crown.mahogany[transform="scale(0.5)"]`)) == 3
  tab.type("Year", "20")
  expect tab.count(css(`.crown.mahogany[transform="scale(1.5)"]`)) == 3
}

test "Play runs to the last year, starts over from there, and gives way to the slider" {
  tab = open_tab("/")
  tab.click("Play the years")
  wait(20s)
  expect tab.value("Year") == "20"
  tab.click("Play the years")
  wait(1s)
  expect tab.value("Year") == "2" and tab.is_visible("Pause")
  tab.type("Year", "9")
  wait(5s)
  expect tab.value("Year") == "9" and not tab.is_visible("Pause")
}
