// Clicks on the map while a side is being typed.
import test_tabs { css }
import ../helpers { Hand, at, open_with, place_of, saved_plan }
import ../rules/example { example_plan }

with test_tabs

const west_to_east = "West to east (m)"

test "a click on B24 while 42 is being typed enters the side, and changes no other plant" {
  set_time_limit(120s)
  (tab, b24) = (open_with(example_plan()), at(150, 90))
  tab.click(each("Erase", "Keep"))
  tab.click("Plot")
  tab.type(west_to_east, "42")
  Hand.mouse.click_at(tab, place_of(tab, b24))
  plot = saved_plan(tab).plot
  expect plot.width == 420 and plot.plant_at(at(180, 90))?.is_kept == false
  expect plot.plants.filter(plant => plant.spot != b24)
    == example_plan().plot.plants.filter(plant => plant.spot != b24)
}

test "a click that brings up the question about a typed side erases nothing behind it" {
  set_time_limit(120s)
  tab = open_with(example_plan())
  tab.click("Erase")
  tab.click("Plot")
  tab.type(west_to_east, "10")
  Hand.mouse.click_at(tab, place_of(tab, at(30, 30)))
  expect tab.has_text(css("dialog"), "B62, B63, B64.")
  tab.click("Cancel")
  expect saved_plan(tab).plot.plants.size == 173 and saved_plan(tab) == example_plan()
}
