import test_tabs { css }
import ../helpers { at, click_map, drag, enter, open_with, saved_plan }
import ../rules/example { example_plan }

with test_tabs

test "shortening the example asks first, and names its three kept trees" {
  set_time_limit(120s)
  tab = open_with(example_plan())
  tab.click("Plot")
  enter(tab, "North to south (m)", "20")
  expect saved_plan(tab).plot.plants.size == 173
  expect tab.has_text(css("dialog"), "B62, B63, B64.")
  tab.click("Cancel")
  expect tab.value("North to south (m)") == "24.0"
  expect saved_plan(tab) == example_plan() and tab.is_disabled("Undo")

  enter(tab, "North to south (m)", "20")
  tab.click("Shrink anyway")
  expect saved_plan(tab).plot.plants.size == 150 and tab.value("North to south (m)") == "20.0"
}

test "erasing B63 asks first, by any way of erasing, and erasing B1 doesn't" {
  set_time_limit(120s)
  (tab, way) = (open_with(example_plan()), each("click", "box", "panel"))
  tab.click(if way == "panel" { "Select" } else { "Erase" })
  for spot in [at(150, 210), at(30, 30)] {
    if way == "box" {
      drag(tab, at(spot.x - 8, spot.y - 8), at(spot.x + 8, spot.y + 8))
    } else {
      click_map(tab, spot)
    }

    if way == "panel" { tab.click("Erase this plant") }
    if spot == at(150, 210) {
      expect saved_plan(tab).plot.plants.size == 173
      expect tab.has_text(css("dialog"), ": B63.")
      tab.click("Erase anyway")
    }

    expect saved_plan(tab).plot.plant_at(spot) is none and tab.count(css("dialog")) == 0
  }

  expect saved_plan(tab).plot.plants.size == 171
}
