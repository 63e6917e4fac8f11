import test_tabs { css, wait }
import ../rules/example { example_plan }
import ../testing/driving { click_map, drag, enter, open_with, saved_plan, store_plan }
import ../testing/plans { at, busy_plan }

with test_tabs

test "shortening the example asks first, and names its three kept trees" {
  set_time_limit(120s)
  tab = open_with(example_plan())
  tab.click("Plot")
  enter(tab, "North to south (m)", "20")
  expect saved_plan(tab).plot.plants.size == 173
  expect tab.has_text(css("dialog"), "B62, B63, B64.")
  tab.click("Cancel")
  expect tab.value("North to south (m)") == "24.0"
  expect saved_plan(tab) == example_plan() and tab.is_disabled("Undo")

  enter(tab, "North to south (m)", "20")
  tab.click("Shrink anyway")
  expect saved_plan(tab).plot.plants.size == 150 and tab.value("North to south (m)") == "20.0"
}

test "erasing B63 asks first, by any way of erasing, and erasing B1 doesn't" {
  set_time_limit(120s)
  (tab, way) = (open_with(example_plan()), each("click", "box", "panel"))
  tab.click(if way == "panel" { "Select" } else { "Erase" })
  for spot in [at(150, 210), at(30, 30)] {
    if way == "box" {
      drag(tab, at(spot.x - 8, spot.y - 8), at(spot.x + 8, spot.y + 8))
    } else {
      click_map(tab, spot)
    }

    if way == "panel" { tab.click("Erase this plant") }
    if spot == at(150, 210) {
      expect saved_plan(tab).plot.plants.size == 173
      expect tab.has_text(css("dialog"), ": B63.")
      tab.click("Erase anyway")
    }

    expect saved_plan(tab).plot.plant_at(spot) is none and tab.count(css("dialog")) == 0
  }

  expect saved_plan(tab).plot.plants.size == 171
}

test "a no changes nothing, and the question names just the kept trees that would go" {
  tab = open_with(busy_plan())
  tab.click("Erase")
  drag(tab, at(50, 20), at(280, 180))
  expect tab.texts(css("dialog :is(h2, p)"))
    == ["Lose 2 kept trees?", "This would take what's marked to keep: B3, B6."]
  if each(true, false) { tab.click("Cancel") } else { tab.press("escape") }
  expect saved_plan(tab) == busy_plan() and tab.is_disabled("Undo")
}

test "shrinking doesn't ask about a kept tree that's on the new edge" {
  tab = open_with(busy_plan())
  tab.click("Plot")
  enter(tab, "West to east (m)", "24")
  expect tab.is_visible("2 plants fell outside the plot. You can undo that.")
  expect tab.count(css("dialog")) == 0
}

test "a tree that another tab has kept is asked about, even after a yes to others" {
  set_time_limit(120s)
  var plan = busy_plan()
  tab = open_with(plan)
  tab.click("Plot")
  plan.plot.set_kept(at(260, 50), true)
  store_plan(tab, plan, is_heard: false)
  enter(tab, "West to east (m)", "25")
  expect tab.has_text(css("dialog"), ": B4.")
  tab.click("Cancel")

  enter(tab, "West to east (m)", "15")
  expect tab.has_text(css("dialog"), ": B3, B4.")
  plan.plot.set_kept(at(160, 150), true)
  store_plan(tab, plan, is_heard: each(true, false))
  tab.click("Shrink anyway")
  expect tab.has_text(css("dialog"), ": B3, B4, B7.") and saved_plan(tab) == plan

  // The other half of a double click doesn't answer the new question.
  tab.click("Shrink anyway")
  expect saved_plan(tab) == plan
  wait(1s)
  tab.click("Shrink anyway")
  expect saved_plan(tab).plot.width == 150
}

test "the key that erases a kept tree doesn't answer the question too" {
  tab = open_with(busy_plan())
  tab.click("Erase")
  tab.focus(css("#map"))
  for key in ["shift+left", "shift+left", "shift+left", "space"] { tab.press(key) }
  key = each("enter", "space")
  tab.key_down(key)
  expect tab.has_text(css("dialog"), ": B6.")
  tab.key_repeat(key)
  tab.key_up(key)
  expect saved_plan(tab) == busy_plan()
}
