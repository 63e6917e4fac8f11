// Clicks on the map while a side is being typed.
import test_tabs { BrowserTab, css }
import ../rules/example { example_plan }
import ../rules/plot { Plant }
import ../testing/driving { Hand, click_map, open_with, place_of, saved_plan, visit_with }
import ../testing/plans { at }
import ../testing/reading { selected_title }

with test_tabs

const west_to_east = "West to east (m)"

test "a click on B24 while 42 is being typed enters the side, and changes no other plant" {
  set_time_limit(120s)
  (tab, b24) = (open_with(example_plan()), at(150, 90))
  tab.click(each("Erase", "Keep"))
  tab.click("Plot")
  tab.type(west_to_east, "42")
  Hand.mouse.click_at(tab, place_of(tab, b24))
  plot = saved_plan(tab).plot
  expect plot.width == 420 and plot.plant_at(at(180, 90))?.is_kept == false
  expect plot.plants.filter(plant => plant.spot != b24)
    == example_plan().plot.plants.filter(plant => plant.spot != b24)
}

test "a click that brings up the question about a typed side erases nothing behind it" {
  set_time_limit(120s)
  tab = open_with(example_plan())
  tab.click("Erase")
  tab.click("Plot")
  tab.type(west_to_east, "10")
  Hand.mouse.click_at(tab, place_of(tab, at(30, 30)))
  expect tab.has_text(css("dialog"), "B62, B63, B64.")
  tab.click("Cancel")
  expect saved_plan(tab).plot.plants.size == 173 and saved_plan(tab) == example_plan()
}

fn begin_with(tab: BrowserTab, tool: Str) {
  visit_with(tab, example_plan())
  tab.click(tool)
  tab.click("Plot")
}

// The plants, and the title of the one that's selected.
fn outcome(tab: BrowserTab) -> (List<Plant>, List<Text>) {
  (saved_plan(tab).plot.plants, selected_title(tab))
}

test "with any tool, clicks that enter a side do what they would without it, or nothing more" {
  set_time_limit(120s)
  (tab, hand) = (open_with(example_plan()), each(Hand.all))
  (tool, spot) = each(
    ("Select", at(150, 90)),
    ("Keep", at(150, 90)),
    ("Erase", at(150, 90)),
    ("Plant mahogany", at(135, 90)),
    ("Already standing", at(150, 90)),
  )
  begin_with(tab, tool)
  untouched = outcome(tab)
  hand.click_at(tab, place_of(tab, spot))
  pointed_at = outcome(tab)
  expect pointed_at != untouched

  for (field, clicks, sides) in [
    (west_to_east, 1, (500, 240)),
    ("North to south (m)", 2, (360, 500)),
  ] {
    begin_with(tab, tool)
    tab.type(field, "50")
    place = place_of(tab, spot)
    for _ in 0..clicks { hand.click_at(tab, place) }
    expect [untouched, pointed_at].has(outcome(tab))
    expect (saved_plan(tab).plot.width, saved_plan(tab).plot.length) == sides
  }
}

test "the click that enters a side still presses a button, and the next one works the map" {
  tab = open_with(example_plan())
  tab.click("Plot")
  tab.type(west_to_east, "42")
  tab.click("Erase")
  Hand.mouse.click_at(tab, place_of(tab, at(150, 90)))
  plot = saved_plan(tab).plot
  expect plot.width == 420 and plot.plants.size == 172 and plot.plant_at(at(150, 90)) is none
}

// A finger leaves the field as it lands if a timber tree's panel is open, so the map changes under
// it.
test "a tap that enters a side as it lands isn't taken for a drag" {
  tab = open_with(example_plan())
  click_map(tab, at(180, 60))
  tab.click("Plot")
  tab.type(west_to_east, "50")
  (place, page) = (place_of(tab, at(180, 60)), tab.bounding_box(css("html")))
  tab.finger_down(css("html"), place.x - page.x, place.y - page.y)
  tab.finger_move(css("html"), place.x - page.x + 2.0, place.y - page.y)
  tab.finger_up()
  plot = saved_plan(tab).plot
  expect plot.width == 500 and plot.plants == example_plan().plot.plants
}
