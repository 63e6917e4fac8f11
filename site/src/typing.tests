// What becomes of typing that hasn't been entered, when the person clicks the map, prints or moves
// on.
import test_tabs { BrowserTab, css, wait }
import ./rules/example { example_plan }
import ./rules/plant { OldTree, Plant }
import ./testing/driving { Hand, click_map, open_with, place_of, saved_plan, visit_with }
import ./testing/plans {
  at, busy_plan, old_mahogany_plan, old_tree, small_plan, timber_plan, with_harvest,
}
import ./testing/reading { rows_in, selected_title }

with test_tabs

const west_to_east = "West to east (m)"

test "a click on B24 while 42 is being typed enters the side, and changes no other plant" {
  set_time_limit(120s)
  (tab, b24) = (open_with(example_plan()), at(150, 90))
  tab.click(each("Erase", "Keep"))
  tab.click("Plot")
  tab.type(west_to_east, "42")
  Hand.mouse.click_at(tab, place_of(tab, b24))
  plot = saved_plan(tab).plot
  expect plot.width == 420 and plot.plant_at(at(180, 90))?.is_kept == false
  expect plot.plants.filter(plant => plant.spot != b24)
    == example_plan().plot.plants.filter(plant => plant.spot != b24)
}

test "a click that brings up the question about a typed side erases nothing behind it" {
  set_time_limit(120s)
  tab = open_with(example_plan())
  tab.click("Erase")
  tab.click("Plot")
  tab.type(west_to_east, "10")
  Hand.mouse.click_at(tab, place_of(tab, at(30, 30)))
  expect tab.has_text(css("dialog"), "B62, B63, B64.")
  tab.click("Cancel")
  expect saved_plan(tab).plot.plants.size == 173 and saved_plan(tab) == example_plan()
}

fn begin_with(tab: BrowserTab, tool: Str) {
  visit_with(tab, example_plan())
  tab.click(tool)
  tab.click("Plot")
}

// The plants, and the title of the one that's selected.
fn outcome(tab: BrowserTab) -> (List<Plant>, List<Text>) {
  (saved_plan(tab).plot.plants, selected_title(tab))
}

test "with any tool, clicks that enter a side do what they would without it, or nothing more" {
  set_time_limit(120s)
  (tab, hand) = (open_with(example_plan()), each(Hand.all))
  (tool, spot) = each(
    ("Select", at(150, 90)),
    ("Keep", at(150, 90)),
    ("Erase", at(150, 90)),
    ("Plant mahogany", at(135, 90)),
    ("Already standing", at(150, 90)),
  )
  begin_with(tab, tool)
  untouched = outcome(tab)
  hand.click_at(tab, place_of(tab, spot))
  pointed_at = outcome(tab)
  expect pointed_at != untouched

  for (field, clicks, sides) in [
    (west_to_east, 1, (500, 240)),
    ("North to south (m)", 2, (360, 500)),
  ] {
    begin_with(tab, tool)
    tab.type(field, "50")
    place = place_of(tab, spot)
    for _ in 0..clicks { hand.click_at(tab, place) }
    expect [untouched, pointed_at].has(outcome(tab))
    expect (saved_plan(tab).plot.width, saved_plan(tab).plot.length) == sides
  }
}

test "the click that enters a side still presses a button, and the next one works the map" {
  tab = open_with(example_plan())
  tab.click("Plot")
  tab.type(west_to_east, "42")
  tab.click("Erase")
  Hand.mouse.click_at(tab, place_of(tab, at(150, 90)))
  plot = saved_plan(tab).plot
  expect plot.width == 420 and plot.plants.size == 172 and plot.plant_at(at(150, 90)) is none
}

// A finger leaves the field as it lands if a timber tree's panel is open, so the map changes under
// it.
test "a tap that enters a side as it lands isn't taken for a drag" {
  tab = open_with(example_plan())
  click_map(tab, at(180, 60))
  tab.click("Plot")
  tab.type(west_to_east, "50")
  (place, page) = (place_of(tab, at(180, 60)), tab.bounding_box(css("html")))
  tab.finger_down(css("html"), place.x - page.x, place.y - page.y)
  tab.finger_move(css("html"), place.x - page.x + 2.0, place.y - page.y)
  tab.finger_up()
  plot = saved_plan(tab).plot
  expect plot.width == 500 and plot.plants == example_plan().plot.plants
}

test "a finger leaves a field as it lands just if the open panel has one of its own" {
  set_time_limit(120s)
  var plan = small_plan()
  plan.plot.set_today(at(60, 50), OldTree { width: 3.0 })
  tab = open_with(plan)
  tab.click("Plot")

  // They're timber, an old banana, a planned banana and cocoa.
  for (spot, is_left) in [
    (at(50, 90), true), (at(60, 50), true), (at(210, 50), false), (at(200, 150), false),
  ] {
    click_map(tab, spot)
    tab.type("Grower", "Kofi {spot.x}")
    Hand.finger.press(tab, css("#map"), 120.0, 150.0)
    wait(100ms)
    expect (saved_plan(tab).grower == "Kofi {spot.x}") == is_left and selected_title(tab) == []
    tab.cancel_touch()
    wait(1s)
  }
}

test "a year that's still being typed goes to its own tree, after a click or a tap on the map" {
  set_time_limit(120s)
  (tab, t1) = (open_with(timber_plan()), at(270, 100))
  click_map(tab, t1)
  tab.type("Harvest in year", "12")
  (spot, fields) = each((at(330, 100), 1), (at(200, 150), 0))
  each(Hand.all).click_map(tab, spot)
  wait(1s)
  expect tab.count("Harvest in year") == fields
  if fields > 0 { expect tab.value("Harvest in year") == "" }
  expect saved_plan(tab) == with_harvest(timber_plan(), t1, 12)
}

test "a width that's still being typed goes to its own tree, after a click or a tap on the map" {
  set_time_limit(120s)
  var plan = old_mahogany_plan()
  plan.plot.add(old_tree(:mahogany, at(50, 50), 5.0))
  tab = open_with(plan)
  click_map(tab, at(140, 100))
  tab.type("Width today (m)", "12")
  (spot, fields) = each((at(50, 50), 1), (at(50, 150), 0))
  each(Hand.all).click_map(tab, spot)
  wait(1s)
  expect tab.count("Width today (m)") == fields
  if fields > 0 { expect tab.value("Width today (m)") == "5.0" }
  plan.plot.set_today(at(140, 100), OldTree { width: 12.0 })
  expect saved_plan(tab) == plan
}

test "a tree's name that's still being typed outlasts the click or tap that closes its panel" {
  set_time_limit(120s)
  tab = open_with(example_plan())
  tab.click("Already standing")
  click_map(tab, at(0, 120))
  tab.click("Select")
  click_map(tab, at(0, 120))
  tab.type("Name", "Iroko")
  each(Hand.all).click_map(tab, at(360, 0))
  wait(1s)
  expect selected_title(tab) == []
  tab.click("Field sheets")
  expect rows_in(tab, "#old-trees") == ["O1 Iroko 0 m east, 12 m south 10 m"]
}

test "a name that's typed is kept when the person moves on without Enter" {
  tab = open_with(small_plan())
  tab.click("Plot")
  tab.type("Plot name", "Hill field")
  tab.type("Grower", "Kofi")
  tab.click("This year")
  expect saved_plan(tab).name == "Hill field" and saved_plan(tab).grower == "Kofi"
}

test "printing by keyboard includes a name that's still being typed" {
  tab = open_with(small_plan())
  tab.click("Plot")
  tab.type("Grower", "Kofi")
  tab.press("ctrl+p")
  wait(1s)
  expect tab.has_text(css("#order header"), "River field · Kofi ·")
}

test "printing by keyboard takes a side that's being typed, but not while that needs a yes" {
  (tab, must_ask) = (open_with(busy_plan()), each(true, false))
  tab.click("Plot")
  tab.type(west_to_east, if must_ask { "15" } else { "25" })
  tab.press("ctrl+p")
  wait(1s)
  expect tab.is_visible("Shrink anyway") == must_ask
  expect tab.texts(css("#order header p")) == if must_ask { [] } else { ["25 m × 30 m (0.07 ha)"] }
}

test "printing by keyboard leaves the focus on Print, also once a question has been answered" {
  (tab, must_ask) = (open_with(busy_plan()), each(true, false))
  tab.click("Plot")
  tab.type(west_to_east, if must_ask { "15" } else { "25" })
  tab.press("ctrl+p")
  wait(1s)
  if must_ask { tab.press_in("Cancel", "enter") }
  expect tab.is_focused("Print")
}
