// What the fields take, and what they say of anything else.
import test_tabs { BrowserTab }
import ./helpers { at, click_map, drag, enter, notices, open_with, saved_plan, saved_spots, swipe }
import ./rules/example { example_plan }

with test_tabs

const spacing = "Spacing (m)"
const spacing_rule = "A spacing is from 1 to 50 m, in tenths."
const harvest_rule = "A harvest year is a whole number from 2 to 20. Leave it empty for no harvest."

// Draws a row of cocoa along an empty plot, without leaving the spacing's field first.
fn after_row(typed: Str, is_finger: Bool) -> BrowserTab {
  tab = open_with(example_plan().emptied())
  tab.click("Plant cocoa")
  tab.type(spacing, typed)
  if is_finger { swipe(tab, at(10, 50), at(350, 50)) } else { drag(tab, at(10, 50), at(350, 50)) }
  tab
}

test "a spacing of 2.50 or 2,50 plants 14 trees from 1 m to 33.5 m" {
  set_time_limit(120s)
  tab = after_row(each("2.50", "2,50"), each(true, false))
  expect saved_spots(tab, :cocoa) == List.filled_by(14, i => at(10 + 25 * i, 50))
  expect notices(tab) == []
}

test "a spacing of 2.75, 60 or 1,000 plants no row, and a notice says what's allowed" {
  set_time_limit(120s)
  tab = after_row(each("2.75", "60", "1,000"), each(true, false))
  expect saved_spots(tab, :cocoa) == [] and notices(tab) == [spacing_rule]
}

test "a spacing that's turned down leaves C1 to C96, and a harvest year of 21 is told its range" {
  set_time_limit(120s)
  var plan = example_plan()
  plan.plot.fix_tags()
  tab = open_with(plan)
  tab.click("Plant cocoa")
  tab.type(spacing, "2.75")
  tab.click("Replace with a full grid")
  cocoa = saved_plan(tab).plot.plants.filter(plant => plant.is_cocoa())
  expect cocoa.filter_map(plant => plant.number).sorted() == List.filled_by(96, i => i + 1)

  tab.click("Select")
  click_map(tab, at(60, 60))
  enter(tab, "Harvest in year", "21")
  expect saved_plan(tab) == plan and notices(tab) == [spacing_rule, harvest_rule]
}
