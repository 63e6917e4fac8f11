// Undo and redo by keyboard, with the cursor in a field.
import test_tabs { BrowserTab, css }
import ./helpers { enter, open_with, saved_plan }
import ./rules/example { example_plan }

with test_tabs

const side = "West to east (m)"

// The plot's width as its field shows it, and how many cocoa trees and bananas there are.
fn summary(tab: BrowserTab) -> (Text, List<Text>) {
  (tab.value(side), tab.texts(css(".count"))[..2].list())
}

test "Ctrl+Z after shrinking brings back the plants with their tags, and Ctrl+Shift+Z redoes it" {
  set_time_limit(120s)
  var plan = example_plan()
  if each(false, true) { plan.plot.fix_tags() }
  tab = open_with(plan)
  tab.click("Plot")
  enter(tab, side, "20")
  expect saved_plan(tab).plot.plants.size == 98 and tab.is_focused(side)
  tab.press("ctrl+z")
  expect summary(tab) == ("36.0", ["96", "69"])
  tab.press("ctrl+shift+z")
  expect summary(tab) == ("20.0", ["56", "37"])
  tab.press("ctrl+z")
  tab.click("Field sheets")
  tab.reload()
  tab.click("Field sheets")
  expect saved_plan(tab).plot.plants.size == 173 and saved_plan(tab) == plan
  expect tab.texts(css("#order-total strong")) == ["193 plants in all,"]
}
