import test_tabs { css }
import ../testing/driving { open_with, saved_plan, saved_spots, store_plan }
import ../testing/plans { at, old_banana_plan, overplanted_plan }
import ../testing/reading { listed_tags, rows_in }

with test_tabs

test "the notice counts only planned trees, and an old one that goes in year 1 isn't left out" {
  var plan = old_banana_plan()
  plan.targets.seedling.maximum = 35
  plan.targets.seedling.minimum = 30
  plan.plot.set_today(at(50, 60), plan.crowns.old_tree(:banana))
  tab = open_with(plan)
  tab.type("Year", "1")
  expect listed_tags(tab) == ["B1", "B2", "B3"]
  expect tab.has_text(css(".early-cuts"), "2 trees would be cut")
  tab.click("Leave them out")
  expect saved_spots(tab, :banana) == [at(50, 40), at(50, 60)]
  expect listed_tags(tab) == ["B1"] and tab.count(css(".early-cuts")) == 0
  tab.press("ctrl+z")
  expect saved_plan(tab) == plan
}

test "one old banana among four is left off the order, and with all four old there's no notice" {
  var plan = old_banana_plan()
  tab = open_with(plan)
  tab.click("Field sheets")
  expect tab.has_text(css("#order .early-cuts"), "1 tree would be cut")
  expect rows_in(tab, "#order") == ["Cocoa seedlings 1 1 2", "Banana suckers 3 1 4"]

  for tree in plan.plot.shade_trees() {
    plan.plot.set_today(tree.spot, plan.crowns.old_tree(:banana))
  }

  store_plan(tab, plan)
  expect tab.count(css(".early-cuts")) == 0 and not tab.is_visible("Leave them out")
  expect rows_in(tab, "#order") == ["Cocoa seedlings 1 1 2"]
}

test "the notice is printed without its button" {
  tab = open_with(overplanted_plan())
  tab.click("Field sheets")
  expect tab.is_visible("Leave them out")
  tab.set_printing(true)
  expect tab.is_visible(css(".early-cuts")) and not tab.is_visible("Leave them out")
}

test "leaving out goes by the plan as another tab has changed it, heard or not" {
  var plan = overplanted_plan()
  tab = open_with(plan)
  tab.click("Field sheets")
  plan.plot.set_kept(at(50, 40), true)
  store_plan(tab, plan, is_heard: each(true, false))
  tab.click("Leave them out")
  expect saved_spots(tab, :banana) == [at(50, 40), at(60, 50), at(50, 60)]
}
